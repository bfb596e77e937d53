// Judges a match by the time that each half spent smooth.
import ./globe { Half }
import ./matches { Frame, Match, Sides, legs_per_day, minutes_per_leg }

pub const minutes_per_day = legs_per_day * minutes_per_leg
pub type Minutes = Int where 0 <= it <= minutes_per_day

pub type Outcome {
  pub readonly sides: Sides,
  pub readonly west: Minutes,
  pub readonly east: Minutes,
  pub readonly winner: Half,

  // How often all of the cowlick went over from one half to the other.
  pub readonly passes: Size,
}
  // No minute is paid to both keepers, and the winner never has less than the loser.
  claim @west + @east <= minutes_per_day
  claim if @winner == :west { @west >= @east } else { @east >= @west }

pub fn Outcome.minutes(self, half: Half) -> Minutes {
  if half == :west { @west } else { @east }
}

pub fn Outcome.margin(self) -> Int { (@west - @east).abs() }

// The half that's smooth, if either is. The other then has all of the cowlick.
pub fn smooth_half(frame: Frame) -> Half? {
  // So the two are never smooth at once.
  claim (result == :west) == frame.cowlicks.all(cowlick => cowlick.half == :east)
  claim (result == :east) == frame.cowlicks.all(cowlick => cowlick.half == :west)

  if frame.is_smooth(:west) { :west } else if frame.is_smooth(:east) { :east } else { none }
}

// What a half has earned by the end of the first `legs` legs. Dawn itself earns nothing.
pub fn minutes_after(played: Match, legs: Int, half: Half) -> Int {
  require 0 <= legs <= legs_per_day

  claim result == 5 * played.frames[1..legs + 1].count(frame => frame.is_smooth(half))

  matches.minutes_smooth(played.frames[..legs + 1], half)
}

pub fn judge(played: Match) -> Outcome {
  claim result.sides == played.sides
  claim result.west == 5 * played.frames[1..].count(frame => frame.is_smooth(:west))
  claim result.east == 5 * played.frames[1..].count(frame => frame.is_smooth(:east))

  // A tie on time goes to the half that was smooth last.
  claim if result.west == result.east { was_smooth_last(played.frames, result.winner) }

  west = minutes_after(played, legs_per_day, :west)
  east = minutes_after(played, legs_per_day, :east)
  var spells = played.frames.filter_map(frame => smooth_half(frame))
  proof last_spell_was_smooth_last(played.frames)
  spells.dedup()
  smooth_last = spells.last() else panic("the east is smooth at dawn")
  winner = winner_of(west, east, smooth_last)
  Outcome { sides: played.sides, west, east, winner, passes: spells.size - 1 }
}

// Looking back from the last frame, whether `half` is found smooth before the other half is.
spec fn was_smooth_last(frames: [Frame], half: Half) -> Bool {
  last = frames.last() else return false
  if last.is_smooth(half.other()) { return false }
  last.is_smooth(half) or was_smooth_last(frames[..frames.size - 1], half)
}

proof fn last_spell_was_smooth_last(frames: [Frame]) {
  claim if frames.filter_map(frame => smooth_half(frame)).last() is some(half) {
    was_smooth_last(frames, half)
  }
}

// There are no draws, since someone has to sit beside the tuft.
fn winner_of(west: Int, east: Int, smooth_last: Half) -> Half {
  if west > east { :west } else if east > west { :east } else { smooth_last }
}

// As in "3h 05m".
pub fn hours(minutes: Int) -> Text { "{minutes / 60}h {(minutes % 60).zero_pad(2)}m" }
