// Guest keepers, who choose their strokes by written rules.
import random { Rng }
import vectors { vec2 }
import ./comb { Stroke, Touch }
import ./cowlicks
import ./globe { Spot }
import ./keepers { Resident, View }

pub data Guest {
  number: u8,  // How many guests come before this one in their file.
  name: Name,
  habit: Habit,
  rules: List<Rule>,
  always: Moves,  // The last rule, for when none of the others applies.
}

pub const longest_name = 10
pub type Name = Text where 1 <= it.size <= longest_name and it.bytes.all(byte => byte.is_letter())

pub const longest_habit = 45
pub type Habit = Text where 1 <= it.char_count() <= longest_habit and can_be_shown(it)

// U+FFFE and U+FFFF aren't characters at all, and no SVG can hold them.
pub fn can_be_shown(text: Str) -> Bool {
  not text.char_list()
    .any(c => c is '\u{0}'..='\u{1f}' | '\u{7f}'..='\u{9f}' | '\u{fffe}' | '\u{ffff}')
}

pub data Rule { conditions: List<Condition>, moves: Moves }
pub type Condition = smooth | tufted | ahead | behind | against(Resident)

pub type Moves = List<Move> where it.size > 0
pub type Move = straight(Line) | like(Resident)

pub data Line { touch: Touch, from: Place, to: Place, is_at_tuft: Bool }
pub data Place { x: Coordinate, y: Coordinate }

// From the middle of a guest's map to its rim.
const rim = 100
pub type Coordinate = Int where -rim <= it <= rim

// Takes nothing from `whim` but what a resident would, so `like` makes their very stroke.
pub fn Guest.choose(self, view: View, edit whim: Rng) -> Stroke {
  match @next_move(view) {
    :straight(line) => line.stroke(view)
    :like(resident) => resident.choose(view, edit whim)
  }
}

fn Guest.next_move(self, view: View) -> Move {
  // The first rule that applies is followed, and all of the guest's strokes count toward its move.
  claim every i, rule in @rules {
    if applies(rule, view) and every j in 0..i { not applies(@rules[j], view) } {
      result == rule.moves[view.strokes_made % rule.moves.size]
    }
  }

  claim if every rule in @rules { not applies(rule, view) } {
    result == @always[view.strokes_made % @always.size]
  }

  for rule in @rules {
    if rule.conditions.all(condition => holds(condition, view)) { return in_turn(rule.moves, view) }
  }

  in_turn(@always, view)
}

spec fn applies(rule: Rule, view: View) -> Bool {
  has_tuft = view.cowlicks.any(cowlick => cowlick.half == view.half)
  every word in rule.conditions {
    (word == :smooth and not has_tuft)
      or (word == :tufted and has_tuft)
      or (word == :ahead and view.lead > 0)
      or (word == :behind and view.lead < 0)
      or (word is :against(rival) and view.opponent == rival)
  }
}

fn holds(condition: Condition, view: View) -> Bool {
  match condition {
    :smooth => cowlicks.is_smooth(view.cowlicks, view.half)
    :tufted => not cowlicks.is_smooth(view.cowlicks, view.half)
    :ahead => view.lead > 0
    :behind => view.lead < 0
    :against(rival) => view.opponent == rival
  }
}

fn in_turn(moves: Moves, view: View) -> Move { moves[view.strokes_made % moves.size] }

fn Line.stroke(self, view: View) -> Stroke {
  origin = if @is_at_tuft { keepers.nearest_tuft(view) } else { vec2(0.0, 0.0) }
  Stroke.straight(@touch, origin + @from.spot(), origin + @to.spot())
}

fn Place.spot(self) -> Spot { vec2(F64(@x), F64(@y)) / F64(rim) }
