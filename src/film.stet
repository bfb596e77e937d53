// The replay's clock, and the SVG animations that follow it.
//
// The SVG is built as Text, because Html takes no data in an animation's values. Nothing is
// escaped, so only numbers, this program's own words and keepers' names, which are all letters, may
// go into it. A guest's habit goes through Html.
import ./matches { legs_per_day }

// A tick is one leg of a stroke. The film holds on dawn and on dusk, plays once, and stops.
pub const dawn_tick = 4
pub const dusk_tick = dawn_tick + legs_per_day
pub const last_tick = dusk_tick + 12
pub const tick_seconds = 0.35

pub type Tick = Int where 0 <= it <= last_tick

// Which of the match's frames is showing at `tick`.
pub fn frame_at(tick: Tick) -> Int { (tick - dawn_tick).clamp(0, legs_per_day) }

// An attribute with its last value, and the animation that leads up to that. A viewer that can't
// animate so shows the ending.
pub data Track { attribute: Text, animation: Text }

pub data Cue { tick: Tick, value: Text }

pub fn element(name: Str, fixed: Str, tracks: [Track], inside: Str = "") -> Text {
  var attributes = tracks.map(track => track.attribute)
  if not fixed.is_empty() { attributes.insert(0, fixed) }
  animations = tracks.map(track => track.animation).join("")
  "<{name} {attributes.join(" ")}>{animations}{inside}</{name}>"
}

// A transform, such as "rotate", that moves evenly from each tick's value to the next.
pub fn glide(transform: Str, value_at: fn(Tick) -> Text) -> Track {
  values = List.filled_by(last_tick + 1, tick => value_at(tick))
  Track {
    attribute: "transform='{transform}({values[last_tick]})'",
    animation: "<animateTransform attributeName='transform' type='{transform}' "
      + "values='{values.join(";")}' {whole_film()}/>",
  }
}

// An attribute that holds each tick's value until the next.
pub fn cut(attribute: Str, value_at: fn(Tick) -> Text) -> Track {
  cued(attribute, "discrete", changes_in(value_at))
}

// An attribute that blends from each cue's value to the next. The cues span the whole film.
pub fn fade(attribute: Str, cues: [Cue]) -> Track {
  require cues.first()?.tick == 0 and cues.last()?.tick == last_tick

  cued(attribute, "linear", cues)
}

fn cued(attribute: Str, mode: Str, cues: [Cue]) -> Track {
  values = cues.map(cue => cue.value)
  times = cues.map(cue => "{F64(cue.tick) / F64(last_tick)}")
  Track {
    attribute: "{attribute}='{values[values.size - 1]}'",
    animation: "<animate attributeName='{attribute}' calcMode='{mode}' "
      + "values='{values.join(";")}' keyTimes='{times.join(";")}' {whole_film()}/>",
  }
}

// Shows each tick's picture until the next. A picture that stays the same is written only once.
pub fn slides(picture_at: fn(Tick) -> Text) -> Text {
  changes = changes_in(picture_at)
  var svg = ""
  for i, change in changes {
    if change.value.is_empty() { continue }
    until = changes.get(i + 1)?.tick else last_tick + 1
    shown = cut("display", tick => if change.tick <= tick < until { "inline" } else { "none" })
    svg.add("{element("g", "", [shown], change.value)}\n")
  }

  svg
}

fn changes_in(value_at: fn(Tick) -> Text) -> List<Cue> {
  var changes = List.filled_by(last_tick + 1, tick => Cue { tick, value: value_at(tick) })
  changes.dedup_by(change => change.value)
  changes
}

pub fn seconds(ticks: Int) -> Text { "{(F64(ticks) * tick_seconds).round_to(2)}s" }

fn whole_film() -> Text { "dur='{seconds(last_tick)}' fill='freeze'" }
