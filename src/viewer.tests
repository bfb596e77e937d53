// Reads drawings back, for the tests of the replay's parts.
import ./film

// The items of the first attribute that has this name.
fn listed(svg: Str, attribute: Str) -> List<Text> {
  (_, some(rest)) = svg.cut_text("{attribute}='") else panic("there's no such attribute")
  rest.cut('\'').0.split(';').map(value => "{value}")
}

pub fn number(svg: Str, attribute: Str) -> Int {
  listed(svg, attribute)[0].to_int() else panic("it isn't a whole number")
}

// The first animation's value at each tick.
pub fn glide_values(svg: Str) -> List<Text> { listed(svg, "values") }

// The slides that are showing at `tick`, of a drawing that has one on each line.
pub fn slide_at(svg: Str, tick: film.Tick) -> Text {
  svg.lines().filter(line => line.contains("keyTimes=") and is_shown(line, tick)).join("")
}

fn is_shown(slide: Str, tick: film.Tick) -> Bool {
  cues_passed = listed(slide, "keyTimes").count(time => {
    ((time.to_float() else panic("a time is a number")) * F64(film.last_tick)).round() <= F64(tick)
  })

  listed(slide, "values")[cues_passed - 1] == "inline"
}
