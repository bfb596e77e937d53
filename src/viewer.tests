// Reads drawings back, for the tests of the replay's parts.
import ./film

// The value of the first attribute that has this name.
fn value_of(svg: Str, attribute: Str) -> Str? { (try svg.cut_text(" {attribute}='").1).cut('\'').0 }

pub fn number(svg: Str, attribute: Str) -> F64? { to_number(try value_of(svg, attribute)) }

fn to_number(text: Str) -> F64 { text.to_float() else panic("it isn't a number") }

fn numbers_in(text: Str) -> List<F64> {
  text.replace("-", " -").words().map(word => to_number(word))
}

// An animation's values or times, which have semicolons between them.
fn listed(svg: Str, attribute: Str) -> List<Text> {
  (value_of(svg, attribute) else panic("there's no such attribute")).split(';')
    .map(item => "{item}")
}

// The first animation's value at each tick.
pub fn glide_values(svg: Str) -> List<Text> { listed(svg, "values") }

// The slides that are showing at `tick`, of a drawing that has one on each line.
pub fn slide_at(svg: Str, tick: film.Tick) -> Text {
  svg.lines().filter(line => line.contains("keyTimes=") and is_shown(line, tick)).join("")
}

fn is_shown(slide: Str, tick: film.Tick) -> Bool {
  cue_ticks = listed(slide, "keyTimes").map(time => (to_number(time) * F64(film.last_tick)).round())
  cues_passed = cue_ticks.count(cue_tick => cue_tick <= F64(tick))
  listed(slide, "values")[cues_passed - 1] == "inline"
}

// The least y that a drawing of groups, paths and circles may paint, outlines included.
pub fn top_of(svg: Str, outline: F64) -> F64 {
  var drops: List<F64> = [0.0], top = F64.infinity()
  for tag in svg.split('<') {
    var drop = drops[drops.size - 1]
    if value_of(tag, "transform") is some(transform) {
      moved = transform.strip_prefix("translate(") else panic("only a translation can be followed")
      drop += numbers_in(moved.trim_suffix(")"))[1]
    }

    edge = drop - (number(tag, "stroke-width") else outline) / 2.0
    match tag.cut(' ').0.cut('>').0 {
      "g" => drops.push(drop)
      "/g" => _ = drops.pop()
      "path" => top = min(top, edge + top_of_path(value_of(tag, "d") else panic("a path has a d")))
      "circle" => {
        radius = number(tag, "r") else panic("a circle has a radius")
        top = min(top, edge + (number(tag, "cy") else 0.0) - radius)
      }
      "" | "animateTransform" => {}
      else => panic("this shape can't be measured")
    }
  }

  top
}

// A curve never goes beyond its control points.
fn top_of_path(path: Str) -> F64 {
  var steps = ""
  for c in path.chars {
    steps.add(if c is 'a'..='z' | 'A'..='Z' { ";{c} " } else { "{c}" })
  }

  var y = 0.0, top = F64.infinity()
  for step in steps[1..].split(';') {
    (command, given) = (step[0], numbers_in(step[1..]))
    from = if command is 'a'..='z' { y } else { 0.0 }
    ys = match command.lower_ascii() {
      'h' | 'z' => List<F64>()
      'v' => given
      'm' | 'l' | 'q' | 'c' => List.filled_by(given.size / 2, i => given[2 * i + 1])
      else => panic("this command can't be followed")
    }

    for to in ys {
      y = from + to
      top = min(top, y)
    }
  }

  top
}

pub data Bounds { left: F64, top: F64, right: F64, bottom: F64 }

pub fn Bounds.holds(self, inner: Bounds) -> Bool {
  @left <= inner.left and inner.right <= @right and @top <= inner.top and inner.bottom <= @bottom
}

pub fn view_box(svg: Str) -> Bounds {
  [left, top, width, height] = numbers_in(value_of(svg, "viewBox") else panic("it has no viewBox"))
    else panic("a viewBox is four numbers")
  Bounds { left, top, right: left + width, bottom: top + height }
}

// The room that each centered line of text takes in bold Verdana, the widest font that's asked for.
pub fn text_bounds(svg: Str) -> List<Bounds> {
  svg.split('<').filter(tag => tag.starts_with("text ")).map(tag => {
    [x, y, size] = ["x", "y", "font-size"].filter_map(attribute => number(tag, attribute))
      else panic("a line has a place and a size")
    text = tag.cut('>').1 else panic("a tag ends")
    reach = size * text.char_list().sum(c => most_ems(c)) / 2.0
    Bounds { left: x - reach, top: y - 1.01 * size, right: x + reach, bottom: y + 0.25 * size }
  })
}

table most_ems(c: Char) -> F64 {
  ' ' or ',' or '.' or 'i' or 'l' => 0.38
  'f' or 'r' or 't'               => 0.5
  'c' or 's'                      => 0.6
  'm' or 'w'                      => 1.06
  'a'..='z' or '0'..='9'          => 0.72
  else                            => 1.13
}
