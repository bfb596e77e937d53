// How each keeper looks and fidgets. A figure faces right, and has its feet at the origin.
import ./film
import ./globe { Half }
import ./keepers { Keeper, Resident }
import ./matches { Sides }
import ./stage { paper }

// Fifteen colors couldn't all be told apart, so a guest wears whichever of these two is less like
// their opponent's.
const orange = "#ff8a1f"
const violet = "#9078ff"

// Each resident's own color, and that of a guest who plays them.
table colors(resident: Resident) -> (Literal, Literal) {
  :esther => ("#ffc933", violet)
  :chase  => ("#ff6b5e", violet)
  :echo   => ("#52c7ff", orange)
  :wisp   => ("#e3d5ff", orange)
  :mary   => ("#ff8ad8", orange)
  :doodle => ("#9be564", violet)
  :sage   => ("#3ee0c0", orange)
}

pub fn color_on(sides: Sides, half: Half) -> Literal {
  if sides.on(half) is :resident(resident) { return colors(resident).0 }
  if sides.on(half.other()) is :resident(opponent) { return colors(opponent).1 }
  if half == :west { orange } else { violet }
}

// Drawn around the top of the head.
table hat(keeper: Keeper) -> Str {
  :resident(:esther) => "M0 0V-20M-12-20H8V-27L21-17L8-8V-14H-12Z"       // A weathervane.
  :resident(:chase)  => "M-14 7Q-13-9 1-8Q12-7 13 2L27 5V8Z"             // A racing cap.
  :resident(:echo)   => "M-11 4L-16-20Q-4-18-3 0ZM3 0Q4-18 16-20L11 4Z"  // Big ears.
  :resident(:wisp)   => "M0 1Q-8-18 12-30Q16-10 0 1Z"                    // A feather.
  :resident(:mary)   => "M0-2L-17-14V6ZM0-2L17-14V6Z"                    // A bow.
  :resident(:doodle) => "M-18 6Q-22-8-2-9L0-15L3-9Q20-6 15 3Z"           // A beret.
  :resident(:sage)   => "M-20 7L-11 2L-2-32L11 2L20 7Z"                  // A pointed hat.
  :guest(_)          => "M-20 6V0H-11L-13-26H13L11 0H20V6Z"              // A top hat.
}

// A small gesture that a keeper repeats all day: a transform, its values, and its length in ticks.
table fidget(keeper: Keeper) -> (Str, Str, Int) {
  :resident(:esther) => ("rotate", "3;10;3", 4)                // Leans into her work.
  :resident(:chase)  => ("translate", "0 0;0 -7;0 0", 1)       // Jogs on the spot.
  :resident(:echo)   => ("rotate", "0;-7;0;-3;0;0", 4)         // Nods, and nods again more faintly.
  :resident(:wisp)   => ("translate", "0 -3;0 -12;0 -3", 8)    // Floats.
  :resident(:mary)   => ("scale", "1 1;1 1;-1 1;-1 1;1 1", 8)  // Keeps turning her back.
  :resident(:doodle) => ("rotate", "-12;12;-12", 4)            // Sways.
  :resident(:sage)   => ("scale", "1 1;1 0.93;1 1", 8)         // Breathes deeply.
  :guest(_)          => ("rotate", "0;0;22;0;0", 8)            // Bows to the hosts.
}

pub fn standing(keeper: Keeper, color: Str) -> Text {
  (transform, values, ticks) = fidget(keeper)
  fidgeting = "<animateTransform attributeName='transform' type='{transform}' values='{values}' "
    + "dur='{film.seconds(ticks)}' repeatDur='{film.seconds(film.last_tick)}'/>"
  "<g>{fidgeting}{limbs("M-6-16V0h4M6-16V0h4")}{body(keeper, color, 0, "M3-51v1M11-51v1")}{limbs("M3-32L19-24")}</g>"
}

pub fn cheering(keeper: Keeper, color: Str) -> Text {
  arms = limbs("M-8-33L-25-54M8-33L25-54")
  "<g class='cheering'>{limbs("M-6-16V0h-4M6-16V0h4")}{arms}{body(keeper, color, 0, "M-6-53v1M6-53v1M-5-46Q0-41 5-46")}</g>"
}

// With eyes shut, legs stretched out, and a hand held out to the tuft.
pub fn sitting(keeper: Keeper, color: Str) -> Text {
  "<g class='sitting'>{body(keeper, color, 14, "M0-50q2 3 5 0M9-50q2 3 5 0")}{limbs("M2-2H25v-6M3-18L22-21")}</g>"
}

fn limbs(path: Str) -> Text {
  "<path d='{path}' fill='none' stroke-width='10'/>"
    + "<path d='{path}' fill='none' stroke='{paper}' stroke-width='4.5'/>"
}

// The coat, head, face and hat, `drop` lower than when standing.
fn body(keeper: Keeper, color: Str, drop: Int, face: Str) -> Text {
  """
    <g transform='translate(0 {drop})' fill='{color}'>
    <path d='M-15-12Q-14-40 0-40Q14-40 15-12Z'/><circle cy='-51' r='15' fill='{paper}'/>
    <path d='{face}' fill='none'/><path d='{hat(keeper)}' transform='translate(0 -66)'/></g>
    """
}

// A comb that's `span` wide, with its teeth trailing behind it as it moves to the right.
pub fn comb(color: Str, span: Int) -> Text {
  teeth = List.filled_by(span / 12 + 1, i => "M0 {i * 12 - span / 2}h-17").join("")
  outline = "M0 {-span / 2}v{span}{teeth}"
  "<path d='{outline}' stroke-width='12'/>"
    + "<path d='{outline}' stroke='{color}' stroke-width='6'/>"
}
