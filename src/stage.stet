// Where things go in the replay's picture, and the colors and lettering that its parts share.
import vectors { Vec2, vec2 }
import ./globe { Half, Spot }

pub const width = 1200

// A line of words across the middle of the sky, by its baseline and its font size.
pub data SkyLine { y: Int, size: Int }

pub const title_line = SkyLine { y: 66, size: 38 }

// The closing caption has to end above the tallest hat on a keeper who sits at the north pole, as
// dusk.tests checks. The picture's top and the highest star follow its two lines.
pub const loser_line = SkyLine { y: 12, size: 32 }
pub const verdict_line = SkyLine { y: 44, size: 19 }

// The stars stay clear of the caption's descenders, since they'd smudge its letters.
pub const highest_star = verdict_line.y + 12

// The picture's top and bottom edges. The sky goes up past 0, to leave a margin above the caption.
pub const top = loser_line.y - loser_line.size - 20
pub const bottom = 820
pub const height = bottom - top

// Where the sky ends, and the scoreboard begins.
pub const horizon = 700

// The radius of each half's map.
pub const radius = 256.0

pub const ink = "#231942"
pub const paper = "#fff8e7"

// A place in the picture, with y going down.
pub type Pixel = Vec2<F64>

pub fn center(half: Half) -> Pixel {
  vec2(F64(width) / 2.0 + half.facing * (radius + 30.0), 396.0)
}

pub fn pixel(half: Half, spot: Spot) -> Pixel { center(half) + vec2(spot.x, -spot.y) * radius }

// As in "12.5 40".
pub fn xy(at: Pixel) -> Text { "{at.x.round_to(1)} {at.y.round_to(1)}" }

// Whole degrees clockwise from the picture's right, as SVG counts them.
pub fn bearing(way: Pixel) -> Int {
  way.y.atan2(way.x).to_degrees().round().to_int() else panic("a direction is finite")
}

pub fn words(x: Int, y: Int, size: Int, text: Str) -> Text {
  "<text x='{x}' y='{y}' font-size='{size}'>{text}</text>"
}

pub fn SkyLine.draw(self, text: Str) -> Text { words(width / 2, @y, @size, text) }
