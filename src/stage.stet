// Where things go in the replay's picture, and the colors that its parts share.
import vectors { Vec2, vec2 }
import ./globe { Half, Spot }

pub const width = 1200

// The picture's top and bottom edges. The sky goes up past 0, to leave room for the closing caption
// above a keeper who sits at the north pole.
pub const top = -40
pub const bottom = 820
pub const height = bottom - top

// Where the sky ends, and the scoreboard begins.
pub const horizon = 700

// The radius of each half's map.
pub const radius = 256.0

pub const ink = "#231942"
pub const paper = "#fff8e7"

// A place in the picture, with y going down.
pub type Pixel = Vec2<F64>

pub fn center(half: Half) -> Pixel {
  vec2(F64(width) / 2.0 + half.facing * (radius + 30.0), 396.0)
}

pub fn pixel(half: Half, spot: Spot) -> Pixel { center(half) + vec2(spot.x, -spot.y) * radius }

// As in "12.5 40".
pub fn xy(at: Pixel) -> Text { "{at.x.round_to(1)} {at.y.round_to(1)}" }

// Whole degrees clockwise from the picture's right, as SVG counts them.
pub fn bearing(way: Pixel) -> Int {
  way.y.atan2(way.x).to_degrees().round().to_int() else panic("a direction is finite")
}
