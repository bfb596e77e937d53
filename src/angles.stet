// Angles are whole tenths of a degree, so that counting full turns is exact.
import math { tau }
import vectors { Vec2 }

pub const full_turn = 3600
pub const half_turn = 1800

// A compass direction, counterclockwise from east.
pub type Heading = Int where 0 <= it < full_turn

// The heading of a direction that has x to the east and y to the north.
pub fn heading_along(direction: Vec2<F64>) -> Heading {
  turns = direction.y.atan2(direction.x) / tau
  angle = (turns * F64(full_turn)).round().to_int() else panic("a direction is finite")
  angle.floor_mod(full_turn)
}

pub fn to_radians(angle: Int) -> F64 { F64(angle) / F64(full_turn) * tau }

// How many full turns to take from `angle`, to leave the shortest way round.
pub fn whole_turns(angle: Int) -> Int {
  claim -half_turn <= angle - result * full_turn < half_turn

  (angle + half_turn).floor_div(full_turn)
}

pub fn shortest(angle: Int) -> Int { angle - whole_turns(angle) * full_turn }

test shortest {
  100   => 100
  3500  => -100
  -3500 => 100
  1800  => -1800
}
