// Angles are whole tenths of a degree, so that counting full turns is exact.
import math { tau }

pub const full_turn = 3600
pub const half_turn = 1800

// A compass direction, counterclockwise from east.
pub type Heading = Int where 0 <= it < full_turn

pub fn heading_of(angle: Int) -> Heading { angle.floor_mod(full_turn) }

pub fn from_radians(radians: F64) -> Int {
  (radians / tau * F64(full_turn)).round().to_int() else panic("an angle is a finite number")
}

pub fn to_radians(angle: Int) -> F64 { F64(angle) / F64(full_turn) * tau }

// How many full turns to take from `angle`, to leave the shortest way round.
pub fn whole_turns(angle: Int) -> Int {
  claim -half_turn <= angle - result * full_turn < half_turn

  (angle + half_turn).floor_div(full_turn)
}

pub fn shortest(angle: Int) -> Int { angle - whole_turns(angle) * full_turn }

test shortest {
  100   => 100
  3500  => -100
  -3500 => 100
  1800  => -1800
}
