// How each keeper looks and fidgets. A figure faces right, and has its feet at the origin.
import ./keepers { Keeper }

pub table color(keeper: Keeper) -> Str {
  :esther => "#ffc933"
  :chase  => "#ff6b5e"
  :echo   => "#52c7ff"
  :wisp   => "#e3d5ff"
  :mary   => "#ff8ad8"
  :doodle => "#9be564"
  :sage   => "#3ee0c0"
}
