// Says when a tile can't be made or used, because its relief is too high.
import ./optics { Optics }
import ./relief

pub type Misfit = touches_wall(relief_mm: F64)

// `power_range` is a map's, and gives its relief for any optics.
pub fn misfit(power_range: F64, optics: Optics) -> Misfit? {
  relief_mm = relief.depth_for(power_range, optics)
  if relief_mm >= optics.distance_mm { return :touches_wall(relief_mm) }
  none
}
