// Says when a tile can't be made or used, because its relief is too high.
import ./optics { Optics, farthest_wall_mm, nearest_wall_mm }
import ./relief
import ./solid { Thickness }

// `least_thickness_mm` may be more than any Thickness.
pub data ThinStock { relief_mm: F64, least_thickness_mm: F64, least_distance_mm: WholeDistance? }
pub type WholeDistance = Int where nearest_wall_mm <= it <= farthest_wall_mm

pub type Misfit = touches_wall(relief_mm: F64) | too_thin(ThinStock)

// A millimetre has to remain under the relief. Adding it in whole micrometres gives the very float
// that typing the sum does, where 1.006 + 1.0 would be more than 2.006.
fn least_thickness(power_range: F64, optics: Optics) -> F64 {
  (relief.depth_um(power_range, optics) + 1000.0) / 1000.0
}

fn touches_wall(power_range: F64, optics: Optics) -> Bool {
  relief.depth_for(power_range, optics) >= optics.distance_mm
}

pub fn fits(power_range: F64, optics: Optics, thickness_mm: F64) -> Bool {
  thickness_mm >= least_thickness(power_range, optics) and not touches_wall(power_range, optics)
}

pub fn moved_to(optics: Optics, distance: WholeDistance) -> Optics {
  Optics { ..optics, distance_mm: F64(distance) }
}

// This works each relief out afresh, since scaling one that's rounded could miss by a millimetre.
fn least_distance(power_range: F64, optics: Optics, thickness_mm: Thickness) -> WholeDistance? {
  claim if result is some(least) { fits(power_range, moved_to(optics, least), thickness_mm) }

  // The claim has its own numbers, so that a slip in the limits can't change it too.
  claim every nearer in 50..(result else 5001) {
    not fits(power_range, moved_to(optics, nearer), thickness_mm)
  }

  for distance in nearest_wall_mm..=farthest_wall_mm {
    if fits(power_range, moved_to(optics, distance), thickness_mm) { return distance }
  }

  none
}

// `power_range` is a map's, and gives its relief for any optics.
pub fn misfit(power_range: F64, optics: Optics, stock: Thickness?) -> Misfit? {
  spec white_mm = relief.depth_for(power_range, optics)
  claim (result is some(:touches_wall(_))) == (white_mm >= optics.distance_mm)
  claim if stock is some(given) { (result is none) == fits(power_range, optics, given) }

  // Each suggestion works, and nothing less would.
  claim if result is some(:too_thin(thin)) {
    every other: Thickness {
      fits(power_range, optics, other) == (other >= thin.least_thickness_mm)
    }
  }

  claim if result is some(:too_thin(thin)) {
    stock is some(given) and thin.least_distance_mm == least_distance(power_range, optics, given)
  }

  // No tile cuts into its stock's last millimetre, and none is refused with more to spare.
  claim if stock is some(given) and 0.0 <= relief.depth_um(power_range, optics) <= 1e12 {
    (result is not none or given - white_mm > 0.999_999)
      and (result is not some(:too_thin(_)) or given - white_mm < 1.000_001)
  }

  relief_mm = relief.depth_for(power_range, optics)
  if touches_wall(power_range, optics) { return :touches_wall(relief_mm) }

  thickness_mm = try stock
  least_thickness_mm = least_thickness(power_range, optics)
  if thickness_mm >= least_thickness_mm { return none }
  least_distance_mm = least_distance(power_range, optics, thickness_mm)
  :too_thin(ThinStock { relief_mm, least_thickness_mm, least_distance_mm })
}
