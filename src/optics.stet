// The tile's size and material, and how far it is from the wall. None of them changes the cells.

// These are whole numbers, so that an error can suggest either one.
pub const nearest_wall_mm = 50
pub const farthest_wall_mm = 5000

pub type TileSize = F64 where 20.0 <= it <= 1000.0, "has to be from 20 to 1000"

pub type Distance = F64
  where F64(nearest_wall_mm) <= it <= F64(farthest_wall_mm), "has to be from 50 to 5000"

pub type RefractiveIndex = F64 where 1.3 <= it <= 2.0, "has to be from 1.3 to 2"

// The distance is from the lowest point of the shaped face.
pub data Optics { size_mm: TileSize, distance_mm: Distance, index: RefractiveIndex }

// The index is acrylic's. A nearer wall would need slopes too steep for small angles, and on a
// farther one the sun's disc would blur the letters more.
pub const default_optics = Optics { size_mm: 100.0, distance_mm: 300.0, index: 1.49 }
