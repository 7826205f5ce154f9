// Points, and the convex polygons that are cut from the tile. The tile is the square of side 1
// around the origin, with y pointing up.
import vectors { Vec2, vec2 }

pub type Point = Vec2<F64>

pub const half_side = 0.5

// `neighbor` is the cell across the edge that runs from this corner to the next, or none on the
// tile's rim.
pub data Corner { at: Point, neighbor: u32? }

// The corners run counterclockwise. `spare` is kept so that a cut needn't allocate.
pub type Polygon { pub readonly corners: List<Corner>, spare: List<Corner> }

pub fn Polygon.whole_tile() -> Polygon {
  var polygon = Polygon { corners: [], spare: [] }
  polygon.reset()
  polygon
}

// Makes this the whole tile again.
pub fn Polygon.reset(edit self) {
  @corners.clear()
  for (x, y) in [(-1.0, -1.0), (1.0, -1.0), (1.0, 1.0), (-1.0, 1.0)] {
    @corners.push(Corner { at: vec2(x, y) * half_side, neighbor: none })
  }
}

// Gives the part where `normal.dot(x) > limit` away to a neighbor. Each neighbor has one line.
pub inline fn Polygon.cut(edit self, normal: Point, limit: F64, neighbor: u32) {
  var crosses = false
  for corner in @corners { crosses = crosses | (normal.dot(corner.at) > limit) }
  if crosses { @cut_across(normal, limit, neighbor) }
}

fn Polygon.cut_across(edit self, normal: Point, limit: F64, neighbor: u32) {
  // Rounding can leave a corner just past a line that has already been cut.
  if @corners.any(corner => corner.neighbor == neighbor) { return }

  @spare.clear()
  var from = @corners.last() else return
  var from_excess = normal.dot(from.at) - limit
  for to in @corners {
    to_excess = normal.dot(to.at) - limit
    is_lost = to_excess > 0.0
    if is_lost != (from_excess > 0.0) {
      at = from.at.mix(to.at, from_excess / (from_excess - to_excess))
      @spare.push(Corner { at, neighbor: if is_lost { neighbor } else { from.neighbor } })
    }

    if not is_lost { @spare.push(to) }
    (from, from_excess) = (to, to_excess)
  }

  swap(edit @corners, edit @spare)
}

pub inline fn Polygon.each_edge(self, visit: fn(Corner, Point)) {
  var from = @corners.last() else return
  for to in @corners {
    visit(from, to.at)
    from = to
  }
}

// A polygon with no area has no centroid.
pub data Extent { area: F64, centroid: Point? }

pub fn Polygon.extent(self) -> Extent {
  // Measuring from a corner keeps a tiny cell's digits, which measuring from the origin would lose.
  origin = @corners.first()?.at else return Extent { area: 0.0, centroid: none }
  var twice_area = 0.0, moment = vec2(0.0, 0.0)
  for i in 2..@corners.size {
    (a, b) = (@corners[i - 1].at - origin, @corners[i].at - origin)
    twice_area += a.cross(b)
    moment += (a + b) * a.cross(b)
  }

  if twice_area <= 0.0 { return Extent { area: 0.0, centroid: none } }
  Extent { area: twice_area / 2.0, centroid: origin + moment / (3.0 * twice_area) }
}
