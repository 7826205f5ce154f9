// Points, and the convex polygons that are cut from the tile. The tile is the square of side 1
// around the origin, with y pointing up.
import vectors { Vec2, vec2 }

pub type Point = Vec2<F64>

pub const half_side = 0.5

// The four sides of the tile's rim are numbered like cells, counterclockwise from the bottom.
pub const first_side: u32 = 0xffff_fffc

// A cell keeps the side of this line where `normal.dot(x) <= limit`, and its neighbor has the
// other.
pub data Border { normal: Point, limit: F64, neighbor: u32 }

// A power diagram. A site's cell is where its power, |x - point|² - weight, is least.
pub data Sites { points: [Point], weights: [F64] }

pub inline fn Sites.power(self, site: Int, at: Point) -> F64 {
  (at - @points[site]).length_squared() - @weights[site]
}

// Two cells get exactly the same line, with opposite signs.
pub inline fn Sites.border(self, site: Int, neighbor: u32) -> Border {
  if neighbor >= first_side {
    outward = [vec2(0.0, -1.0), vec2(1.0, 0.0), vec2(0.0, 1.0), vec2(-1.0, 0.0)]
    return Border { normal: outward[neighbor - first_side], limit: half_side, neighbor }
  }

  (own, theirs) = (@points[site], @points[neighbor])
  limit = ((theirs - own).dot(theirs + own) + (@weights[site] - @weights[neighbor])) / 2.0
  Border { normal: theirs - own, limit, neighbor }
}

// A border is where its two sites have the same power, and each has less on its own side.
pub proof fn border_is_fair(sites: Sites, site: u32, neighbor: u32, at: Point) {
  require site < sites.points.size, neighbor < sites.points.size, sites.points.size <= first_side
  require sites.weights.size == sites.points.size
  require is_within(sites.points[site], 0.5),
    is_within(sites.points[neighbor], 0.5),
    is_within(at, 1.0)
  require sites.weights[site].abs() <= 4.0, sites.weights[neighbor].abs() <= 4.0

  spec border = sites.border(site, neighbor)
  spec lead = sites.power(site, at) - sites.power(neighbor, at)
  claim (2.0 * excess(at, border.normal, border.limit) - lead).abs() <= 1e-13

  // It's one of the lines that `crossing_is_on_the_line` covers.
  claim is_within(border.normal, 2.0) and border.limit.abs() <= 4.5
}

// How fast a cell gains area from a neighbor as its weight rises. Their edge moves by the change in
// the weight, over twice the distance between the two sites.
pub inline fn Sites.rate(self, site: Int, neighbor: Int, edge: Point) -> F64 {
  (edge.length_squared() / (@points[neighbor] - @points[site]).length_squared()).sqrt() / 2.0
}

// Two borders that turn by less than this, in radians, are too nearly parallel to say where they
// meet. A corner may be outside the tile by `rim_margin`, for rounding.
const least_turn = 1e-6
const rim_margin = 1e-12

// Returns where two borders meet. Working from an `origin` near there keeps a tiny cell's digits.
pub inline fn meeting(a: Border, b: Border, origin: Point) -> Point {
  (to_a, to_b) = (a.limit - a.normal.dot(origin), b.limit - b.normal.dot(origin))
  across = b.normal * to_a - a.normal * to_b
  origin + vec2(across.y, -across.x) / a.normal.cross(b.normal)
}

// `neighbor` is across the edge that runs from this corner to the next.
pub data Corner { at: Point, neighbor: u32 }

// The corners run counterclockwise. `spare` is kept so that a cut needn't allocate.
pub type Polygon { pub readonly corners: List<Corner>, spare: List<Corner> }

pub fn Polygon.whole_tile() -> Polygon {
  var polygon = Polygon { corners: [], spare: [] }
  polygon.reset()
  polygon
}

// Makes this the whole tile again.
pub fn Polygon.reset(edit self) {
  @corners.clear()
  for side, (x, y) in [(-1.0, -1.0), (1.0, -1.0), (1.0, 1.0), (-1.0, 1.0)] {
    @corners.push(Corner { at: vec2(x, y) * half_side, neighbor: first_side + u32(side) })
  }
}

// Makes this the part of the tile that's inside the borders, and may remove some that don't touch
// it. They have to run once around counterclockwise, as the edges of some polygon did.
pub fn Polygon.enclose(edit self, edit borders: List<Border>) {
  while @join_corners(borders) {
    // An edge that runs backward has been squeezed out by those on either side.
    var squeezed = -1, to = @corners[0].at
    for i, border in reverse borders {
      squeezed = if border.normal.cross(to - @corners[i].at) < 0.0 { i } else { squeezed }
      to = @corners[i].at
    }

    if squeezed < 0 { return }
    (before, after) = (
      borders[(squeezed + borders.size - 1) % borders.size],
      borders[(squeezed + 1) % borders.size],
    )
    if before.normal.cross(after.normal) <= 0.0 { break }
    borders.remove(squeezed)
  }

  @reset()
  for border in borders { @cut(border.normal, border.limit, border.neighbor) }
}

// Nearly every cell has at most this many edges.
pub const lanes = 8

// This is `enclose` for the usual cell, with an edge in each lane of a vector. It takes a site's
// first `count` neighbors, and the rest of `ring` has to repeat the first. It returns false, and
// leaves the work to `enclose`, if one of them isn't a site or a corner isn't safely on the tile.
pub inline fn Polygon.enclose_few(
  edit self,
  sites: Sites,
  site: Int,
  ring: [u32; lanes],
  count: Int,
) -> Bool {
  var neighbors = copy ring, edges = count, highest: u32 = 0
  for neighbor in ring { highest = max(highest, neighbor) }
  if highest >= sites.points.size { return false }

  (own, own_weight) = (sites.points[site], sites.weights[site])
  var normal_x = [0.0; lanes], normal_y = [0.0; lanes], limits = [0.0; lanes]
  var x = [0.0; lanes], y = [0.0; lanes]
  while edges >= 3 {
    for k in 0..lanes {
      (theirs, weight) = (sites.points[neighbors[k]], sites.weights[neighbors[k]])
      (normal_x[k], normal_y[k]) = (theirs.x - own.x, theirs.y - own.y)
      limits[k] = ((theirs - own).dot(theirs + own) + (own_weight - weight)) / 2.0
    }

    first = Border { normal: vec2(normal_x[0], normal_y[0]), limit: limits[0], neighbor: 0 }
    second = Border { normal: vec2(normal_x[1], normal_y[1]), limit: limits[1], neighbor: 0 }
    origin = meeting(first, second, vec2(0.0, 0.0))
    for k in 0..lanes {
      limits[k] -= normal_x[k].mul_add(origin.x, normal_y[k] * origin.y)
    }

    // Corner k is where edge k ends. The spare ones are put at the first, which is near the origin.
    var unsafe_corners: u64 = 0
    for k in 0..lanes {
      (ax, ay, bx, by) =
        (normal_x[k], normal_y[k], normal_x[(k + 1) % lanes], normal_y[(k + 1) % lanes])
      turn = ax.mul_add(by, -ay * bx)
      x[k] = limits[k].mul_add(by, -limits[(k + 1) % lanes] * ay) * (1.0 / turn)
      y[k] = limits[(k + 1) % lanes].mul_add(ax, -limits[k] * bx) * (1.0 / turn)
      is_safe = is_safe_corner(turn, ax.mul_add(bx, ay * by), origin + vec2(x[k], y[k]))
      unsafe_corners |= if is_safe { 0 } else { u64(1) << k }
    }

    if unsafe_corners.trailing_zeros() < edges { return false }
    (first_x, first_y) = (x[0], y[0])
    for k in 0..lanes {
      (x[k], y[k]) =
        (if k < edges { x[k] } else { first_x }, if k < edges { y[k] } else { first_y })
    }

    var backward: u64 = 0
    for k in 0..lanes {
      next = (k + 1) % lanes
      span = normal_x[next].mul_add(y[next] - y[k], -normal_y[next] * (x[next] - x[k]))
      backward |= if span < 0.0 { u64(1) << k } else { 0 }
    }

    if backward == 0 {
      @corners.grow_to(lanes, Corner { at: origin, neighbor: 0 })
      for k, edit corner in @corners[..lanes] {
        corner = Corner { at: origin + vec2(x[k], y[k]), neighbor: neighbors[(k + 1) % lanes] }
      }

      @corners.truncate(edges)
      return true
    }

    // If the squeezed edge was needed after all, the next corner there won't be safe.
    squeezed = if backward.trailing_zeros() + 1 == edges {
      0
    } else {
      backward.trailing_zeros() + 1
    }

    edges -= 1
    before = copy neighbors
    start = if squeezed == 0 { before[1] } else { before[0] }
    for k in 0..lanes {
      neighbors[k] = if k >= edges {
        start
      } else if k >= squeezed {
        before[(k + 1) % lanes]
      } else {
        before[k]
      }
    }
  }

  false
}

// `turn` and `along` are the cross and dot products of the normals that meet there.
pub inline fn is_safe_corner(turn: F64, along: F64, at: Point) -> Bool {
  reach = half_side + rim_margin
  (turn > least_turn * along.abs()) & (at.x.abs() <= reach) & (at.y.abs() <= reach)
}

// Puts a corner where each border meets the one before. Returns false unless that's safely on the
// tile each time.
inline fn Polygon.join_corners(edit self, borders: [Border]) -> Bool {
  if borders.size < 3 { return false }
  var before = borders[borders.size - 1], is_safe = true
  origin = meeting(before, borders[0], vec2(0.0, 0.0))
  @corners.clear()
  for border in borders {
    at = meeting(before, border, origin)
    is_safe = is_safe
      & is_safe_corner(before.normal.cross(border.normal), before.normal.dot(border.normal), at)
    @corners.push(Corner { at, neighbor: border.neighbor })
    before = border
  }

  is_safe
}

// How far a place is past a line, times the length of its normal.
inline fn excess(at: Point, normal: Point, limit: F64) -> F64 { normal.dot(at) - limit }

spec fn is_past(at: Point, normal: Point, limit: F64) -> Bool { excess(at, normal, limit) > 0.0 }

spec fn is_within(at: Point, reach: F64) -> Bool { at.x.abs() <= reach and at.y.abs() <= reach }

// Returns where an edge crosses a line.
inline fn crossing(from: Point, to: Point, normal: Point, limit: F64) -> Point {
  (from_excess, to_excess) = (excess(from, normal, limit), excess(to, normal, limit))
  from.mix(to, from_excess / (from_excess - to_excess))
}

// A new corner is on the line, apart from rounding.
pub proof fn crossing_is_on_the_line(from: Point, to: Point, normal: Point, limit: F64) {
  require is_within(from, 1.0), is_within(to, 1.0), is_within(normal, 2.0), limit.abs() <= 4.5
  require is_past(from, normal, limit) != is_past(to, normal, limit)

  claim excess(crossing(from, to, normal, limit), normal, limit).abs() <= 1e-13

  spec a = excess(from, normal, limit)
  spec b = excess(to, normal, limit)
  spec t = a / (a - b)
  prove a.abs() <= 9.0 and b.abs() <= 9.0
  prove 0.0 <= t <= 1.0
  prove (t * (a - b) - a).abs() <= 1e-14
  excess_is_linear(from, to, normal, limit, t)
}

proof fn excess_is_linear(from: Point, to: Point, normal: Point, limit: F64, t: F64) {
  require is_within(from, 1.0), is_within(to, 1.0), is_within(normal, 2.0), limit.abs() <= 4.5
  require 0.0 <= t <= 1.0

  spec a = excess(from, normal, limit)
  spec b = excess(to, normal, limit)
  claim (excess(from.mix(to, t), normal, limit) + (t * (a - b) - a)).abs() <= 5e-14
}

// Gives the part where `normal.dot(x) > limit` away to a neighbor, and returns whether there was
// any. Each neighbor has one line.
pub inline fn Polygon.cut(edit self, normal: Point, limit: F64, neighbor: u32) -> ignorable Bool {
  // A cut is skipped only if no corner is past its line, or if that neighbor already has an edge.
  claim result
    == ((any corner in old @corners { normal.dot(corner.at) > limit })
      and (every corner in old @corners { corner.neighbor != neighbor }))
  claim result or identical(@corners, old @corners)

  // Otherwise it leaves the near part of each edge, in order.
  claim if result {
    identical(@corners[..], near_parts(old @corners, old @corners.size, Border {
      normal,
      limit,
      neighbor,
    }))
  }

  // No corner on the near side is lost, which would leave a gap.
  claim every corner in old @corners {
    is_past(corner.at, normal, limit) or any kept in @corners { identical(kept, corner) }
  }

  var crosses = false
  for corner in @corners { crosses = crosses | (normal.dot(corner.at) > limit) }
  crosses and @cut_across(normal, limit, neighbor)
}

// What a border leaves of the edges that end at the first `count` corners. An edge that crosses it
// gets a corner there, and the neighbor's edge starts where one leaves.
spec fn near_parts(corners: [Corner], count: Int, border: Border) -> [Corner] {
  if not (0 < count <= corners.size) { return [] }
  (from, to) = (corners[if count == 1 { corners.size - 1 } else { count - 2 }], corners[count - 1])
  at = crossing(from.at, to.at, border.normal, border.limit)
  near_parts(corners, count - 1, border)
    + match (
      is_past(from.at, border.normal, border.limit),
      is_past(to.at, border.normal, border.limit),
    ) {
      (false, false) => [to]
      (false, true) => [Corner { at, neighbor: border.neighbor }]
      (true, true) => []
      (true, false) => [Corner { at, neighbor: from.neighbor }, to]
    }
}

fn Polygon.cut_across(edit self, normal: Point, limit: F64, neighbor: u32) -> Bool {
  // Rounding can leave a corner just past a line that has already been cut.
  if @corners.any(corner => corner.neighbor == neighbor) { return false }

  @spare.clear()
  var from = @corners.last() else return false
  for done, to in @corners {
    invariant identical(from, @corners[if done == 0 { @corners.size - 1 } else { done - 1 }])

    // `spare` has what's left of the edges so far.
    invariant identical(@spare[..], near_parts(@corners, done, Border { normal, limit, neighbor }))
    invariant every i in 0..done {
      is_past(@corners[i].at, normal, limit) or any kept in @spare { identical(kept, @corners[i]) }
    }

    is_lost = excess(to.at, normal, limit) > 0.0
    if is_lost != (excess(from.at, normal, limit) > 0.0) {
      at = crossing(from.at, to.at, normal, limit)
      @spare.push(Corner { at, neighbor: if is_lost { neighbor } else { from.neighbor } })
    }

    if not is_lost { @spare.push(to) }
    from = to
  }

  swap(edit @corners, edit @spare)
  true
}

pub inline fn Polygon.each_edge(self, visit: fn(Corner, Point)) {
  var from = @corners.last() else return
  for to in @corners {
    visit(from, to.at)
    from = to
  }
}

// A polygon with no area has no centroid.
pub data Extent { area: F64, centroid: Point? }

pub inline fn Polygon.extent(self) -> Extent {
  // Measuring from a corner keeps a tiny cell's digits, which measuring from the origin would lose.
  origin = @corners.first()?.at else return Extent { area: 0.0, centroid: none }
  var twice_area = 0.0, moment = vec2(0.0, 0.0)
  for i in 2..@corners.size {
    (a, b) = (@corners[i - 1].at - origin, @corners[i].at - origin)
    twice_area += a.cross(b)
    moment += (a + b) * a.cross(b)
  }

  if twice_area <= 0.0 { return Extent { area: 0.0, centroid: none } }
  Extent { area: twice_area / 2.0, centroid: origin + moment / (3.0 * twice_area) }
}

pub inline fn Polygon.area(self) -> F64 { @extent().area }
