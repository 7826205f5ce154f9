// Finds each cell's neighbors at the start of a level, among the points of the nearby nodes of the
// k-d tree. A ring from here may lack a neighbor, which the first pass then finds.
//
// Seen from a place inside a cell, divide each rival's normal by its border's distance. The cell's
// neighbors are the corners of those points' convex hull, which Jarvis's march finds in order.
import vectors { Vec2 }
import ./diagram { Diagram }
import ./geometry { Point, Polygon, Sites }
import ./nearby { Search, lanes }
import ./rings { Rings, slots }

type Lanes = [F32; lanes]

// A point of the hull for each lane.
type Spokes { x: Lanes, y: Lanes, rival: [u32; lanes] }

const nobody = u32.max_value()
const no_spokes = Spokes { x: [0.0; lanes], y: [0.0; lanes], rival: [nobody; lanes] }

// Returns the rings of `count` sites from `first` on, or none if a cell is found to be empty.
// `inside` should have a place in each site's cell, but a wrong one only costs time.
pub fn guess_rings(
  coarse: Diagram,
  sites: Sites,
  inside: [Vec2<F32>],
  first: Int,
  count: Int,
) -> Rings? {
  var rings = Rings(count), search = Search(coarse, sites.points.size)
  var rivals = List<u32>(), spokes = List<Spokes>(), shape = Polygon.whole_tile(), start = first
  while start < first + count {
    end = min(search.begin(start), first + count)
    for i in 0..search.found.size { search.spread(search.found[i]) }
    rivals.clear()
    for node in search.found {
      for site in search.first_point(node)..search.first_point(Int(node) + 1) {
        rivals.push(u32(site))
      }
    }

    hulls = find_hulls(sites, inside, start, end, rivals, edit spokes)
    for site in start..end {
      if hulls.is_closed[site - start] != 0 {
        var ring = [u32(0); slots]
        for slot in 0..slots { ring[slot] = hulls.rings[slot][site - start] }
        rings.set_short(site - first, ring)
        continue
      }

      shape.reset()
      for rival in rivals {
        border = sites.border(site, rival)
        shape.cut(border.normal, border.limit, rival)
      }

      if shape.corners.is_empty() { return none }
      rings.set(site - first, shape.corners)
    }

    start = end
  }

  rings
}

// A lane's ring is only valid if it closed.
type Hulls { rings: [[u32; lanes]; slots], is_closed: [u32; lanes] }

// Finds the hull for each of the sites in `start..end`. `spokes` is scratch space.
simd fn find_hulls(
  sites: Sites,
  inside: [Vec2<F32>],
  start: Int,
  end: Int,
  rivals: [u32],
  edit spokes: List<Spokes>,
) -> Hulls {
  // Everything is measured from the first site, so that an F32 has enough digits.
  origin = inside[start].to_f64()
  var own_x = [F32(0); lanes], own_y = [F32(0); lanes], own_lift = [F32(0); lanes]
  var at_x = [F32(0); lanes], at_y = [F32(0); lanes]
  for k in 0..end - start {
    (own_x[k], own_y[k], own_lift[k]) = plane(sites, start, origin, start + k)
    (at_x[k], at_y[k]) =
      (inside[start + k].x - inside[start].x, inside[start + k].y - inside[start].y)
  }

  var is_sound = [u32(1); lanes], longest = no_spokes, longest_squared = [F32(0); lanes]
  spokes.grow_to(rivals.size + 1, no_spokes)
  for i, rival in rivals {
    (x, y, lift) = plane(sites, start, origin, rival)
    edit spoke = spokes[i]
    for k in 0..lanes {
      (normal_x, normal_y) = (x - own_x[k], y - own_y[k])
      room = lift - own_lift[k] - normal_x.mul_add(at_x[k], normal_y * at_y[k])
      is_own = rival == u32(start) +% u32(k)
      is_sound[k] = if is_own | (room > 0.0) { is_sound[k] } else { 0 }
      scale = if is_own { 0.0 } else { 1.0 / room }
      (spoke_x, spoke_y) = (normal_x * scale, normal_y * scale)
      (spoke.x[k], spoke.y[k], spoke.rival[k]) = (spoke_x, spoke_y, rival)

      squared = spoke_x.mul_add(spoke_x, spoke_y * spoke_y)
      is_longer = squared > longest_squared[k]
      longest_squared[k] = if is_longer { squared } else { longest_squared[k] }
      longest.choose(k, is_longer, spoke_x, spoke_y, rival)
    }
  }

  // The longest spoke is on the hull. From each corner, the next is the one that's farthest right.
  spokes[rivals.size] = no_spokes
  var hulls = Hulls { rings: [longest.rival; slots], is_closed: [0; lanes] }, corner = longest
  for slot in 1..=slots {
    next = next_corner(spokes[..rivals.size + 1], corner)
    var open: u32 = 0
    for k in 0..lanes {
      is_sound[k] = if (hulls.is_closed[k] == 0) & (next.rival[k] == nobody) {
        0
      } else {
        is_sound[k]
      }

      hulls.is_closed[k] = if next.rival[k] == longest.rival[k] {
        is_sound[k]
      } else {
        hulls.is_closed[k]
      }

      open |= is_sound[k] & ~hulls.is_closed[k] & u32(k < end - start)
    }

    if open == 0 or slot == slots { break }
    for k in 0..lanes {
      hulls.rings[slot][k] = if hulls.is_closed[k] == 0 { next.rival[k] } else { longest.rival[k] }
    }

    corner = next
  }

  hulls
}

// A rival's border with the site `start`, with its limit measured from `origin`.
inline fn plane(sites: Sites, start: Int, origin: Point, rival: Int) -> (F32, F32, F32) {
  (own, theirs) = (sites.points[start], sites.points[rival])
  lead = sites.weights[start] - sites.weights[rival]
  lift = ((theirs - own).dot(theirs + (own - origin * 2.0)) + lead) / 2.0
  (F32(theirs.x - own.x), F32(theirs.y - own.y), F32(lift))
}

inline fn Spokes.choose(edit self, k: Int, is_better: Bool, x: F32, y: F32, rival: u32) {
  @x[k] = if is_better { x } else { @x[k] }
  @y[k] = if is_better { y } else { @y[k] }
  @rival[k] = if is_better { rival } else { @rival[k] }
}

// The search begins at the origin, which is inside the hull unless the cell has no end. Each choice
// waits for the last, so the odd and the even spokes are searched apart. The last may be left out.
inline fn next_corner(spokes: [Spokes], corner: Spokes) -> Spokes {
  var even = no_spokes
  for k in 0..lanes { (even.x[k], even.y[k]) = (-corner.x[k], -corner.y[k]) }
  var odd = copy even
  for pair in 0..spokes.size / 2 {
    even.turn_to(spokes[2 * pair], corner)
    odd.turn_to(spokes[2 * pair + 1], corner)
  }

  for k in 0..lanes {
    even.choose(k, even.x[k] * odd.y[k] < even.y[k] * odd.x[k], odd.x[k], odd.y[k], odd.rival[k])
    (even.x[k], even.y[k]) = (even.x[k] + corner.x[k], even.y[k] + corner.y[k])
  }

  even
}

// These spokes are measured from `corner`. Takes each of the others that's farther to the right.
inline fn Spokes.turn_to(edit self, others: Spokes, corner: Spokes) {
  for k in 0..lanes {
    (x, y) = (others.x[k] - corner.x[k], others.y[k] - corner.y[k])
    is_better = (@x[k] * y < @y[k] * x) & (others.rival[k] != corner.rival[k])
    @choose(k, is_better, x, y, others.rival[k])
  }
}
