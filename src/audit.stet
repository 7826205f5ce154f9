// Measures each finished cell again, from the points and weights that will be carved, and checks
// that it meets its neighbors. It takes only the rings from the solver, and doesn't trust those.
//
// A sum of areas can hide a gap behind an overlap. But if each edge of each convex cell is also an
// edge of the cell across it, then crossing one never changes how many cells hold a place. So every
// place is in the same number of cells, which is one if their areas add up to the tile's.
import vectors { vec2 }
import ./diagram { Diagram }
import ./geometry { Point, Polygon, Sites, first_side, is_safe_corner, meeting }

// How much less power another site may have at a cell's corner, for rounding. On the tile, that
// much power is a step of 3e-11 mm.
const power_tolerance = 1e-12

// Returns the area of a site's cell, or none if it doesn't meet its neighbors edge to edge.
pub simd fn cell_area(sites: Sites, diagram: Diagram, site: Int) -> F64? {
  ring = diagram.ring(site)
  if area_between_corners(sites, site, ring) is some(area) {
    is_met = has_shared_corners(diagram, site, ring) or has_shared_edges(sites, diagram, site)
    return if is_met { area } else { none }
  }

  // This ring doesn't describe its cell exactly, so the neighbors can't rely on it either.
  is_met = has_shared_edges(sites, diagram, site)
    and ring.all(neighbor => neighbor >= first_side or has_shared_edges(sites, diagram, neighbor))
  if is_met { clipped(sites, site, ring).area() } else { none }
}

// Puts a corner where each border meets the next. Returns none unless the corners are all safely on
// the tile, and run once around counterclockwise.
inline fn area_between_corners(sites: Sites, site: Int, ring: [u32]) -> F64? {
  if ring.size < 3 { return none }
  var before = sites.border(site, ring[ring.size - 1]), is_convex = true
  origin = meeting(sites.border(site, ring[ring.size - 2]), before, vec2(0.0, 0.0))
  var from = origin, twice_area = 0.0, laps = 0
  for neighbor in ring {
    border = sites.border(site, neighbor)
    to = meeting(before, border, origin)
    is_convex = is_convex
      & is_safe_corner(before.normal.cross(border.normal), before.normal.dot(border.normal), to)
      & (before.normal.cross(to - from) >= 0.0)
    laps += Int((before.normal.y < 0.0) & (border.normal.y >= 0.0))
    twice_area += (from - origin).cross(to - origin)
    (from, before) = (to, border)
  }

  if is_convex and laps == 1 { twice_area / 2.0 } else { none }
}

// The quick test, that each neighbor's ring has the same two cells at the ends of their edge. It
// fails where more than three cells meet, and beside a long ring.
inline fn has_shared_corners(diagram: Diagram, site: Int, ring: [u32]) -> Bool {
  var before = ring[ring.size - 2], neighbor = ring[ring.size - 1], is_shared = true
  for after in ring {
    if neighbor < first_side {
      is_shared = is_shared
        & diagram.has_corner(neighbor, after, u32(site))
        & diagram.has_corner(neighbor, u32(site), before)
    }

    (before, neighbor) = (neighbor, after)
  }

  is_shared
}

// The slow test, that each edge lies along an edge of the cell across it.
fn has_shared_edges(sites: Sites, diagram: Diagram, site: Int) -> Bool {
  var is_shared = true
  clipped(sites, site, diagram.ring(site)).each_edge((from, to) => if from.neighbor < first_side {
    is_shared = is_shared and is_on_outline(sites, diagram, from.neighbor, [from.at, to])
  })

  is_shared
}

// Whether both ends of an edge are in a site's cell, and on one of its borders, apart from
// rounding.
fn is_on_outline(sites: Sites, diagram: Diagram, site: Int, ends: [Point; 2]) -> Bool {
  var is_on_border = false
  for rival in diagram.ring(site) {
    if rival >= first_side { continue }
    leads = (
      sites.power(rival, ends[0]) - sites.power(site, ends[0]),
      sites.power(rival, ends[1]) - sites.power(site, ends[1]),
    )
    if not (min(leads.0, leads.1) >= -power_tolerance) { return false }
    is_on_border = is_on_border or max(leads.0, leads.1) <= power_tolerance
  }

  is_on_border
}

fn clipped(sites: Sites, site: Int, ring: [u32]) -> Polygon {
  var cell = Polygon.whole_tile()
  for neighbor in ring {
    border = sites.border(site, neighbor)
    cell.cut(border.normal, border.limit, neighbor)
  }

  cell
}
