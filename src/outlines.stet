// Works out the corners of several cells at once from their rings, with a cell in each lane of a
// vector. This is `Polygon.enclose` for the usual case, where nothing about a ring has to change.
import vectors { vec2 }
import ./geometry { Sites, is_safe_corner }
import ./rings { Ring, slots }

pub const lanes = 8

pub type Lanes = [F64; lanes]

// Edge k of a cell has the normal k, and ends at the corner k. The corners are measured from
// `origin`, and the edges in a ring's spare slots have no length. `is_sound` is 0 for a cell that
// touches the rim or has too many edges, or whose ring doesn't make a convex polygon on the tile.
pub data Outlines {
  normal_x: [Lanes; slots],
  normal_y: [Lanes; slots],
  x: [Lanes; slots],
  y: [Lanes; slots],
  origin_x: Lanes,
  origin_y: Lanes,
  is_sound: [u64; lanes],
}

// The rings belong to the sites from `first` on.
pub inline fn Outlines.new(sites: Sites, first: Int, rings: [Ring]) -> Outlines {
  require rings.size == lanes, sites.weights.size == sites.points.size
  require 0 <= first <= sites.points.size - lanes

  var normal_x = [[0.0; lanes]; slots], normal_y = [[0.0; lanes]; slots]
  var limits = [[0.0; lanes]; slots]
  var is_sound = [u64(1); lanes]
  var is_spare = [[u64(0); lanes]; slots]
  last_site = sites.points.size - 1
  for slot in 0..slots {
    for k in 0..lanes {
      neighbor = Int(rings[k][slot])
      is_sound[k] &= u64(neighbor <= last_site)
      is_spare[slot][k] = u64(neighbor == Int(rings[k][0]))
      (own, theirs) = (sites.points[first + k], sites.points[min(neighbor, last_site)])
      lead = sites.weights[first + k] - sites.weights[min(neighbor, last_site)]
      (normal_x[slot][k], normal_y[slot][k]) = (theirs.x - own.x, theirs.y - own.y)
      limits[slot][k] = ((theirs - own).dot(theirs + own) + lead) / 2.0
    }
  }

  var origin_x = [0.0; lanes], origin_y = [0.0; lanes]
  for k in 0..lanes {
    scale = 1.0 / (normal_x[0][k] * normal_y[1][k] - normal_y[0][k] * normal_x[1][k])
    origin_x[k] = (limits[0][k] * normal_y[1][k] - limits[1][k] * normal_y[0][k]) * scale
    origin_y[k] = (limits[1][k] * normal_x[0][k] - limits[0][k] * normal_x[1][k]) * scale
  }

  for slot in 0..slots {
    for k in 0..lanes {
      limits[slot][k] -= normal_x[slot][k].mul_add(origin_x[k], normal_y[slot][k] * origin_y[k])
    }
  }

  var x = [[0.0; lanes]; slots], y = [[0.0; lanes]; slots]
  for slot in 0..slots {
    (next, before) = ((slot + 1) % slots, max(slot - 1, 0))
    for k in 0..lanes {
      (ax, ay, bx, by) =
        (normal_x[slot][k], normal_y[slot][k], normal_x[next][k], normal_y[next][k])
      turn = ax.mul_add(by, -ay * bx)
      scale = 1.0 / turn
      at_x = limits[slot][k].mul_add(by, -limits[next][k] * ay) * scale
      at_y = limits[next][k].mul_add(ax, -limits[slot][k] * bx) * scale
      is_safe =
        is_safe_corner(turn, ax.mul_add(bx, ay * by), vec2(origin_x[k] + at_x, origin_y[k] + at_y))
      skips = (slot > 0) & (is_spare[slot][k] != 0)
      x[slot][k] = if skips { x[before][k] } else { at_x }
      y[slot][k] = if skips { y[before][k] } else { at_y }
      is_sound[k] = if is_safe | skips { is_sound[k] } else { 0 }
    }
  }

  var outlines = Outlines { normal_x, normal_y, x, y, origin_x, origin_y, is_sound }
  for slot in 0..slots {
    for k in 0..lanes {
      outlines.is_sound[k] = if outlines.span(slot, k) >= 0.0 { outlines.is_sound[k] } else { 0 }
    }
  }

  outlines
}

// An edge's length times its normal's. It's negative if the edge runs backward.
pub inline fn Outlines.span(self, slot: Int, k: Int) -> F64 {
  before = (slot + slots - 1) % slots
  (dx, dy) = (@x[slot][k] - @x[before][k], @y[slot][k] - @y[before][k])
  @normal_x[slot][k].mul_add(dy, -@normal_y[slot][k] * dx)
}

// Twice the area between an edge and the origin.
pub inline fn Outlines.wedge(self, slot: Int, k: Int) -> F64 {
  before = (slot + slots - 1) % slots
  @x[before][k].mul_add(@y[slot][k], -@y[before][k] * @x[slot][k])
}

pub inline fn Outlines.areas(self) -> Lanes {
  var areas = [0.0; lanes]
  for slot in 0..slots {
    for k in 0..lanes { areas[k] = @wedge(slot, k).mul_add(0.5, areas[k]) }
  }

  areas
}

// Returns a bit for each lane that's sound.
pub inline fn Outlines.sound_cells(self) -> u64 {
  var sound: u64 = 0
  for k in 0..lanes {
    sound |= if @is_sound[k] != 0 { u64(1) << k } else { 0 }
  }

  sound
}
