// The neighbors of each of a run of cells, in counterclockwise order.
import ./geometry { Corner, first_side }

// These have to be equal, since `Polygon.enclose_few` takes a short ring with a slot in each lane.
pub const slots = geometry.lanes

// Spare slots repeat the first neighbor. A ring that doesn't fit has `too_long` in every slot, and
// a cell that's empty has `no_ring`.
pub type Ring = [u32; slots]

const too_long: u32 = first_side - 1
const no_ring: u32 = first_side - 2

pub type Rings { pub readonly short: List<Ring>, long: Map<Int, List<u32>> }

pub fn Rings.new(count: Int) -> Rings {
  Rings { short: List.filled(count, [no_ring; slots]), long: Map() }
}

pub inline fn Rings.of(self, cell: Int) -> [u32] {
  if @short[cell][0] == too_long { return @long_ring(cell) }
  if @short[cell][0] == no_ring { return @short[cell][..0] }
  var size: u32 = 1
  for k in 0..slots { size += u32(@short[cell][k] != @short[cell][0]) }
  @short[cell][..size]
}

fn Rings.long_ring(self, cell: Int) -> [u32] { @long.get(cell) else panic("a long ring is kept") }

pub inline fn Rings.has(self, cell: Int, neighbor: u32) -> Bool {
  var found: u32 = 0
  for k in 0..slots { found |= u32(@short[cell][k] == neighbor) }
  found != 0 or (@short[cell][0] == too_long and @long_ring(cell).has(neighbor))
}

// Whether a short ring has one neighbor just after another.
pub inline fn Rings.has_corner(self, cell: Int, first: u32, second: u32) -> Bool {
  ring_has_corner(@short[cell], first, second)
}

inline fn ring_has_corner(ring: Ring, first: u32, second: u32) -> Bool {
  claim result == (any k in 0..8 { ring[k] == first and ring[(k + 1) % 8] == second }) by bits

  var firsts: u32 = 0, seconds: u32 = 0
  for k in 0..slots {
    firsts |= if ring[k] == first { u32(1) << k } else { 0 }
    seconds |= if ring[k] == second { u32(1) << k } else { 0 }
  }

  ((firsts << 1) | (firsts >> (slots - 1))) & seconds != 0
}

// Sets the ring of a cell that hasn't had one.
pub inline fn Rings.set_short(edit self, cell: Int, ring: Ring) { @short[cell] = ring }

pub fn Rings.set(edit self, cell: Int, corners: [Corner]) {
  if corners.size > slots {
    @short[cell] = [too_long; slots]
    @long[cell] = corners.map(corner => corner.neighbor)
    return
  }

  if @short[cell][0] == too_long { _ = @long.swap_remove(cell) }
  @short[cell] = [corners.first()?.neighbor else no_ring; slots]
  for k, corner in corners { @short[cell][k] = corner.neighbor }
}
