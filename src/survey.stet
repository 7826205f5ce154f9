// Finds the least power of any site at each of a grid of places on the tile, by walking from cell
// to cell. The tile is convex, so a cell that doesn't hold a place has a neighbor with less power
// there.
import parallel
import vectors { vec2 }
import ./diagram { Diagram }
import ./geometry { Point, Sites, first_side, half_side }
import ./rings { Ring, slots }

// The search for the extremes looks at squares of this many samples across.
const square_size = 32

// The diagram has to have been cut for these sites. The grid has `side` samples each way.
pub data Survey { diagram: read Diagram, sites: Sites, side: Int }

// The outer samples are on the rim. The rows run down, and the columns to the left.
inline fn Survey.coordinate(self, number: Int) -> F64 { half_side - F64(number) / F64(@side - 1) }

pub inline fn Survey.place(self, column: Int, row: Int) -> Point {
  vec2(@coordinate(column), @coordinate(row))
}

// One leg of the way down a column. A place is in the cell of `owner`, and so is all that's below
// it, down to `floor`. There the cell of `next` begins.
data Leg { owner: Int, floor: F64, next: Int }

// No site's power at the place is huge or a NaN, and no site's number could be taken for a marker.
spec fn Survey.is_usual(self, at: Point) -> Bool {
  @sites.points.size <= 1_000_000_000
    and @sites.weights.size == @sites.points.size
    and every site in 0..@sites.points.size { @sites.power(site, at).abs() <= 1e6 }
}

// None of these rivals has less power at the place. The rim's sides aren't sites.
spec fn Survey.is_unbeaten(self, at: Point, site: Int, rivals: [u32]) -> Bool {
  every rival in rivals {
    if rival < @sites.points.size {
      0 <= site < @sites.points.size and @sites.power(rival, at) - @sites.power(site, at) >= 0.0
    }
  }
}

// Walks to the cell that holds a place, from any that isn't empty.
inline fn Survey.locate(self, at: Point, from: Int) -> Leg {
  claim if @is_usual(at) { @is_unbeaten(at, result.owner, @diagram.ring(result.owner)) }

  var owner = from
  loop {
    ring = @diagram.short_ring(owner)
    var highest: u32 = 0
    for neighbor in ring { highest = max(highest, neighbor) }
    leg = if highest < @sites.points.size {
      @compare(at, owner, ring)
    } else {
      @compare_any(at, owner)
    }

    if leg.owner == owner { return leg }
    owner = leg.owner
  }
}

// Compares a cell with some of its neighbors. If one has less power at the place, this returns that
// one for the owner, and the rest means nothing.
inline fn Survey.compare(self, at: Point, owner: Int, ring: Ring) -> Leg {
  claim if @is_usual(at) and result.owner == owner { @is_unbeaten(at, owner, ring) }

  (own_power, own_y) = (@sites.power(owner, at), @sites.points[owner].y)
  var gaps = [0.0; slots], drops = [0.0; slots], closer: u64 = 0
  for k in 0..slots {
    invariant every i in 0..k {
      ring[i] < @sites.points.size and identical(gaps[i], @sites.power(ring[i], at) - own_power)
    }

    invariant (closer != 0) == any i in 0..k { gaps[i] < 0.0 }

    gaps[k] = @sites.power(ring[k], at) - own_power
    closer |= if gaps[k] < 0.0 { u64(1) << k } else { 0 }

    // On the way down, the gap closes only to a neighbor whose site is lower.
    closing = 2.0 * (own_y - @sites.points[ring[k]].y)
    drops[k] = if closing > 0.0 { gaps[k] / closing } else { F64.infinity() }
  }

  prove if @is_usual(at) {
    every gap in gaps { not gap.is_nan() }
  }

  prove if @is_usual(at) { own_power - own_power == 0.0 }
  if closer != 0 {
    return Leg { owner: ring[least_of(gaps)], floor: at.y, next: owner }
  }

  soonest = least_of(drops)
  Leg { owner, floor: at.y - drops[soonest], next: ring[soonest] }
}

// Returns the position of the least, which has to be a number.
inline fn least_of(values: [F64; slots]) -> Int {
  claim if every value in values { not value.is_nan() } {
    0 <= result < slots and every value in values { values[result] <= value }
  }

  least = lesser_of_pairs(lesser_of_pairs(lesser_of_pairs(values, 4), 2), 1)
  spec is_numbers = every value in values { not value.is_nan() }
  prove if is_numbers {
    every k in 0..slots { least[0] <= values[k] }
  }

  prove if is_numbers {
    every k in 0..slots { least[k] == least[0] }
  }

  prove if is_numbers {
    any k in 0..slots { values[k] == least[0] }
  }

  first_equal(values, least)
}

inline fn lesser_of_pairs(values: [F64; slots], step: Int) -> [F64; slots] {
  require 0 <= step < slots

  claim every k in 0..slots {
    identical(result[k], if values[k ^ step] < values[k] { values[k ^ step] } else { values[k] })
  }

  var least = copy values
  for k in 0..slots {
    least[k] = if values[k ^ step] < values[k] { values[k ^ step] } else { values[k] }
  }

  least
}

inline fn first_equal(values: [F64; slots], others: [F64; slots]) -> Int {
  claim if any k in 0..slots { values[k] == others[k] } {
    0 <= result < slots and values[result] == others[result]
  }

  var found: u64 = 0
  for k in 0..slots {
    invariant found < 1 << k
    invariant every i in 0..k { ((found >> i) & 1 == 1) == (values[i] == others[i]) }

    found |= if values[k] == others[k] { u64(1) << k } else { 0 }
  }

  found.trailing_zeros()
}

// The same for all the neighbors of a cell that touches the rim or has a long ring.
fn Survey.compare_any(self, at: Point, owner: Int) -> Leg {
  claim if @is_usual(at) and result.owner == owner { @is_unbeaten(at, owner, @diagram.ring(owner)) }

  var best = Leg { owner, floor: -F64.infinity(), next: owner }
  neighbors = @diagram.ring(owner)
  for part in 0..neighbors.size.ceil_div(slots) {
    invariant if @is_usual(at) {
      @is_unbeaten(at, owner, neighbors[..min(part * slots, neighbors.size)])
    }

    some_neighbors = neighbors.chunk_up_to(part, slots)
    var ring = [u32(owner); slots]
    for k, neighbor in some_neighbors {
      if neighbor < first_side { ring[k] = neighbor }
    }

    leg = @compare(at, owner, ring)
    if leg.owner != owner { return leg }
    if leg.floor > best.floor { best = leg }
  }

  best
}

pub fn Survey.any_cell(self) -> Int {
  @diagram.areas.find_where(area => area > 0.0) else panic("the cells cover the tile")
}

// Works down some columns together, a row at a time. In its current cell, a column's power is
// `base + (y - center)²`.
pub type Descent {
  first_column: Int,
  bases: List<F64>,
  centers: List<F64>,
  floors: List<F64>,
  nexts: List<Int>,
  pending: List<Int>,
  pub readonly powers: List<F64>,
}

// Gets ready to read the columns from `first_column` on, starting at a row. `from` is any cell
// that isn't empty, and the nearer the better.
pub simd fn Survey.descend(self, first_column: Int, columns: Int, row: Int, from: Int) -> Descent {
  var owner = from, nexts = List<Int>()
  for column in first_column..first_column + columns {
    owner = @locate(@place(column, row), owner).owner
    nexts.push(owner)
  }

  zeros = List.filled(columns, 0.0)
  floors = List.filled(columns, F64.infinity())
  Descent {
    first_column,
    bases: zeros,
    centers: zeros,
    floors,
    nexts,
    pending: List.filled(columns, 0),
    powers: zeros,
  }
}

// Sets `powers` to those of a row, which can't be above the last.
pub simd fn Descent.move_to(edit self, survey: Survey, row: Int) {
  y = survey.coordinate(row)
  var count = 0
  for column, floor in @floors {
    @pending[count] = column
    count += Int(y < floor)
  }

  for column in @pending[..count] {
    x = survey.coordinate(@first_column + column)
    leg = survey.locate(vec2(x, y), @nexts[column])
    point = survey.sites.points[leg.owner]
    @bases[column] = (x - point.x) * (x - point.x) - survey.sites.weights[leg.owner]
    (@centers[column], @floors[column], @nexts[column]) = (point.y, leg.floor, leg.next)
  }

  (bases, centers) = (@bases[..@powers.size], @centers[..@powers.size])
  for column, edit power in @powers {
    power = (y - centers[column]).mul_add(y - centers[column], bases[column])
  }
}

// Returns the least and the most of the powers on the grid. It finds them at the corners of squares
// first, and then looks inside only those squares that might have less or more.
pub fn Survey.extremes(self) -> (F64, F64) {
  squares = (@side - 1).ceil_div(square_size)
  lines = List.filled_by(squares + 1, k => min(k * square_size, @side - 1))
  owners = parallel.map(lines, row => {
    var owner = @any_cell(), found = List<Int>()
    for column in lines {
      owner = @locate(@place(column, row), owner).owner
      found.push(owner)
    }

    found
  })

  var least = F64.infinity(), most = -F64.infinity()
  for down, row in lines {
    for across, column in lines {
      power = @sites.power(owners[down][across], @place(column, row))
      (least, most) = (min(least, power), max(most, power))
    }
  }

  // The least power minus |x|² is concave, so it can only sag so far between the corners.
  sag = 0.5 * (F64(square_size) / F64(@side - 1)).powi(2)
  found = parallel.filled_by(squares * squares, square => {
    (down, across) = (square / squares, square % squares)
    var low = F64.infinity(), high = -F64.infinity()
    for (i, j) in [(down, across), (down, across + 1), (down + 1, across), (down + 1, across + 1)] {
      low = min(low, @sites.power(owners[i][j], @place(lines[j], lines[i])))

      // One site's power is never below the least, and is highest at a corner.
      high = max(high, @sites.power(owners[down][across], @place(lines[j], lines[i])))
    }

    if low - sag >= least and high <= most { return (least, most) }
    @extremes_within(
      lines[across],
      lines[across + 1],
      lines[down],
      lines[down + 1],
      owners[down][across],
    )
  })

  for (low, high) in found { (least, most) = (min(least, low), max(most, high)) }
  (least, most)
}

fn Survey.extremes_within(
  self,
  left: Int,
  right: Int,
  top: Int,
  bottom: Int,
  from: Int,
) -> (F64, F64) {
  var descent = @descend(left, right - left + 1, top, from)
  var least = F64.infinity()
  var most = -F64.infinity()
  for row in top..=bottom {
    descent.move_to(self, row)
    for power in descent.powers { (least, most) = (min(least, power), max(most, power)) }
  }

  (least, most)
}
