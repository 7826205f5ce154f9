// How the solid's triangles join, whatever its heights are. A quad is the square between four
// pixels, and the tile has `quads` of them each way. Seen from above, x counts pixels to the right,
// and y counts them upward.
import ./relief { max_side }

pub type Quads = Int where 1 <= it <= max_side - 1

// A pixel on the shaped face, the place under one on the flat face, or the flat face's middle.
pub type Corner = shaped(x: Int, y: Int) | flat(x: Int, y: Int) | middle

// Each quad has two triangles. Each step along the rim has two on the side, and one that joins it
// to the flat face's middle. Larger ones would have other triangles' corners along their edges.
pub type Triangle =
  | lower_right(x: Int, y: Int)
  | upper_left(x: Int, y: Int)
  | side_top(step: Int)
  | side_bottom(step: Int)
  | wedge(step: Int)

pub fn triangle_count(quads: Quads) -> Int { 2 * quads * quads + 12 * quads }

pub spec fn Triangle.is_in(self, quads: Int) -> Bool {
  match self {
    :lower_right(x, y) | :upper_left(x, y) => 0 <= x < quads and 0 <= y < quads
    :side_top(step) | :side_bottom(step) | :wedge(step) => 0 <= step < 4 * quads
  }
}

// The shaped face comes first, a row at a time.
pub spec fn Triangle.number(self, quads: Int) -> Int {
  match self {
    :lower_right(x, y) => 2 * (y * quads + x)
    :upper_left(x, y) => 2 * (y * quads + x) + 1
    :side_top(step) => 2 * quads * quads + 3 * step
    :side_bottom(step) => 2 * quads * quads + 3 * step + 1
    :wedge(step) => 2 * quads * quads + 3 * step + 2
  }
}

pub fn Triangle.numbered(number: Int, quads: Quads) -> Triangle {
  require 0 <= number < triangle_count(quads)

  claim result.is_in(quads) and result.number(quads) == number

  if number < 2 * quads * quads {
    (x, y) = (number / 2 % quads, number / 2 / quads)
    return if number % 2 == 0 { :lower_right(x, y) } else { :upper_left(x, y) }
  }

  rest = number - 2 * quads * quads
  match rest % 3 {
    0 => :side_top(rest / 3)
    1 => :side_bottom(rest / 3)
    else => :wedge(rest / 3)
  }
}

// The pixel that's some steps counterclockwise along the rim from the bottom left.
fn rim_pixel(steps: Int, quads: Quads) -> (Int, Int) {
  if steps <= quads { return (steps, 0) }
  if steps <= 2 * quads { return (quads, steps - quads) }
  if steps <= 3 * quads { return (3 * quads - steps, quads) }
  (0, 4 * quads - steps)
}

fn top(steps: Int, quads: Quads) -> Corner {
  (x, y) = rim_pixel(steps, quads)
  :shaped(x, y)
}

fn bottom(steps: Int, quads: Quads) -> Corner {
  (x, y) = rim_pixel(steps, quads)
  :flat(x, y)
}

// The corners run counterclockwise, seen from outside.
pub fn Triangle.corners(self, quads: Quads) -> [Corner; 3] {
  match self {
    :lower_right(x, y) => [:shaped(x, y), :shaped(x + 1, y), :shaped(x + 1, y + 1)]
    :upper_left(x, y) => [:shaped(x, y), :shaped(x + 1, y + 1), :shaped(x, y + 1)]
    :side_top(step) => [bottom(step, quads), top(step + 1, quads), top(step, quads)]
    :side_bottom(step) => [bottom(step, quads), bottom(step + 1, quads), top(step + 1, quads)]
    :wedge(step) => [:middle, bottom(step + 1, quads), bottom(step, quads)]
  }
}

pub proof fn every_triangle_has_a_number(triangle: Triangle, quads: Quads) {
  require triangle.is_in(quads)

  claim 0 <= triangle.number(quads) < triangle_count(quads)
  claim Triangle.numbered(triangle.number(quads), quads) == triangle
}

spec fn has_edge(corners: [Corner; 3], from: Corner, to: Corner) -> Bool {
  (corners[0] == from and corners[1] == to)
    or (corners[1] == from and corners[2] == to)
    or (corners[2] == from and corners[0] == to)
}

// With the next lemma, this says that every edge joins exactly two triangles.
pub proof fn no_edge_runs_the_same_way_twice(
  one: Triangle,
  other: Triangle,
  from: Corner,
  to: Corner,
  quads: Quads,
) {
  require one.is_in(quads), has_edge(one.corners(quads), from, to)
  require other.is_in(quads), has_edge(other.corners(quads), from, to)

  claim one == other
}

pub proof fn every_edge_runs_back(one: Triangle, from: Corner, to: Corner, quads: Quads) {
  require one.is_in(quads), has_edge(one.corners(quads), from, to)

  claim any other in one.neighbors(quads) {
    other != one and other.is_in(quads) and has_edge(other.corners(quads), to, from)
  }
}

// The triangle across each edge.
spec fn Triangle.neighbors(self, quads: Quads) -> [Triangle; 3] {
  require @is_in(quads)

  (last, steps) = (quads - 1, 4 * quads)
  match self {
    :lower_right(x, y) => [
      if y > 0 { :upper_left(x, y - 1) } else { :side_top(x) },
      if x < last { :upper_left(x + 1, y) } else { :side_top(quads + y) },
      :upper_left(x, y),
    ]
    :upper_left(x, y) => [
      :lower_right(x, y),
      if y < last { :lower_right(x, y + 1) } else { :side_top(3 * quads - 1 - x) },
      if x > 0 { :lower_right(x - 1, y) } else { :side_top(steps - 1 - y) },
    ]
    :side_top(step) => [
      :side_bottom(step),
      above_side(step, quads),
      :side_bottom(step_before(step, steps)),
    ]
    :side_bottom(step) => [:wedge(step), :side_top(step_after(step, steps)), :side_top(step)]
    :wedge(step) => [
      :wedge(step_after(step, steps)),
      :side_bottom(step),
      :wedge(step_before(step, steps)),
    ]
  }
}

spec fn step_before(step: Int, steps: Int) -> Int {
  if step == 0 { steps - 1 } else { step - 1 }
}

spec fn step_after(step: Int, steps: Int) -> Int {
  if step == steps - 1 { 0 } else { step + 1 }
}

spec fn above_side(step: Int, quads: Quads) -> Triangle {
  require 0 <= step < 4 * quads

  if step < quads { return :lower_right(step, 0) }
  if step < 2 * quads { return :lower_right(quads - 1, step - quads) }
  if step < 3 * quads { return :upper_left(3 * quads - 1 - step, quads - 1) }
  :upper_left(0, 4 * quads - 1 - step)
}
