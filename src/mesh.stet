// How the solid's triangles join, whatever its heights are. The tile has `patches` squares each way
// between its pixels. Seen from above, x counts pixels to the right, and y counts them upward.

pub type Patches = Int where 1 <= it <= 4095

// A pixel on the shaped face, the place under one on the flat face, or the flat face's middle.
pub type Corner = shaped(x: Int, y: Int) | flat(x: Int, y: Int) | middle

// Each patch has two triangles. Each step along the rim has two on the side, and one that joins it
// to the flat face's middle. Larger ones would have other triangles' corners along their edges.
pub type Triangle =
  | lower_right(x: Int, y: Int)
  | upper_left(x: Int, y: Int)
  | side_top(step: Int)
  | side_bottom(step: Int)
  | wedge(step: Int)

pub fn triangle_count(patches: Patches) -> Int { 2 * patches * patches + 12 * patches }

pub spec fn Triangle.is_in(self, patches: Int) -> Bool {
  match self {
    :lower_right(x, y) | :upper_left(x, y) => 0 <= x < patches and 0 <= y < patches
    :side_top(step) | :side_bottom(step) | :wedge(step) => 0 <= step < 4 * patches
  }
}

// The shaped face comes first, a row at a time.
pub spec fn Triangle.number(self, patches: Int) -> Int {
  match self {
    :lower_right(x, y) => 2 * (y * patches + x)
    :upper_left(x, y) => 2 * (y * patches + x) + 1
    :side_top(step) => 2 * patches * patches + 3 * step
    :side_bottom(step) => 2 * patches * patches + 3 * step + 1
    :wedge(step) => 2 * patches * patches + 3 * step + 2
  }
}

pub fn Triangle.numbered(number: Int, patches: Patches) -> Triangle {
  require 0 <= number < triangle_count(patches)

  claim result.is_in(patches) and result.number(patches) == number

  if number < 2 * patches * patches {
    (x, y) = (number / 2 % patches, number / 2 / patches)
    return if number % 2 == 0 { :lower_right(x, y) } else { :upper_left(x, y) }
  }

  rest = number - 2 * patches * patches
  match rest % 3 {
    0 => :side_top(rest / 3)
    1 => :side_bottom(rest / 3)
    else => :wedge(rest / 3)
  }
}

// The pixel that's some steps counterclockwise along the rim from the bottom left.
fn rim_pixel(steps: Int, patches: Patches) -> (Int, Int) {
  if steps <= patches { return (steps, 0) }
  if steps <= 2 * patches { return (patches, steps - patches) }
  if steps <= 3 * patches { return (3 * patches - steps, patches) }
  (0, 4 * patches - steps)
}

fn top(steps: Int, patches: Patches) -> Corner {
  (x, y) = rim_pixel(steps, patches)
  :shaped(x, y)
}

fn bottom(steps: Int, patches: Patches) -> Corner {
  (x, y) = rim_pixel(steps, patches)
  :flat(x, y)
}

// The corners run counterclockwise, seen from outside.
pub fn Triangle.corners(self, patches: Patches) -> [Corner; 3] {
  match self {
    :lower_right(x, y) => [:shaped(x, y), :shaped(x + 1, y), :shaped(x + 1, y + 1)]
    :upper_left(x, y) => [:shaped(x, y), :shaped(x + 1, y + 1), :shaped(x, y + 1)]
    :side_top(step) => [bottom(step, patches), top(step + 1, patches), top(step, patches)]
    :side_bottom(step) => [bottom(step, patches), bottom(step + 1, patches), top(step + 1, patches)]
    :wedge(step) => [:middle, bottom(step + 1, patches), bottom(step, patches)]
  }
}

pub proof fn every_triangle_has_a_number(triangle: Triangle, patches: Patches) {
  require triangle.is_in(patches)

  claim 0 <= triangle.number(patches) < triangle_count(patches)
  claim Triangle.numbered(triangle.number(patches), patches) == triangle
}

spec fn has_edge(corners: [Corner; 3], from: Corner, to: Corner) -> Bool {
  (corners[0] == from and corners[1] == to)
    or (corners[1] == from and corners[2] == to)
    or (corners[2] == from and corners[0] == to)
}

// With the next lemma, this says that every edge joins exactly two triangles.
pub proof fn no_edge_runs_the_same_way_twice(
  one: Triangle,
  other: Triangle,
  from: Corner,
  to: Corner,
  patches: Patches,
) {
  require one.is_in(patches), has_edge(one.corners(patches), from, to)
  require other.is_in(patches), has_edge(other.corners(patches), from, to)

  claim one == other
}

pub proof fn every_edge_runs_back(one: Triangle, from: Corner, to: Corner, patches: Patches) {
  require one.is_in(patches), has_edge(one.corners(patches), from, to)

  claim any other in one.neighbors(patches) {
    other != one and other.is_in(patches) and has_edge(other.corners(patches), to, from)
  }
}

// The triangle across each edge.
spec fn Triangle.neighbors(self, patches: Patches) -> [Triangle; 3] {
  require @is_in(patches)

  (last, steps) = (patches - 1, 4 * patches)
  match self {
    :lower_right(x, y) => [
      if y > 0 { :upper_left(x, y - 1) } else { :side_top(x) },
      if x < last { :upper_left(x + 1, y) } else { :side_top(patches + y) },
      :upper_left(x, y),
    ]
    :upper_left(x, y) => [
      :lower_right(x, y),
      if y < last { :lower_right(x, y + 1) } else { :side_top(3 * patches - 1 - x) },
      if x > 0 { :lower_right(x - 1, y) } else { :side_top(steps - 1 - y) },
    ]
    :side_top(step) => [
      :side_bottom(step),
      above_side(step, patches),
      :side_bottom(step_before(step, steps)),
    ]
    :side_bottom(step) => [:wedge(step), :side_top(step_after(step, steps)), :side_top(step)]
    :wedge(step) => [
      :wedge(step_after(step, steps)),
      :side_bottom(step),
      :wedge(step_before(step, steps)),
    ]
  }
}

spec fn step_before(step: Int, steps: Int) -> Int {
  if step == 0 { steps - 1 } else { step - 1 }
}

spec fn step_after(step: Int, steps: Int) -> Int {
  if step == steps - 1 { 0 } else { step + 1 }
}

spec fn above_side(step: Int, patches: Patches) -> Triangle {
  require 0 <= step < 4 * patches

  if step < patches { return :lower_right(step, 0) }
  if step < 2 * patches { return :lower_right(patches - 1, step - patches) }
  if step < 3 * patches { return :upper_left(3 * patches - 1 - step, patches - 1) }
  :upper_left(0, 4 * patches - 1 - step)
}
