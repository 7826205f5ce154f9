// How the solid's triangles join, whatever its heights are. The tile has `patches` squares each way
// between its pixels. Seen from above, x counts pixels to the right, and y counts them upward.

pub type Patches = Int where 1 <= it <= 4095

// A pixel on the shaped face, the place under one on the flat face, or the flat face's middle.
pub type Corner = shaped(x: Int, y: Int) | flat(x: Int, y: Int) | middle

// Each patch has two triangles. Each step along the rim has two on the side, and one that joins it
// to the flat face's middle. Larger ones would have other triangles' corners along their edges.
pub type Triangle =
  | lower_right(x: Int, y: Int)
  | upper_left(x: Int, y: Int)
  | side_top(step: Int)
  | side_bottom(step: Int)
  | wedge(step: Int)

pub fn triangle_count(patches: Patches) -> Int { 2 * patches * patches + 12 * patches }

// The shaped face comes first, a row at a time.
pub fn Triangle.numbered(number: Int, patches: Patches) -> Triangle {
  require 0 <= number < triangle_count(patches)

  if number < 2 * patches * patches {
    (x, y) = (number / 2 % patches, number / 2 / patches)
    return if number % 2 == 0 { :lower_right(x, y) } else { :upper_left(x, y) }
  }

  rest = number - 2 * patches * patches
  match rest % 3 {
    0 => :side_top(rest / 3)
    1 => :side_bottom(rest / 3)
    else => :wedge(rest / 3)
  }
}

// The pixel that's some steps counterclockwise along the rim from the bottom left.
fn rim_pixel(steps: Int, patches: Patches) -> (Int, Int) {
  if steps <= patches { return (steps, 0) }
  if steps <= 2 * patches { return (patches, steps - patches) }
  if steps <= 3 * patches { return (3 * patches - steps, patches) }
  (0, 4 * patches - steps)
}

fn top(steps: Int, patches: Patches) -> Corner {
  (x, y) = rim_pixel(steps, patches)
  :shaped(x, y)
}

fn bottom(steps: Int, patches: Patches) -> Corner {
  (x, y) = rim_pixel(steps, patches)
  :flat(x, y)
}

// The corners run counterclockwise, seen from outside.
pub fn Triangle.corners(self, patches: Patches) -> [Corner; 3] {
  match self {
    :lower_right(x, y) => [:shaped(x, y), :shaped(x + 1, y), :shaped(x + 1, y + 1)]
    :upper_left(x, y) => [:shaped(x, y), :shaped(x + 1, y + 1), :shaped(x, y + 1)]
    :side_top(step) => [bottom(step, patches), top(step + 1, patches), top(step, patches)]
    :side_bottom(step) => [bottom(step, patches), bottom(step + 1, patches), top(step + 1, patches)]
    :wedge(step) => [:middle, bottom(step + 1, patches), bottom(step, patches)]
  }
}
