import random
import ./laplacian { Link }

type Side = Int where 1 <= it <= 24

// A grid whose links are `across` along the rows, and 1 along the columns.
fn grid(width: Int, height: Int, across: F32) -> Laplacian {
  var matrix = Laplacian()
  for node in 0..width * height {
    (x, y) = (node % width, node / width)
    if x > 0 {
      matrix.add_link(Link { to: u32(node - 1), strength: across })
    }

    if x < width - 1 {
      matrix.add_link(Link { to: u32(node + 1), strength: across })
    }

    if y > 0 {
      matrix.add_link(Link { to: u32(node - width), strength: 1.0 })
    }

    if y < height - 1 {
      matrix.add_link(Link { to: u32(node + width), strength: 1.0 })
    }

    matrix.end_row()
  }

  matrix
}

fn expect_solves(matrix: Laplacian, seed: Int) {
  var rng = random.new(seed)
  answer = List.filled_by(matrix.size(), _ => rng.float())
  x = solve(matrix, List.filled_by(matrix.size(), node => matrix.outflow(node, answer)), 1e-10)

  // Adding a constant to an answer gives another.
  for node in 0..matrix.size() {
    expect (x[node] - x[0]).is_near(answer[node] - answer[0], 1e-5)
  }
}

test "it finds the x that made a product" (width: Side, height: Side, across: u8, seed: u16) {
  expect_solves(grid(width, height, (F32(across) + 1.0) / 16.0), seed)
}

test "it solves a system of several blocks" { expect_solves(grid(100, 90, 1.0), 1) }

test "it leaves out the mean of what's wanted" {
  x = solve(grid(2, 1, 2.0), [11.0, 9.0], 1e-10)
  expect (x[0] - x[1]).is_near(0.5, 1e-9)
}

test "a long, stretched grid is solved well within the iterations allowed" {
  // Without the layers, a change would need 3,000 iterations just to cross it.
  expect_solves(grid(3, 3000, 100.0), 1)
}
