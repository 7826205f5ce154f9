import random
import ./samples

type Side = Int where 1 <= it <= 24

// A grid whose links are `across` along the rows, and 1 along the columns.
fn grid(width: Int, height: Int, across: F32, block_size: Int = 512) -> Laplacian {
  var joins = List<(Int, Int, F32)>()
  for node in 0..width * height {
    if node % width < width - 1 { joins.push((node, node + 1, across)) }
    if node / width < height - 1 { joins.push((node, node + width, 1.0)) }
  }

  samples.matrix_of(width * height, block_size, joins)
}

// One solve has only an F32's digits, so this solves again for what's left, as Newton's steps do.
fn expect_solves(edit solver: Solver, matrix: Laplacian, count: Int, seed: Int) {
  var rng = random.new(seed), x = List.filled(count, 0.0)
  answer = List.filled_by(count, _ => rng.float())
  wanted = samples.product(matrix, answer)
  for _ in 0..4 {
    found = samples.product(matrix, x)
    expect solver.solve(count, node => wanted[node] - found[node], 1e-3) < 40
    for node, edit value in x { value += F64(solver.answer()[node]) }
  }

  // Adding a constant to an answer gives another.
  for node in 0..count {
    expect (x[node] - x[0]).is_near(answer[node] - answer[0], 1e-5)
  }
}

fn expect_solves_grid(width: Int, height: Int, across: F32, seed: Int, block_size: Int = 512) {
  matrix = grid(width, height, across, block_size)
  var solver = Solver(matrix)
  expect_solves(edit solver, matrix, width * height, seed)
}

test "it finds the x that made a product" (width: Side, height: Side, across: u8, seed: u16) {
  expect_solves_grid(width, height, (F32(across) + 1.0) / 16.0, seed, each(50, 600))
}

test "it solves a system of several blocks" { expect_solves_grid(100, 90, 1.0, 1) }

test "it leaves out the mean of what's wanted" {
  var solver = Solver(grid(2, 1, 2.0))
  solver.solve(2, node => [11.0, 9.0][node], 1e-10)
  expect F64(solver.answer()[0] - solver.answer()[1]).is_near(0.5, 1e-9)
}

test "a long, stretched grid is solved well within the iterations allowed" {
  // Without the layers, a change would need 3,000 iterations just to cross it.
  expect_solves_grid(3, 3000, 100.0, 1)
}

test "after an update, it solves the new matrix with the old one's layers" {
  var solver = Solver(grid(40, 40, 1.0))
  matrix = grid(40, 40, 2.0)
  solver.update(block => matrix.blocks[block])
  expect_solves(edit solver, matrix, 1600, 1)
}
