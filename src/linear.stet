// Solves a Laplacian system by conjugate gradients.
import math
import parallel
import ./laplacian { Laplacian }

// Work is split into blocks of a fixed size, and never by the number of threads, since a sum of
// floats depends on how it's grouped.
const block_size = 4096

const max_iterations = 5000

fn dot(a: [F64], b: [F64]) -> F64 {
  math.sum(parallel.filled_by(a.size.ceil_div(block_size), block => {
    (start, end) = (block * block_size, min((block + 1) * block_size, a.size))
    math.dot(a[start..end], b[start..end])
  }))
}

// Sets each item from its position and its old value.
inline fn update(edit xs: [F64], f: pure fn(Int, F64) -> F64) {
  xs.parallel_chunks(block_size, (start, edit block) => {
    for i, edit x in block { x = f(start + i, x) }
  })
}

// Looks for an x whose product with the matrix is `wanted`, to within `accuracy` times the length
// of `wanted`. A product always adds up to zero, so the mean of `wanted` is left out.
//
// If the iterations run out, or the graph isn't connected, this returns as far as it got. So the
// caller has to judge the answer by its effect.
pub fn solve(matrix: Laplacian, wanted: [F64], accuracy: F64) -> List<F64> {
  require wanted.size == matrix.size()

  size = matrix.size()
  mean = math.sum(wanted) / F64(size)
  degrees = parallel.filled_by(size, node => matrix.degree(node))
  var x = List.filled(size, 0.0), residual = wanted.map(value => value - mean)
  var direction = List.filled(size, 0.0), product = List.filled(size, 0.0), curvature = 1.0
  var guess = List.filled(size, 0.0)
  goal = accuracy * accuracy * dot(residual, residual)
  for _ in 0..max_iterations {
    if dot(residual, residual) <= goal { break }
    update(edit guess, (i, _) => residual[i] / degrees[i])

    overlap = dot(guess, product) / curvature
    update(edit direction, (i, last) => guess[i] - overlap * last)
    update(edit product, (i, _) => matrix.outflow(i, direction))
    curvature = dot(direction, product)
    if not (curvature > 0.0) { break }

    length = dot(direction, residual) / curvature
    update(edit x, (i, value) => value + length * direction[i])
    update(edit residual, (i, value) => value - length * product[i])
  }

  x
}
