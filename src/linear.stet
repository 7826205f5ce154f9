// Solves a Laplacian system by flexible conjugate gradients, with a multigrid preconditioner of the
// kind that Notay calls a K-cycle. The number of iterations hardly grows with the system's size.
import math
import parallel
import ./grouping { Grouping }
import ./laplacian { Laplacian }

// Work is split into blocks of a fixed size, and never by the number of threads, since a sum of
// floats depends on how it's grouped.
const block_size = 4096

const max_iterations = 200

// A matrix this small isn't shrunk any further.
const smallest_size = 64

// A full Jacobi step would overshoot an error that alternates from node to node.
const jacobi_damping = 0.7

fn dot(a: [F64], b: [F64]) -> F64 {
  math.sum(parallel.filled_by(a.size.ceil_div(block_size), block => {
    (start, end) = (block * block_size, min((block + 1) * block_size, a.size))
    math.dot(a[start..end], b[start..end])
  }))
}

// Sets each item from its position and its old value.
inline fn update(edit xs: [F64], f: pure fn(Int, F64) -> F64) {
  xs.parallel_chunks(block_size, (start, edit block) => {
    for i, edit x in block { x = f(start + i, x) }
  })
}

inline fn filled(size: Int, f: pure fn(Int) -> F64) -> List<F64> {
  var xs = List.filled(size, 0.0)
  update(edit xs, (i, _) => f(i))
  xs
}

// A smaller version of the matrix above it, and how that one's nodes were merged.
type Layer { grouping: Grouping, matrix: Laplacian, gains: List<F64> }

// How far a Jacobi step moves each node, for each unit of its residual.
fn gains_of(matrix: Laplacian) -> List<F64> {
  parallel.filled_by(matrix.size(), node => {
    degree = matrix.degree(node)
    if degree > 0.0 { jacobi_damping / degree } else { 0.0 }
  })
}

fn layer_below(matrix: Laplacian) -> Layer? {
  if matrix.size() <= smallest_size { return none }
  (groups, merged) = grouping.shrink(matrix)

  // Only nodes with no links can keep it from shrinking.
  if merged.size() > matrix.size() / 2 { return none }
  Layer { grouping: groups, gains: gains_of(merged), matrix: merged }
}

// Looks for an x whose product with the matrix is `wanted`, to within `accuracy` times the length
// of `wanted`. A product always adds up to zero, so the mean of `wanted` is left out.
//
// If the iterations run out, or the graph isn't connected, this returns as far as it got. So the
// caller has to judge the answer by its effect.
pub fn solve(matrix: Laplacian, wanted: [F64], accuracy: F64) -> List<F64> {
  require wanted.size == matrix.size()

  var layers = List<Layer>(), next = layer_below(matrix)
  while next.take() is some(layer) {
    next = layer_below(layer.matrix)
    layers.push(layer)
  }

  iterate(matrix, gains_of(matrix), layers, wanted, accuracy, max_iterations)
}

fn iterate(
  matrix: Laplacian,
  gains: [F64],
  below: [Layer],
  take residual: List<F64>,
  accuracy: F64,
  iterations: Int,
) -> List<F64> {
  size = matrix.size()
  mean = math.sum(residual) / F64(size)
  update(edit residual, (_, value) => value - mean)

  var x = List.filled(size, 0.0), direction = List.filled(size, 0.0)
  var product = List.filled(size, 0.0), curvature = 1.0
  goal = accuracy * accuracy * dot(residual, residual)
  for _ in 0..iterations {
    if dot(residual, residual) <= goal { break }
    guess = estimate(matrix, gains, below, residual)

    overlap = dot(guess, product) / curvature
    update(edit direction, (i, last) => guess[i] - overlap * last)
    update(edit product, (i, _) => matrix.outflow(i, direction))
    curvature = dot(direction, product)
    if not (curvature > 0.0) { break }

    length = dot(direction, residual) / curvature
    update(edit x, (i, value) => value + length * direction[i])
    update(edit residual, (i, value) => value - length * product[i])
  }

  x
}

// Returns a rough solution. Jacobi steps deal with the error that varies from node to node, and the
// next layer deals with the smooth rest.
fn estimate(matrix: Laplacian, gains: [F64], below: [Layer], wanted: [F64]) -> List<F64> {
  var x = filled(wanted.size, i => gains[i] * wanted[i])
  layer = below.first() else return x
  left_over = filled(layer.matrix.size(), group => {
    layer.grouping.nodes(group).sum(node => wanted[node] - matrix.outflow(node, x))
  })

  iterations = if below.size == 1 { smallest_size } else { 2 }
  correction = iterate(layer.matrix, layer.gains, below[1..], left_over, 0.1, iterations)
  update(edit x, (i, value) => value + correction[layer.grouping.group_of[i]])
  filled(x.size, i => x[i] + gains[i] * (wanted[i] - matrix.outflow(i, x)))
}
