// Solves a Laplacian system by flexible conjugate gradients, with a multigrid preconditioner of the
// kind that Notay calls a K-cycle. The number of iterations hardly grows with the system's size.
//
// Sums are taken block by block, and never by thread, since a sum of floats depends on how it's
// grouped.
import math
import parallel
import ./grouping { Grouping }
import ./laplacian { Block, Laplacian }

const max_iterations = 200

// A matrix this small isn't shrunk any further.
const smallest_size = 24

// A smaller layer only has to correct a guess, so it stops once its residual is down to this
// fraction, or after one of these numbers of iterations.
const correction_accuracy = 0.25

// Two make this a K-cycle. Each layer has about a quarter of the nodes of the one above, so two
// iterations there are about half the work of one above, and the total stays in proportion.
const usual_iterations = 2

// The visits would double with each layer, and a small one's cost is mostly that of the visit. So a
// layer with fewer nodes than this gets one iteration.
const small_layer_size = 1000

// The last layer has no other to deal with its smooth error, so its own iterations have to.
const last_layer_iterations = 8

// A matrix, and the vectors of a search for an x whose product with it is `residual`. `inflows` has
// strength * guess at the far end of each bridge.
type Layer {
  matrix: Laplacian,
  residual: List<F32>,
  x: List<F32>,
  guess: List<F32>,
  guess_product: List<F32>,
  direction: List<F32>,
  product: List<F32>,
  inflows: List<List<F32>>,
}

fn Layer.new(take matrix: Laplacian) -> Layer {
  size = matrix.size()
  Layer {
    residual: List.filled(size, F32(0)),
    x: List.filled(size, F32(0)),
    guess: List.filled(size, F32(0)),
    guess_product: List.filled(size, F32(0)),
    direction: List.filled(size, F32(0)),
    product: List.filled(size, F32(0)),
    inflows: List.filled(matrix.blocks.size, List<F32>()),
    matrix,
  }
}

// Each layer after the first is a smaller version of the one before, by one of the groupings.
pub type Solver { layers: List<Layer>, groupings: List<Grouping> }

pub fn Solver.new(take matrix: Laplacian) -> Solver {
  var layers: List<Layer> = [Layer(matrix)], groupings = List<Grouping>()
  while layers[layers.size - 1].matrix.size() > smallest_size {
    (groups, merged) = grouping.shrink(layers[layers.size - 1].matrix) else break
    groupings.push(groups)
    layers.push(Layer(merged))
  }

  Solver { layers, groupings }
}

// Changes the matrix a block at a time. The smaller layers stay as they were, which slows the
// search only a little if the new matrix is like the old.
pub inline fn Solver.update(edit self, new_block: pure fn(Int) -> Block) {
  @layers[0].matrix.blocks.parallel_each((k, edit block) => { block = new_block(k) })
}

// The last solution, with a 0 for each of the matrix's spare nodes.
pub fn Solver.answer(self) -> [F32] { @layers[0].x }

// Looks for an x whose product with the matrix is `wanted`, to within `accuracy` times the length
// of `wanted`, for the first `count` nodes. The rest have to be spare. A product always adds up to
// zero, so the mean of `wanted` is left out.
//
// If the iterations run out, or the graph isn't connected, this stops as far as it got. So the
// caller has to judge the answer by its effect.
pub inline fn Solver.solve(
  edit self,
  count: Int,
  wanted: pure fn(Int) -> F64,
  accuracy: F64,
) -> ignorable Int {
  @layers[0].residual[..count].parallel_chunks(4096, (start, edit values) => {
    for i, edit value in values { value = F32(wanted(start + i)) }
  })

  @layers[0].center()
  iterate(edit @layers[0], edit @layers[1..], @groupings, accuracy, max_iterations)
}

// Takes the mean out of the residual, over the nodes that have links.
fn Layer.center(edit self) {
  (blocks, size) = (@matrix.blocks[..], @matrix.block_size)
  sums = parallel.filled_by(blocks.size, k => {
    (F64(math.sum(@residual.chunk(k, size))), blocks[k].degrees.count(degree => degree > 0.0))
  })

  mean = F32(sums.sum(sum => sum.0) / F64(max(sums.sum(sum => sum.1), 1)))
  @residual.parallel_chunks(size, (start, edit values) => {
    for i, degree in blocks[start / size].degrees {
      values[i] = if degree > 0.0 { values[i] - mean } else { 0.0 }
    }
  })
}

// The guess's products with the residual, with its own product and with the last direction's, and
// the residual's with itself.
data Dots { progress: F64 = 0.0, curvature: F64 = 0.0, overlap: F64 = 0.0, squares: F64 = 0.0 }

// Sets a layer's x, and uses up its residual. Returns the number of iterations.
fn iterate(
  edit layer: Layer,
  edit below: [Layer],
  groupings: [Grouping],
  accuracy: F64,
  iterations: Int,
) -> Int {
  var last_curvature = 1.0, goal = 0.0
  for done in 0..iterations {
    estimate(edit layer, edit below, groupings)
    dots = layer.finish_product()
    if done == 0 { goal = accuracy * accuracy * dots.squares }
    overlap = if done == 0 { 0.0 } else { dots.overlap / last_curvature }
    last_curvature = dots.curvature - overlap * overlap * last_curvature
    if not (last_curvature > 0.0) {
      if done == 0 { layer.x.fill(0.0) }
      return done
    }

    if layer.step(done == 0, F32(overlap), F32(dots.progress / last_curvature)) <= goal {
      return done + 1
    }
  }

  iterations
}

// Turns the guess into a new direction and moves along it. Returns the new residual's square.
fn Layer.step(edit self, is_first: Bool, overlap: F32, length: F32) -> F64 {
  if is_first {
    swap(edit @guess, edit @direction)
    swap(edit @guess_product, edit @product)
  }

  (guess, guess_product, size) = (@guess[..], @guess_product[..], @matrix.block_size)
  edit direction = @direction[..]
  edit product = @product[..]
  edit x = @x[..]
  edit residual = @residual[..]
  var squares = List.filled(x.size / size, 0.0)
  parallel.each_index(squares.size, k => {
    edit own_direction = direction.chunk(k, size)
    edit own_product = product.chunk(k, size)
    edit own_x = x.chunk(k, size)
    edit own_residual = residual.chunk(k, size)
    if is_first {
      own_x.fill(0.0)
    } else {
      turn(edit own_direction, guess.chunk(k, size), overlap)
      turn(edit own_product, guess_product.chunk(k, size), overlap)
    }

    add_multiple(edit own_x, own_direction, length)
    add_multiple(edit own_residual, own_product, -length)
    squares[k] = F64(math.dot(own_residual, own_residual))
  })

  squares.sum()
}

simd fn turn(edit last: [F32], next: [F32], overlap: F32) {
  require last.size == next.size

  for i, value in next { last[i] = last[i].mul_add(-overlap, value) }
}

simd fn add_multiple(edit total: [F32], values: [F32], times: F32) {
  require total.size == values.size

  for i, value in values { total[i] = value.mul_add(times, total[i]) }
}

// Sets the layer's guess to a rough solution. The sweeps deal with the error that varies from node
// to node, and the next layer deals with the smooth rest.
fn estimate(edit layer: Layer, edit below: [Layer], groupings: [Grouping]) {
  if below.is_empty() {
    layer.sweep_alone()
    return
  }

  layer.go_down(groupings[0], edit below[0].residual)

  // Rounding leaves a mean that no x can meet, and the last layer's many iterations would chase it.
  if below.size == 1 { below[0].center() }
  iterations = iterations_for(below)
  _ = iterate(edit below[0], edit below[1..], groupings[1..], correction_accuracy, iterations)
  layer.come_up(groupings[0], below[0].x)
}

// The most iterations for the first of these layers.
fn iterations_for(layers: [Layer]) -> Int {
  if layers.size == 1 { return last_layer_iterations }
  if layers[0].matrix.size() < small_layer_size { 1 } else { usual_iterations }
}

// Makes both sweeps, with no correction between them. Each sweep deals with the groups in the same
// loop, while a block is in the cache. So in place of a second copy of the sweeps, this gives them
// one group for each block, drops what those want, and corrects them by nothing.
fn Layer.sweep_alone(edit self) {
  (blocks, size) = (@matrix.blocks.size, @matrix.block_size)
  whole_blocks = Grouping { groups: List.filled(blocks, List.filled(size, u16(0))), stride: 1 }
  var for_groups = List.filled(blocks, F32(0))
  @go_down(whole_blocks, edit for_groups)
  for_groups.fill(0.0)
  @come_up(whole_blocks, for_groups)
}

// Sweeps forward, and sets `left_over` to what each group then still wants.
fn Layer.go_down(edit self, grouping: Grouping, edit left_over: [F32]) {
  (blocks, size, residual) = (@matrix.blocks[..], @matrix.block_size, @residual[..])
  edit guess = @guess[..]
  parallel.each_index(blocks.size, k => {
    var wanted = List.filled(size, F32(0))
    blocks[k].sweep_forward(residual.chunk(k, size), edit guess.chunk(k, size), edit wanted)
    edit totals = left_over.chunk(k, grouping.stride)
    totals.fill(0.0)
    for i, group in grouping.groups[k] { totals[group] += wanted[i] * blocks[k].degrees[i] }
  })

  edit inflows = @inflows[..]
  parallel.each_index(blocks.size, k => {
    edit totals = left_over.chunk(k, grouping.stride)
    edit own_inflows = inflows[k]
    own_inflows.clear()
    for bridge in blocks[k].bridges {
      inflow = bridge.strength * guess[Int(bridge.block) * size + bridge.node]
      own_inflows.push(inflow)
      totals[grouping.groups[k][bridge.own]] += inflow
    }
  })
}

// Adds each group's correction to the guess, and sweeps backward.
fn Layer.come_up(edit self, grouping: Grouping, corrections: [F32]) {
  (blocks, size, residual, inflows) =
    (@matrix.blocks[..], @matrix.block_size, @residual[..], @inflows[..])
  edit guess = @guess[..]
  edit guess_product = @guess_product[..]
  parallel.each_index(blocks.size, k => {
    edit x = guess.chunk(k, size)
    edit flows = guess_product.chunk(k, size)
    own_corrections = corrections.chunk(k, grouping.stride)
    for i, group in grouping.groups[k] { x[i] += own_corrections[group] }
    flows.copy_from(residual.chunk(k, size))
    for i, bridge in blocks[k].bridges {
      flows[bridge.own] += inflows[k][i] + bridge.strength * corrections[grouping.across(bridge)]
    }

    blocks[k].sweep_backward(edit x, edit flows)
  })
}

// Finishes the guess's product, now that it's known at both ends of each bridge.
fn Layer.finish_product(edit self) -> Dots {
  (blocks, size) = (@matrix.blocks[..], @matrix.block_size)
  (guess, residual, product) = (@guess[..], @residual[..], @product[..])
  edit guess_product = @guess_product[..]
  var parts = List.filled(blocks.size, Dots {})
  parallel.each_index(blocks.size, k => {
    edit flows = guess_product.chunk(k, size)
    for bridge in blocks[k].bridges {
      far = guess[Int(bridge.block) * size + bridge.node]
      flows[bridge.own] += bridge.strength * (guess[k * size + bridge.own] - far)
    }

    (x, wanted) = (guess.chunk(k, size), residual.chunk(k, size))
    parts[k] = Dots {
      progress: F64(math.dot(x, wanted)),
      curvature: F64(math.dot(x, flows)),
      overlap: F64(math.dot(x, product.chunk(k, size))),
      squares: F64(math.dot(wanted, wanted)),
    }
  })

  Dots {
    progress: parts.sum(part => part.progress),
    curvature: parts.sum(part => part.curvature),
    overlap: parts.sum(part => part.overlap),
    squares: parts.sum(part => part.squares),
  }
}
