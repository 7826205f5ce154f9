// A sparse matrix that's the Laplacian of a weighted graph. Row i of its product with x is the sum
// of strength * (x[i] - x[to]) over node i's links.
//
// The nodes are in blocks of one size, which threads work on separately. A block fits in a core's
// cache, and its nodes are numbered from 0. Any spare nodes have no links.
//
// The matrix only steers a search whose result is measured afresh, so an F32 is exact enough, and
// it halves the memory that each product reads.

pub const max_block_size = 65536

// Joins two nodes of a block, where low < high.
pub data Link { low: u16, high: u16, strength: F32 }

// Joins a node to one in another block, which lists it too.
pub data Bridge { own: u16, node: u16, block: u32, strength: F32 }

// The links are sorted by `low`. Each one's `strength` is kept as a fraction of that node's degree,
// which is the total strength of its links and bridges.
pub type Block {
  pub readonly links: List<Link>,
  pub readonly bridges: List<Bridge>,
  pub readonly degrees: List<F32>,
}

pub data Laplacian { blocks: List<Block>, block_size: Int }

pub inline fn Laplacian.size(self) -> Int { @blocks.size * @block_size }

pub fn Block.new(size: Int, take links: List<Link>, take bridges: List<Bridge>) -> Block {
  var degrees = List.filled(size, F32(0))
  for link in links {
    degrees[link.low] += link.strength
    degrees[link.high] += link.strength
  }

  for bridge in bridges { degrees[bridge.own] += bridge.strength }
  for edit link in links { link.strength /= degrees[link.low] }
  Block { links, bridges, degrees }
}

// The block's links, with their whole strengths.
pub fn Block.whole_links(self) -> List<Link> {
  @links.map(link => Link { ..link, strength: link.strength * @degrees[link.low] })
}

// Divides each node's value by its degree. A node with no links gets 0.
inline fn Block.divide(self, edit values: [F32]) {
  require values.size == @degrees.size

  for i, degree in @degrees {
    values[i] = if degree > 0.0 { values[i] / degree } else { 0.0 }
  }
}

// Sets x by one Gauss-Seidel sweep from the first node to the last, as if it began as 0 everywhere.
// `left_over` gains what each node then still wants, over its degree, leaving out the bridges.
pub simd fn Block.sweep_forward(self, wanted: [F32], edit x: [F32], edit left_over: [F32]) {
  require x.size == @degrees.size, wanted.size == x.size, left_over.size == x.size

  x.copy_from(wanted)
  for link in @links {
    x[link.high] = x[link.low].mul_add(link.strength, x[link.high])
  }

  @divide(edit x)
  for link in @links {
    left_over[link.low] = x[link.high].mul_add(link.strength, left_over[link.low])
  }
}

// Improves x by one sweep from the last node to the first. `flows` begins as what each node wants,
// plus strength * x at the far end of its bridges. It ends as the matrix's product with x, leaving
// out the bridges.
pub simd fn Block.sweep_backward(self, edit x: [F32], edit flows: [F32]) {
  require x.size == @degrees.size, flows.size == x.size

  for i, degree in @degrees { x[i] *= degree }
  for link in @links {
    flows[link.high] = x[link.low].mul_add(link.strength, flows[link.high])
  }

  x.copy_from(flows)
  @divide(edit x)
  for link in reverse @links {
    x[link.low] = x[link.high].mul_add(link.strength, x[link.low])
  }

  // The sweep has the product nearly to hand, but only as a small difference of large numbers. On a
  // long, thin graph that rounding would swamp it, so this works from the differences in x.
  flows.fill(0.0)
  for link in @links {
    flow = link.strength * @degrees[link.low] * (x[link.low] - x[link.high])
    flows[link.low] += flow
    flows[link.high] -= flow
  }
}
