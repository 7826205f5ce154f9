// A sparse matrix that's the Laplacian of a weighted graph. Row i of its product with x is the sum
// of strength * (x[i] - x[to]) over node i's links.

// The matrix only steers a search whose result is measured afresh, so an F32 is exact enough, and
// it halves the memory that each product reads.
pub data Link { to: u32, strength: F32 }

// Each link is listed at both of its ends.
pub type Laplacian { starts: List<Int> = [0], links: List<Link> = [] }

pub fn Laplacian.new() -> Laplacian { Laplacian {} }

pub inline fn Laplacian.size(self) -> Int { @starts.size - 1 }

pub inline fn Laplacian.row(self, node: Int) -> [Link] { @links[@starts[node]..@starts[node + 1]] }

// Adds a link to the row that's being built.
pub inline fn Laplacian.add_link(edit self, link: Link) { @links.push(link) }

pub inline fn Laplacian.end_row(edit self) { @starts.push(@links.size) }

pub fn Laplacian.append_rows(edit self, other: Laplacian) {
  for start in other.starts[1..] { @starts.push(@links.size + start) }
  @links.extend(other.links)
}

// One row of the product with x.
pub inline fn Laplacian.outflow(self, node: Int, x: [F64]) -> F64 {
  var total = 0.0
  for link in @row(node) { total += F64(link.strength) * (x[node] - x[link.to]) }
  total
}

// The matrix's diagonal.
pub fn Laplacian.degree(self, node: Int) -> F64 {
  var total = 0.0
  for link in @row(node) { total += F64(link.strength) }
  total
}
