// Searches the k-d tree of `index.arrange` from the side. The cells of a coarse level are nodes of
// that tree, each over up to four points of the next level, and their rings link each node to those
// around it. So a search starts at a point's own node and spreads, and needn't climb the tree.
import ./diagram { Diagram }
import ./geometry { first_side }

// A family is the points below this many nodes in a row. They're searched for together, with one
// in each lane of a vector.
const nodes_in_family = 4
pub const lanes = 4 * nodes_in_family

// `found` lists the nodes that a search has reached, and `is_found` has a bit for each node.
pub type Search {
  coarse: read Diagram,
  point_count: Int,
  node_bits: Int,
  pub readonly found: List<u32>,
  is_found: List<u64>,
}

// The coarse level has to be from `levels.coarsen`, for this many points.
pub fn Search.new(coarse: read Diagram, point_count: Int) -> Search {
  require coarse.areas.size.is_power_of_two()
  require coarse.areas.size <= point_count <= 4 * coarse.areas.size

  nodes = coarse.areas.size
  is_found = List.filled(nodes.ceil_div(64), u64(0))
  Search { coarse, point_count, node_bits: nodes.trailing_zeros(), found: [], is_found }
}

// This is `index.run_start`, without the division.
pub inline fn Search.first_point(self, node: Int) -> Int { (node * @point_count) >> @node_bits }

// Begins a search at the nodes of a point's family, and returns where that family ends.
pub fn Search.begin(edit self, point: Int) -> Int {
  for node in @found { @is_found[node >> 6] = 0 }
  @found.clear()
  first = (((point + 1) << @node_bits) - 1) / @point_count / nodes_in_family * nodes_in_family
  end = min(first + nodes_in_family, 1 << @node_bits)
  for node in first..end {
    @found.push(u32(node))
    @is_found[node >> 6] |= u64(1) << (node & 63)
  }

  @first_point(end)
}

// Finds the nodes around one.
pub inline fn Search.spread(edit self, from: u32) {
  ring = @coarse.ring(from)
  var size = @found.size
  @found.grow_by(ring.size, 0)
  for neighbor in ring {
    node = if neighbor < first_side { neighbor } else { from }
    @found[size] = node
    size += Int((~@is_found[node >> 6] >> Int(node & 63)) & 1)
    @is_found[node >> 6] |= u64(1) << Int(node & 63)
  }

  @found.truncate(size)
}
