// Searches the k-d tree of `index.arrange` from the side. The cells of a coarse level are nodes of
// that tree, each over up to four points of the next level, and their rings link each node to those
// around it. So a search starts at a point's own node and spreads, and needn't climb the tree.
import ./diagram { Diagram }
import ./geometry { first_side }
import ./index { run_start, run_with }
import ./rings { slots }

// A family is the points below this many nodes in a row. They're searched for together, with one
// in each lane of a vector.
const nodes_in_family = 4
pub const lanes = 4 * nodes_in_family

// `found` lists the nodes that a search has reached, and `is_found` has a 1 for each of them.
pub type Search {
  coarse: read Diagram,
  point_count: Int,
  depth: Int,
  pub readonly found: List<u32>,
  is_found: List<u8>,
}

// The coarse level has to be from `levels.coarsen`, for this many points.
pub fn Search.new(coarse: read Diagram, point_count: Int) -> Search {
  require coarse.areas.size.is_power_of_two()
  require coarse.areas.size <= point_count <= 4 * coarse.areas.size

  nodes = coarse.areas.size
  is_found = List.filled(nodes, u8(0))
  Search { coarse, point_count, depth: nodes.trailing_zeros(), found: [], is_found }
}

pub inline fn Search.first_point(self, node: Int) -> Int { run_start(node, @depth, @point_count) }

// Begins a search at the nodes of a point's family, and returns where that family ends.
pub fn Search.begin(edit self, point: Int) -> Int {
  for node in @found { @is_found[node] = 0 }
  @found.clear()
  first = run_with(point, @depth, @point_count) / nodes_in_family * nodes_in_family
  end = min(first + nodes_in_family, 1 << @depth)
  for node in first..end {
    @found.push(u32(node))
    @is_found[node] = 1
  }

  @first_point(end)
}

// Finds the nodes around one.
pub inline fn Search.spread(edit self, from: u32) {
  ring = @coarse.short_ring(from)
  edit is_found = @is_found[..]
  var highest: u32 = 0
  for neighbor in ring { highest = max(highest, neighbor) }
  if highest >= is_found.size {
    @spread_slowly(from)
    return
  }

  // Each neighbor is written, and kept only if it's new, since a branch would be a coin toss.
  var fresh = [u32(0); slots], count = 0
  for neighbor in ring {
    fresh[count] = neighbor
    count += Int(is_found[neighbor] == 0)
    is_found[neighbor] = 1
  }

  size = @found.size
  @found.extend(fresh)
  @found.truncate(size + count)
}

// For a node that touches the rim, or has a long ring.
fn Search.spread_slowly(edit self, from: u32) {
  for neighbor in @coarse.ring(from) {
    if neighbor < first_side and @is_found[neighbor] == 0 {
      @is_found[neighbor] = 1
      @found.push(neighbor)
    }
  }
}
