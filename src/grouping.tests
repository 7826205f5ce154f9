import random
import ./diagram { Diagram }
import ./geometry { Sites }
import ./samples { Layout }

type Count = Int where 2 <= it <= 300

test "the merged matrix acts on groups as the whole one does on their nodes" (
  layout: Layout,
  count: Count,
  seed: u16,
) {
  (points, weights) = (samples.points(layout, count, seed), List.filled(count, 0.0))
  matrix = Diagram.cut(points, weights).rates(Sites { points, weights })
  (grouping, merged) = shrink(matrix) else panic("it fits")
  groups = List.filled_by(count, node => {
    block = node / matrix.block_size
    block * grouping.stride + grouping.groups[block][node % matrix.block_size]
  })

  // A node that's pulled toward another block may be left alone.
  if matrix.blocks.size == 1 { expect merged.size() <= max(count / 4, 1) }
  var rng = random.new(seed), totals = List.filled(merged.size(), 0.0)
  coarse = List.filled_by(merged.size(), _ => rng.float())
  for node, outflow in samples.product(matrix, groups.map(group => coarse[group])) {
    totals[groups[node]] += outflow
  }

  for group, outflow in samples.product(merged, coarse) {
    degree = merged.blocks[group / merged.block_size].degrees[group % merged.block_size]
    expect outflow.is_near(totals[group], 1e-5 * F64(degree))
  }
}

test "nodes pair up along their strong links, and one with no links makes no group" {
  links = [link_between(0, 1, 1.0), link_between(0, 2, 9.0), link_between(1, 3, 9.0)]
  expect pair_up(links, [0.0; 5]) == Pairs { of_node: [0, 1, 0, 1, 0], count: 2 }
}

test "a node that's pulled toward another block stays alone" {
  links = [link_between(0, 1, 1.0), link_between(1, 2, 1.0)]
  expect pair_up(links, [9.0, 0.0, 0.0]) == Pairs { of_node: [0, 1, 1], count: 2 }
}
