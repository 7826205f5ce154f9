import random
import ./diagram { Diagram }
import ./geometry { Sites }
import ./samples { Layout }

type Count = Int where 2 <= it <= 300

test "the merged matrix acts on groups as the whole one does on their nodes" (
  layout: Layout,
  count: Count,
  seed: u16,
) {
  (points, weights) = (samples.points(layout, count, seed), List.filled(count, 0.0))
  matrix = Diagram.cut(points, weights).rates(Sites { points, weights })
  (grouping, merged) = shrink(matrix)
  expect merged.size() == grouping.count() and merged.size() <= max(count / 4, 1)
  expect grouping.members.sorted() == List.filled_by(count, node => u32(node))

  var rng = random.new(seed)
  coarse = List.filled_by(merged.size(), _ => rng.float())
  fine = grouping.group_of.map(group => coarse[group])
  for group in 0..merged.size() {
    total = grouping.nodes(group).sum(node => matrix.outflow(node, fine))
    expect merged.outflow(group, coarse).is_near(total, 1e-5 * merged.degree(group))
  }
}

test "nodes pair up along their strong links, and one with no links stays alone" {
  rows: List<List<(u32, F32)>> = [
    [(1, 1.0), (2, 9.0)],
    [(0, 1.0), (3, 9.0)],
    [(0, 9.0)],
    [(1, 9.0)],
    [],
  ]
  var matrix = Laplacian()
  for row in rows {
    for (to, strength) in row { matrix.add_link(Link { to, strength }) }
    matrix.end_row()
  }

  expect pair_up(matrix).group_of == [0, 1, 0, 1, 2]
}
