// Shrinks a Laplacian by merging nodes that are strongly linked. Stretched cells have much stronger
// links one way than the other, so groups that were chosen by position would serve poorly.
import parallel
import ./laplacian { Laplacian, Link }

const batch_size = 1024

// A link is weak if it's less than this fraction of its node's strongest.
const weak_fraction: F32 = 0.25

// The nodes of group g are `members[starts[g]..starts[g + 1]]`.
pub type Grouping { pub readonly group_of: List<u32>, starts: List<Int>, members: List<u32> }

fn Grouping.new(take group_of: List<u32>, count: Int) -> Grouping {
  var starts = List.filled(count + 1, 0)
  for group in group_of { starts[Int(group) + 1] += 1 }
  for group in 0..count { starts[group + 1] += starts[group] }

  var next = copy starts, members = List.filled(group_of.size, u32(0))
  for node, group in group_of {
    members[next[group]] = u32(node)
    next[group] += 1
  }

  Grouping { group_of, starts, members }
}

pub inline fn Grouping.count(self) -> Int { @starts.size - 1 }

pub inline fn Grouping.nodes(self, group: Int) -> [u32] {
  @members[@starts[group]..@starts[group + 1]]
}

inline fn stronger(best: Link?, link: Link) -> Link {
  if best is some(other) and other.strength >= link.strength { other } else { link }
}

// Pairs each node with its strongest free neighbor. If only weak ones are free, it joins the group
// of its strongest neighbor instead, so only a node with no links is left alone.
fn pair_up(matrix: Laplacian) -> Grouping {
  var groups = List<u32?>.filled(matrix.size(), none), count = 0
  for node in 0..matrix.size() {
    if groups[node] is not none { continue }
    var strongest: Link? = none, strongest_free: Link? = none
    for link in matrix.row(node) {
      strongest = stronger(strongest, link)
      if groups[link.to] is none { strongest_free = stronger(strongest_free, link) }
    }

    if strongest is some(best) {
      if strongest_free is some(free) and free.strength >= weak_fraction * best.strength {
        groups[free.to] = u32(count)
      } else {
        groups[node] = groups[best.to]
        continue
      }
    }

    groups[node] = u32(count)
    count += 1
  }

  Grouping(groups.map(group => group else panic("every node was given a group")), count)
}

// Returns the Laplacian whose nodes are the groups. Links between the same two groups add up.
fn merge(matrix: Laplacian, grouping: Grouping) -> Laplacian {
  batches = parallel.filled_by(grouping.count().ceil_div(batch_size), batch => {
    var rows = Laplacian(), row = List<Link>()
    for group in batch * batch_size..min((batch + 1) * batch_size, grouping.count()) {
      row.clear()
      for node in grouping.nodes(group) {
        for link in matrix.row(node) {
          to = grouping.group_of[link.to]
          if to == group { continue }
          if edit row.first_where(known => known.to == to) is some(known) {
            known.strength += link.strength
          } else {
            row.push(Link { to, strength: link.strength })
          }
        }
      }

      for link in row { rows.add_link(link) }
      rows.end_row()
    }

    rows
  })

  var merged = Laplacian()
  for batch in take batches { merged.append_rows(batch) }
  merged
}

// Pairs the nodes, and then the pairs, which leaves about a quarter as many.
pub fn shrink(matrix: Laplacian) -> (Grouping, Laplacian) {
  pairs = pair_up(matrix)
  halved = merge(matrix, pairs)
  fours = pair_up(halved)
  (Grouping(pairs.group_of.map(pair => fours.group_of[pair]), fours.count()), merge(halved, fours))
}
