// Shrinks a Laplacian by merging nodes that are strongly linked. Stretched cells have much stronger
// links one way than the other, so groups that were chosen by position would serve poorly.
import parallel
import ./laplacian { Block, Bridge, Laplacian, Link, max_block_size }

// A link is weak if it's less than this fraction of its node's strongest.
const weak_fraction: F32 = 0.25

// A smaller matrix than this is one block, since sharing it among threads would cost more.
const largest_single_block = 512

// No group crosses a block. Block k's groups are the merged matrix's nodes from `k * stride` on,
// and `groups[k]` numbers them from 0. A node with no links is put in any group.
pub data Grouping { groups: List<List<u16>>, stride: Int }

// Returns the merged matrix's node for the far end of a bridge.
pub inline fn Grouping.across(self, bridge: Bridge) -> Int {
  Int(bridge.block) * @stride + @groups[bridge.block][bridge.node]
}

data Pairs { of_node: List<u16>, count: Int }

// Pairs each node with its strongest free neighbor. If only weak ones are free, it joins the group
// of its strongest neighbor instead, unless that's weak beside what pulls it `outward`, to other
// blocks.
fn pair_up(links: [Link], outward: [F32]) -> Pairs {
  // A strength's bits are in the same order as it is, so the most of these has the strongest's
  // node.
  var strongest = List.filled(outward.size, u64(0))
  for link in links {
    rank = u64(link.strength.bits()) << 16
    strongest[link.low] = max(strongest[link.low], rank | u64(link.high))
    strongest[link.high] = max(strongest[link.high], rank | u64(link.low))
  }

  var of_node = List.filled(outward.size, u16(0)), is_free = List.filled(outward.size, u64(1))
  var count = 0, best_free: u64 = 0, next = 0
  for node, best in strongest {
    // The earlier nodes all have groups, so only the links to later ones can be free.
    best_free = 0
    while next < links.size and links[next].low == node {
      link = links[next]
      best_free =
        max(best_free, ((u64(link.strength.bits()) << 16) | u64(link.high)) * is_free[link.high])
      next += 1
    }

    if is_free[node] == 0 or (best == 0 and outward[node] == 0.0) { continue }
    least = weak_fraction * max(strength_of(best), outward[node])
    if best_free != 0 and strength_of(best_free) >= least {
      (of_node[u16.wrap(best_free)], is_free[u16.wrap(best_free)]) = (u16(count), 0)
    } else if best != 0 and strength_of(best) >= least {
      of_node[node] = of_node[u16.wrap(best)]
      continue
    }

    of_node[node] = u16(count)
    count += 1
  }

  Pairs { of_node, count }
}

inline fn strength_of(ranked: u64) -> F32 { F32.from_bits(u32(ranked >> 16)) }

inline fn link_between(a: u16, b: u16, strength: F32) -> Link {
  Link { low: min(a, b), high: max(a, b), strength }
}

// Sorts links among `size` nodes, adds up those with the same ends, and drops those with one end.
fn tidy(links: [Link], size: Int) -> List<Link> {
  // The links with one end all go in a last row.
  var starts = List.filled(size + 2, u32(0))
  for link in links {
    starts[(if link.low == link.high { size } else { Int(link.low) }) + 1] += 1
  }

  for row in 0..size { starts[row + 1] += starts[row] }

  var sorted = List.filled(links.size, Link { low: 0, high: 0, strength: 0.0 })
  kept = Int(starts[size])
  for link in links {
    edit start = starts[if link.low == link.high { size } else { Int(link.low) }]
    sorted[start] = link
    start += 1
  }

  // `latest` has the last link to each node: its low end plus one, and then its place.
  var latest = List.filled(size, u64(0)), count = 0
  var merged = List.filled(kept, Link { low: 0, high: 0, strength: 0.0 })
  for link in sorted[..kept] {
    row = u64(link.low) + 1
    is_new = latest[link.high] >> 32 != row
    place = if is_new { count } else { Int(u32.wrap(latest[link.high])) }
    merged[place] = Link { ..link, strength: merged[place].strength + link.strength }
    latest[link.high] = (row << 32) | u64(place)
    count += Int(is_new)
  }

  merged.truncate(count)
  merged.shrink_to_fit()
  merged
}

// A block's groups, and the links between them, which aren't yet tidy.
data Quartered { groups: List<u16>, count: Int, links: List<Link> }

// Pairs the nodes, and then the pairs, which leaves about a quarter as many.
fn quarter(block: Block) -> Quartered {
  var links = block.whole_links(), outward = List.filled(block.degrees.size, F32(0))
  for bridge in block.bridges {
    outward[bridge.own] = max(outward[bridge.own], bridge.strength)
  }

  pairs = pair_up(links, outward)
  if pairs.count == 0 {
    return Quartered { groups: pairs.of_node, count: 0, links: [] }
  }

  var pairs_outward = List.filled(pairs.count, F32(0))
  for bridge in block.bridges { pairs_outward[pairs.of_node[bridge.own]] += bridge.strength }
  regroup(edit links, pairs)
  links = tidy(links, pairs.count)

  fours = pair_up(links, pairs_outward)
  regroup(edit links, fours)
  Quartered { groups: pairs.of_node.map(pair => fours.of_node[pair]), count: fours.count, links }
}

fn regroup(edit links: [Link], pairs: Pairs) {
  for edit link in links {
    link = link_between(pairs.of_node[link.low], pairs.of_node[link.high], link.strength)
  }
}

// Returns the groups, and the Laplacian whose nodes they are. Each of its blocks has the groups of
// several of the matrix's, so that the next groups can cross those. Returns none if they don't fit.
pub fn shrink(matrix: Laplacian) -> (Grouping, Laplacian)? {
  var parts = parallel.map(matrix.blocks, block => quarter(block))
  stride = max(parts.map(part => part.count).max() else 0, 1)
  grouping = Grouping { groups: List.filled_by(parts.size, k => parts[k].groups.take()), stride }

  size = parts.size * stride
  joined = if size <= largest_single_block {
    parts.size
  } else {
    max(min(size / 32, 4096) / stride, 2)
  }

  if joined * stride > max_block_size { return none }
  blocks =
    parallel.filled_by(parts.size.ceil_div(joined), k => join(matrix, parts, grouping, k, joined))
  (grouping, Laplacian { blocks, block_size: joined * stride })
}

// Makes one of the merged matrix's blocks, from `joined` of the matrix's.
fn join(
  matrix: Laplacian,
  parts: [Quartered],
  grouping: Grouping,
  block: Int,
  joined: Int,
) -> Block {
  size = joined * grouping.stride
  var links = List<Link>(), bridges = List<Bridge>()
  for k in block * joined..min((block + 1) * joined, parts.size) {
    offset = u16(k * grouping.stride - block * size)
    for link in parts[k].links {
      links.push(Link { ..link, low: link.low + offset, high: link.high + offset })
    }

    for bridge in matrix.blocks[k].bridges {
      (own, to) = (grouping.groups[k][bridge.own] + offset, grouping.across(bridge))
      if to / size != block {
        bridges.push(Bridge {
          own,
          node: u16(to % size),
          block: u32(to / size),
          strength: bridge.strength,
        })
      } else if own < to % size {
        links.push(Link { low: own, high: u16(to % size), strength: bridge.strength })
      }
    }
  }

  Block(size, tidy(links, size), add_up(bridges))
}

// Adds up the bridges that have the same ends. Those are listed close together.
fn add_up(bridges: [Bridge]) -> List<Bridge> {
  var merged = List<Bridge>()
  for bridge in bridges {
    if edit merged.last_items(4).last_where(
      known => (known.own, known.node, known.block) == (bridge.own, bridge.node, bridge.block)
    ) is some(known) {
      known.strength += bridge.strength
    } else {
      merged.push(bridge)
    }
  }

  merged
}
