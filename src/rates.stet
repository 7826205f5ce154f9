// How fast the cells' areas change with the weights, as a block of a matrix for each patch.
import ./geometry { Sites, first_side }
import ./laplacian { Block, Bridge, Link }
import ./outlines { Lanes, Outlines, lanes }
import ./patch { Patch, Workbench }
import ./rings { Ring, slots }

// `first` is the patch's first site, and a whole patch has 2^bits.
type Builder { first: Int, bits: Int, links: List<Link> = [], bridges: List<Bridge> = [] }

inline fn Builder.add(edit self, cell: Int, neighbor: u32, strength: F32) {
  if not (strength > 0.0) { return }
  node = u16(Int(neighbor) & ((1 << @bits) - 1))
  if Int(neighbor) - node != @first {
    @bridges.push(Bridge { own: u16(cell), node, block: neighbor >> @bits, strength })
  } else if node > cell {
    @links.push(Link { low: u16(cell), high: node, strength })
  }
}

// Returns the block for a patch, of a diagram whose patches have 2^bits cells.
pub fn block_for(patch: Patch, bits: Int, sites: Sites) -> Block {
  var builder = Builder { first: patch.first, bits }, bench = Workbench()
  builder.links.reserve_exact(3 * patch.size())
  var strengths = [[0.0; lanes]; slots]
  for group in 0..patch.size() / lanes {
    start = group * lanes
    rings = patch.rings.short[start..start + lanes]
    var (edges, sound) = measure(sites, patch.first, start, rings, edit strengths)
    while edges != 0 {
      (k, slot) = (edges.trailing_zeros() / slots, edges.trailing_zeros() % slots)
      if (sound >> k) & 1 != 0 {
        builder.add(start + k, rings[k][slot], F32(strengths[slot][k]))
      } else if slot == 0 {
        builder.add_any_cell(patch, sites, start + k, edit bench)
      }

      edges &= edges - 1
    }
  }

  for cell in patch.size() - patch.size() % lanes..patch.size() {
    builder.add_any_cell(patch, sites, cell, edit bench)
  }

  Block(min(1 << bits, sites.points.size), take builder.links, take builder.bridges)
}

// Sets the strengths of some cells' edges, for the cells from `start` on in the patch that begins
// at the site `first`. Returns a bit for each edge that may have to be listed, cell by cell, and a
// bit for each cell whose strengths are sound.
simd fn measure(
  sites: Sites,
  first: Int,
  start: Int,
  rings: [Ring],
  edit strengths: [Lanes; slots],
) -> (u64, u64) {
  require rings.size == lanes

  outlines = Outlines(sites, first + start, rings)
  for slot in 0..slots {
    for k in 0..lanes {
      (x, y) = (outlines.normal_x[slot][k], outlines.normal_y[slot][k])
      strengths[slot][k] = F64(F32(outlines.span(slot, k)) / F32(2.0 * x.mul_add(x, y * y)))
    }
  }

  // A link to an earlier cell of the patch is listed by that cell.
  sound = outlines.sound_cells()
  var edges: u64 = 0
  for k in 0..lanes {
    var listed: u32 = 0
    for slot in 0..slots {
      is_earlier = rings[k][slot] -% u32(first) < u32(start + k)
      is_spare = (slot > 0) & (rings[k][slot] == rings[k][0])
      listed |= if is_earlier | is_spare { 0 } else { u32(1) << slot }
    }

    edges |= (u64(listed) | ((~sound >> k) & 1)) << (slots * k)
  }

  (edges, sound)
}

fn Builder.add_any_cell(edit self, patch: Patch, sites: Sites, cell: Int, edit bench: Workbench) {
  site = patch.first + cell
  bench.load(sites, site, patch.rings.of(cell))
  bench.shape.each_edge((from, to) => if from.neighbor < first_side {
    @add(cell, from.neighbor, F32(sites.rate(site, from.neighbor, to - from.at)))
  })
}
