// How fast the cells' areas change with the weights. Raising a weight by w moves each of its cell's
// edges out by w over twice the distance between that edge's two sites.
import ./geometry { Sites, first_side }
import ./laplacian { Block, Bridge, Link }
import ./outlines { Outlines, lanes }
import ./patch { Patch, Workbench }
import ./rings { slots }

// A patch's links so far are the first `count`.
type Builder {
  first: Int,
  bits: Int,
  links: List<Link>,
  count: Int = 0,
  bridges: List<Bridge> = [],
}

// There has to be room for one more link. It's always written, since a branch would be a coin toss.
inline fn Builder.add(edit self, cell: Int, neighbor: u32, strength: F32) {
  node = u16(Int(neighbor) & ((1 << @bits) - 1))
  if Int(neighbor) - node == @first {
    @links[@count] = Link { low: u16(cell), high: node, strength }
    @count += Int((node > cell) & (strength > 0.0))
  } else if strength > 0.0 {
    @bridges.push(Bridge { own: u16(cell), node, block: neighbor >> @bits, strength })
  }
}

// Returns the block of the matrix for a patch, of a diagram whose patches have 2^bits cells.
pub simd fn block_for(patch: Patch, bits: Int, sites: Sites) -> Block {
  blank = Link { low: 0, high: 0, strength: 0.0 }
  var builder = Builder { first: patch.first, bits, links: List.filled(3 * patch.size(), blank) }
  var bench = Workbench(), strengths = [[F32(0); lanes]; slots], is_sound = [u64(0); lanes]
  for start in 0..patch.size() by lanes {
    end = min(start + lanes, patch.size())
    is_sound = [0; lanes]
    if end - start == lanes {
      outlines = Outlines(sites, patch.first + start, patch.rings.short[start..end])
      is_sound = outlines.is_sound
      for slot in 0..slots {
        for k in 0..lanes {
          (x, y) = (outlines.normal_x[slot][k], outlines.normal_y[slot][k])
          strengths[slot][k] = F32(outlines.span(slot, k)) / F32(2.0 * x.mul_add(x, y * y))
        }
      }
    }

    for cell in start..end {
      if is_sound[cell - start] != 0 {
        builder.links.grow_to(builder.count + slots, blank)
        ring = patch.rings.short[cell]
        for slot in 0..slots { builder.add(cell, ring[slot], strengths[slot][cell - start]) }
      } else {
        builder.add_any_cell(patch, sites, cell, edit bench)
      }
    }
  }

  builder.links.truncate(builder.count)
  Block(min(1 << bits, sites.points.size), take builder.links, take builder.bridges)
}

fn Builder.add_any_cell(edit self, patch: Patch, sites: Sites, cell: Int, edit bench: Workbench) {
  site = patch.first + cell
  bench.load(sites, site, patch.rings.of(cell))
  @links.grow_to(@count + bench.shape.corners.size, Link { low: 0, high: 0, strength: 0.0 })
  bench.shape.each_edge((from, to) => if from.neighbor < first_side {
    @add(cell, from.neighbor, F32(sites.rate(site, from.neighbor, to - from.at)))
  })
}
