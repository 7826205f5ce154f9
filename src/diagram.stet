// The cells of a power diagram, and the passes that cut and measure them.
import math
import parallel
import ./geometry { Point, Sites }
import ./index { Index }
import ./laplacian { Block, Laplacian }
import ./patch { Patch }
import ./rates
import ./rings { Ring, Rings }

// A cell that has missed a rival overlaps it. So if the areas add up to the tile's, to within this
// much rounding, none has.
const overlap_tolerance = 1e-13

// A cell that began with far-off neighbors may take a round for each cell on its way to the right
// ones. Tips that go on for much longer than crossing the tile would take may never stop.
fn max_rounds(count: Int) -> Int { 100 + 10 * count.isqrt() }

// Cell i is in the patch `i >> patch_bits`. Patches trade tips only between rounds, so the result
// doesn't depend on how they're shared among threads. `rings_agree` says that each corner is known
// to all the cells that meet there.
pub type Diagram {
  pub readonly areas: List<F64>,
  patches: List<Patch>,
  patch_bits: PatchBits,
  rings_agree: Bool = false,
}

type PatchBits = Int where 7 <= it <= 12

// Large patches trade fewer tips, but there have to be enough to keep the threads busy.
fn patch_bits_for(count: Int) -> PatchBits { (u64(count).bit_width() - 6).clamp(7, 12) }

// Makes a diagram whose cells are still to be cut. `rings_for` is given the first site and the size
// of each patch, and returns its guess at their neighbors, or none to give up.
pub inline fn Diagram.guess(count: Int, rings_for: pure fn(Int, Int) -> Rings?) -> Diagram? {
  patch_bits = patch_bits_for(count)
  size = 1 << patch_bits
  guesses =
    parallel.filled_by(count.ceil_div(size), k => rings_for(k * size, min(size, count - k * size)))
  var patches = List<Patch>()
  for rings in take guesses { patches.push(Patch(patches.size * size, try rings)) }
  Diagram { areas: List.filled(count, 0.0), patches, patch_bits }
}

// Cuts each cell from the whole tile.
pub fn Diagram.cut(points: [Point], weights: [F64]) -> Diagram {
  var diagram = Diagram.guess(points.size, (_, size) => Rings(size)) else panic("it didn't give up")
  diagram.cut_afresh(Sites { points, weights })
  diagram
}

fn Diagram.cut_afresh(edit self, sites: Sites) {
  index = Index(sites.points, sites.weights)
  @each_patch((edit patch, edit areas) => patch.cut_afresh(index, edit areas))
  @rings_agree = false
}

inline fn Diagram.each_patch(edit self, work: pure fn(edit Patch, edit [F64])) {
  size = 1 << @patch_bits
  edit patches = @patches[..]
  edit areas = @areas[..]
  parallel.each_index(patches.size, k => work(edit patches[k], edit areas.chunk_up_to(k, size)))
}

// Cuts the cells again for new weights, starting from their last neighbors, and searches the index
// only if those lead astray. Returns false if a cell is empty. It stops as soon as it knows that,
// and the areas then mean nothing until the next pass.
pub fn Diagram.recut(edit self, sites: Sites) -> Bool {
  rings_agreed = replace(edit @rings_agree, false)
  @each_patch((edit patch, edit areas) => patch.recut(sites, rings_agreed, edit areas))
  for _ in 0..max_rounds(@areas.size) {
    if @patches.any(patch => patch.outcome is :found_empty_cell) { return false }
    if @patches.any(patch => patch.outcome is :gave_up) { break }
    if not @deliver_tips() {
      @rings_agree = (@total_area() - 1.0).abs() <= overlap_tolerance
      break
    }

    @each_patch((edit patch, edit areas) => patch.follow_tips(sites, edit areas))
  }

  if @rings_agree { return true }
  @cut_afresh(sites)
  @areas.all(area => area > 0.0)
}

// Returns whether any tip was news to its cell.
fn Diagram.deliver_tips(edit self) -> Bool {
  (patches, bits) = (@patches[..], @patch_bits)
  news = parallel.map(patches, patch => patch.outbox.filter(tip => {
    theirs = patches[Int(tip.to) >> bits]
    not theirs.rings.has(Int(tip.to) - theirs.first, tip.rival)
  }))

  for k, tips in news {
    @patches[k].outbox = []
    for tip in tips { @patches[Int(tip.to) >> bits].inbox.push(tip) }
  }

  news.any(tips => not tips.is_empty())
}

pub fn Diagram.total_area(self) -> F64 {
  parallel.map(@areas.chunks(16384).list(), areas => math.sum(areas)).sum()
}

// A cell's neighbors in counterclockwise order, including any sides of the rim.
pub inline fn Diagram.ring(self, site: Int) -> [u32] {
  @patches[site >> @patch_bits].rings.of(site & ((1 << @patch_bits) - 1))
}

pub inline fn Diagram.short_ring(self, site: Int) -> Ring {
  @patches[site >> @patch_bits].rings.short[site & ((1 << @patch_bits) - 1)]
}

// Whether a cell has a short ring, with one neighbor just after another.
pub inline fn Diagram.has_corner(self, site: Int, first: u32, second: u32) -> Bool {
  @patches[site >> @patch_bits].rings.has_corner(site & ((1 << @patch_bits) - 1), first, second)
}

// This matrix times a small change in the weights is the change in the areas.
pub fn Diagram.rates(self, sites: Sites) -> Laplacian {
  blocks = parallel.filled_by(@patches.size, k => @block_of_rates(k, sites))
  Laplacian { blocks, block_size: min(1 << @patch_bits, @areas.size) }
}

pub fn Diagram.block_of_rates(self, block: Int, sites: Sites) -> Block {
  rates.block_for(@patches[block], @patch_bits, sites)
}
