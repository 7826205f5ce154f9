// One pass over a power diagram, which cuts and measures every cell.
import parallel
import ./geometry { Extent, Point, Polygon }
import ./index { Index }
import ./laplacian { Laplacian, Link }

// Each cell is cut from the whole tile, and reads nothing that another one writes. So the result
// doesn't depend on how the batches are shared among threads.
const batch_size = 256

// `rates` times a small change in the weights is the change in the areas.
pub data Diagram { cells: List<Extent>, rates: Laplacian }

// `earlier` is a diagram of the same points with similar weights. Its neighbors are tried first,
// which leaves the index little to search.
pub fn Diagram.cut(points: [Point], weights: [F64], earlier: read Diagram? = none) -> Diagram {
  index = Index(points, weights)
  batches = parallel.filled_by(points.size.ceil_div(batch_size), batch => {
    cut_batch(
      index,
      points,
      earlier,
      batch * batch_size,
      min((batch + 1) * batch_size, points.size),
    )
  })

  var whole = Diagram { cells: [], rates: Laplacian() }
  for batch in take batches {
    whole.cells.extend(batch.cells)
    whole.rates.append_rows(batch.rates)
  }

  whole
}

fn cut_batch(
  index: Index,
  points: [Point],
  earlier: read Diagram?,
  start: Int,
  end: Int,
) -> Diagram {
  var cells = List<Extent>(), rates = Laplacian(), cell = Polygon.whole_tile()
  for site in start..end {
    cell.reset()
    if earlier is some(before) {
      for link in before.rates.row(site) { index.cut_by_rival(link.to, site, edit cell) }
    }

    index.cut_cell(site, edit cell)
    cells.push(cell.extent())

    // Raising a weight by w moves an edge out by w over twice the distance between its two sites.
    cell.each_edge((from, to) => if from.neighbor is some(neighbor) {
      ratio = (to - from.at).length_squared() / (points[neighbor] - points[site]).length_squared()
      rates.add_link(Link { to: neighbor, strength: F32(ratio.sqrt() / 2.0) })
    })

    rates.end_row()
  }

  Diagram { cells, rates }
}

pub fn Diagram.total_area(self) -> F64 {
  var total = 0.0
  for cell in @cells { total += cell.area }
  total
}
