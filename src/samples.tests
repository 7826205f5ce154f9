// Sites for the tests, and a plain power diagram to compare with.
import random
import vectors { vec2 }
import ./geometry { Point, Polygon }

// Grids and lines are here for their ties, and islands for their long, thin cells.
pub table Layout {
  scattered
  grid
  line
  islands
}

// Returns different points, all inside the tile.
pub fn points(layout: Layout, count: Int, seed: Int) -> List<Point> {
  var rng = random.new(seed)
  side = count.isqrt() + 1
  List.filled_by(count, i => match layout {
    :scattered => vec2(rng.float() - 0.5, rng.float() - 0.5) * 0.9
    :grid => vec2(F64(i % side), F64(i / side)) * (0.8 / F64(side)) - vec2(0.4, 0.4)
    :line => vec2(0.8, 0.3) * (F64(i) / F64(count) - 0.5)
    :islands => vec2(F64(i % 3 - 1) * 0.3 + rng.float() * 0.03, rng.float() * 0.2)
  })
}

// Returns weights that pull the cells far from their sites, and with enough noise, empty some.
pub fn weights(sites: [Point], stretch: i8, noise: u8, seed: Int) -> List<F64> {
  var rng = random.new(seed + 1)
  sites.map(site => F64(stretch) / 16.0 * site.y * site.y + F64(noise) / 4096.0 * rng.float())
}

pub fn power(at: Point, site: Point, weight: F64) -> F64 { (at - site).length_squared() - weight }

// Cuts a cell by every other site.
pub fn plain_cell(sites: [Point], site_weights: [F64], own: Int) -> Polygon {
  var cell = Polygon.whole_tile()
  origin = vec2(0.0, 0.0)
  for other, site in sites {
    limit = power(origin, site, site_weights[other]) - power(origin, sites[own], site_weights[own])
    if other != own { cell.cut((site - sites[own]) * 2.0, limit, u32(other)) }
  }

  cell
}
