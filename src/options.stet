// The command line. The comments on `Options` and its fields are the text of --help.
import cli
import ./optics { Distance, Optics, RefractiveIndex, TileSize, default_optics }
import ./relief { HeightMap, Side }
import ./shelf { Shelf }
import ./solid { Thickness }

// Cells are numbered in 32 bits, and the index multiplies two such numbers.
type CellCount = Int where 1 <= it <= 1_000_000_000
type ThreadCount = Int where it >= 1
pub type Percent = F64 where 0.0 < it < 100.0, "has to be above 0 and below 100"

// Shapes a clear tile that writes a message on the wall in sunlight.
pub data Options {
  message: Text,
  out: cli.File?,  // the folder to save the files in (default: tile)
  size: TileSize = default_optics.size_mm,  // the tile's side, from 20 to 1000
  distance: Distance = default_optics.distance_mm,  // how far away the wall is, from 50 to 5000
  index: RefractiveIndex = default_optics.index,  // the refractive index, from 1.3 to 2
  thickness: Thickness?,  // also save tile.stl, for stock this thick, from 2 to 200
  sheets: Shelf?,  // without --thickness, use the thinnest of these that fits, such as 6,8,10,12
  cells: CellCount = 50_000,  // how many facets the tile has
  tolerance: Percent = 0.01,  // how far a cell's area may be from its share
  pixels: Side = 1024,  // the width and height of both pictures
  threads: ThreadCount?,  // use at most N threads (default: one for each core)
}

Options is cli.Cli {
  message as "MESSAGE",
  out as "-o --out FOLDER",
  size as "--size MM",
  distance as "--distance MM",
  index as "--index N",
  thickness as "--thickness MM",
  sheets as "--sheets LIST",
  cells as "-c --cells",
  tolerance as "--tolerance PERCENT"
}

const default_folder = "tile"

pub fn Options.folder(self) -> Path {
  if @out is some(named) { named.path() } else { default_folder }
}

pub fn Options.folder_as_typed(self) -> Text { @out?.text() else default_folder }

pub fn Options.optics(self) -> Optics {
  Optics { size_mm: @size, distance_mm: @distance, index: @index }
}

// The thickness that the tile is checked against, and its solid is made for.
pub fn Options.stock(self, map: HeightMap) -> Thickness? {
  claim if @thickness is none and @sheets is some(shelf) {
    result == shelf.choose(map.power_range, map.optics)
  } else {
    result == @thickness
  }

  @thickness else @sheets.map(shelf => shelf.choose(map.power_range, map.optics))
}
