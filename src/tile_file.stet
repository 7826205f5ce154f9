// The files that make up a saved tile.
import ./solid { Thickness }

pub table TileFile | file_name: Str {
  map              | "heights.png"
  preview          | "wall.png"
  solid            | "tile.stl"
}

// A solid is made only if the stock is known.
pub fn saved_for(stock: Thickness?) -> List<TileFile> {
  if stock is none { [:map, :preview] } else { [:map, :preview, :solid] }
}
