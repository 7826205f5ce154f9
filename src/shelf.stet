// The sheets of stock that a maker has, and which of them a tile is cut from.
import ./fit
import ./optics { Optics }
import ./solid { Thickness }

// The sheets may be in any order, and may repeat.
pub data Shelf { sheets: List<Thickness> } where sheets.size > 0

pub Shelf is Shown {
  fn text(self) -> Text { @sheets.map(sheet => "{sheet}").join(",") }
}

pub Shelf is FromText {
  misfit = "must be thicknesses from 2 to 200, with commas between them and no spaces"

  fn read(text: Str) -> Shelf? {
    var sheets = List<Thickness>()
    for item in text.split(',') { sheets.push(try Thickness.of(try item.to_float())) }
    Shelf { sheets }
  }
}

// Returns the thinnest sheet that the tile fits. If there's none, it returns the thickest, whose
// misfit is the one to report.
pub fn Shelf.choose(self, power_range: F64, optics: Optics) -> Thickness {
  usable = @sheets.filter(sheet => fit.fits(power_range, optics, sheet))
  usable.min() else @sheets.max() else panic("a shelf has a sheet")
}
