// The sheets of stock that a maker has, and which of them a tile is cut from.
import ./fit
import ./optics { Optics }
import ./solid { Thickness, thickest_stock_mm, thinnest_stock_mm }

// The sheets may be in any order, and may repeat.
pub data Shelf { sheets: List<Thickness> } where sheets.size > 0

pub Shelf is Shown {
  fn text(self) -> Text { @sheets.map(sheet => "{sheet}").join(",") }
}

pub Shelf is FromText {
  misfit = "must be thicknesses from {thinnest_stock_mm} to {thickest_stock_mm}, "
    + "with commas between them and no spaces"

  fn read(text: Str) -> Shelf? {
    var sheets = List<Thickness>()
    for item in text.split(',') { sheets.push(try Thickness.of(try item.to_float())) }
    Shelf { sheets }
  }
}

// Returns the thinnest sheet that the tile fits. If there's none, it returns the thickest, whose
// misfit is the one to report.
pub fn Shelf.choose(self, power_range: F64, optics: Optics) -> Thickness {
  claim @sheets.has(result)

  // A tile is never refused while a sheet would do, or cut from a thicker one than it needs.
  claim every sheet in @sheets {
    if fit.fits(power_range, optics, sheet) {
      fit.fits(power_range, optics, result) and result <= sheet
    }
  }

  claim fit.fits(power_range, optics, result) or every sheet in @sheets { sheet <= result }

  usable = @sheets.filter(sheet => fit.fits(power_range, optics, sheet))
  usable.min() else @sheets.max() else panic("a shelf has a sheet")
}

pub proof fn order_and_repeats_are_ignored(a: Shelf, b: Shelf, power_range: F64, optics: Optics) {
  require every sheet in a.sheets { b.sheets.has(sheet) }
  require every sheet in b.sheets { a.sheets.has(sheet) }

  claim a.choose(power_range, optics) == b.choose(power_range, optics)
}
