import ./samples { range_for, round_optics }

fn chosen(sheets: List<Thickness>, relief_um: Int) -> Thickness {
  Shelf { sheets }.choose(range_for(relief_um), round_optics)
}

expect chosen([6.0], 1000) == 6.0
expect chosen([200.0, 10.0, 2.0, 15.0, 10.0], 7929) == 10.0

// Exactly a millimetre under the relief will do, and a sheet with less is passed over.
expect chosen([12.0, 11.45], 10_450) == 11.45
expect chosen([12.0, 11.45], 10_451) == 12.0

// If none will do, it's the thickest.
expect chosen([6.0, 10.0, 8.0], 9500) == 10.0
expect chosen([6.0, 10.0, 8.0], 50_000) == 10.0

test "the choice matches a walk up the sorted shelf, in whole micrometres" (
  first: u16,
  others: List<u16>,
  relief: u16,
) {
  sheets_um = ([first] + others).map(spare => 2000 + Int(spare))
  relief_um = 1 + Int(relief)
  var expected = 0
  for sheet_um in sheets_um.sorted() {
    expected = sheet_um
    if sheet_um - relief_um >= 1000 { break }
  }

  sheets = sheets_um.map(um => Thickness(F64(um) / 1000.0))
  expect chosen(sheets, relief_um) == F64(expected) / 1000.0
  expect chosen(sheets.reversed(), relief_um) == F64(expected) / 1000.0
}

test "a shelf is read back from its text" (shelf: Shelf) { expect Shelf.read("{shelf}") == shelf }
