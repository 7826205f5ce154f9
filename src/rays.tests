test "each lane draws its own row's numbers" (first_row: u16) {
  var generators = Generators(first_row)
  drawn = [generators.next(), generators.next(), generators.next()]
  for k in 0..lanes {
    var rng = random.stream(0, first_row + k)
    for numbers in drawn { expect numbers[k] == rng.next() }
  }
}

test "a pixel can count more rays than fit in 16 bits" {
  var tally = Tally { ..Tally(2), first_lit: 0, last_lit: 999 }
  for _ in 0..500 {
    tally.add([[u32(2 * row_stride(2) + 2); lanes]; rays_per_patch])
  }

  hits = Hits { side: 2, tallies: [tally] }
  var totals = [0.0; 4]
  for row in 0..2 { hits.add_row(row, 1.0, edit totals.chunk(row, 2)) }
  expect totals == [0.0, 0.0, 0.0, 128_000.0]
}
