import ./plain_preview
import ./samples

test "each lane draws its own row's numbers" (first_row: u16) {
  var generators = Generators(first_row)
  drawn = [generators.next(), generators.next(), generators.next()]
  for k in 0..lanes {
    var rng = random.stream(0, first_row + k)
    for numbers in drawn { expect numbers[k] == rng.next() }
  }
}

test "a pixel can count more rays than fit in 16 bits" {
  var tally = Tally { ..Tally(2), first_lit: 0, last_lit: 999 }
  for _ in 0..500 {
    tally.add([[u32(2 * row_stride(2) + 2); lanes]; rays_per_quad])
  }

  hits = Hits { side: 2, tallies: [tally] }
  var totals = [0.0; 4]
  for row in 0..2 { hits.add_row(row, 1.0, edit totals.chunk(row, 2)) }
  expect totals == [0.0, 0.0, 0.0, 128_000.0]
}

// At this size an F32 places a ray to about a two-thousandth of a pixel, so this allows one ray in
// 1,000 to be counted in the next one.
test "the first and the last strips of the largest map land where the plain version's do" {
  set_time_limit(120s)
  (side, first_row) = (4096, each(0, 4080))
  rows = min(lanes, side - 1 - first_row)

  // These slopes throw some of the light past each side of the picture.
  var levels = List.filled(side * side, u16(0))
  for row in first_row..=first_row + rows {
    for column in 0..side {
      levels[row * side + column] =
        u16(((column - 2048).pow(2) + (row - 2048).pow(2)) / 200 + row * column % 3)
    }
  }

  map = samples.map_of(side, levels, 8.0)
  var tally = Tally(side)
  trace_strip(map, packed_beams(), first_row, edit tally)
  hits = Hits { side, tallies: [tally] }
  var counts = List.filled(side * side, 0.0), plain_rays = 0
  for row in 0..side { hits.add_row(row, 1.0, edit counts.chunk(row, side)) }
  for row in first_row..first_row + rows {
    for pixel in plain_preview.pixels_lit_by(map, row) {
      counts[pixel] -= 1.0
      plain_rays += 1
    }
  }

  expect rows * 20_000 < plain_rays < rows * 60_000
  expect counts.sum(count => count.abs()) <= 2.0 * F64(plain_rays) / 1000.0
}
