import ./samples { range_for, round_optics }

expect misfit(range_for(99_999), round_optics, none) is none
expect misfit(range_for(100_000), round_optics, none) == :touches_wall(100.0)
expect misfit(range_for(100_001), round_optics, none) == :touches_wall(100.001)

// The wall comes before the stock.
expect misfit(range_for(100_000), round_optics, 2.0) == :touches_wall(100.0)

fn typed(micrometres: Int) -> F64 {
  "{micrometres / 1000}.{(micrometres % 1000).zero_pad(3)}".to_float() else panic("it's a number")
}

test "exactly a millimetre under the relief will do, and a micrometre less won't" {
  for micrometres in 1001..20_000 by 7 {
    range = range_for(micrometres)
    expect misfit(range, round_optics, typed(micrometres + 1000)) is none
    expect misfit(range, round_optics, typed(micrometres + 999)) is some(:too_thin(stock))
      and stock.least_thickness_mm == typed(micrometres + 1000)
  }
}

test "the farthest wall that's suggested is at 5000" {
  (micrometres, expected) = each((49_990, some(4999)), (50_000, some(5000)), (50_001, none))
  expect least_distance(range_for(micrometres), round_optics, 2.0) == expected
}
