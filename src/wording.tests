import ./samples

test "the thickness at black has the places that it needs, and no more" {
  (thickness_mm, depth_mm, black) = each(
    (10.0, 7.929, "2.071"),
    (11.45, 10.45, "1"),
    (200.0, 100.0, "100"),
    (4.7625, 3.1, "1.6625"),
    (2.0000000000000004, 0.5, "1.5000000000000004"),
  )
  map = samples.map_of(2, [0, 0, 0, 65535], depth_mm)
  expect solid_description(Solid { map, thickness_mm })
    == "The solid is {thickness_mm} mm thick at white, and {black} mm at black."
}

test percent_text {
  0.5         => "50%"
  12.0        => "1200%"
  0.000012345 => "0.0012%"
}

test error_text {
  0.000123, 0.02     => "0.012%"
  0.0001257, 0.0126  => "0.0126%"
  0.00125, 0.124     => "0.13%"
  0.001234375, 0.123 => "0.1234375%"
  F64.infinity(), 1  => "Infinity%"
}

test "a printed error is close to the real one, and on the same side of the tolerance" (
  hundredths: u8,
  ratio: i8,
) {
  tolerance = (F64(hundredths) + 1.0) / 100.0
  error = tolerance / 100.0 * (1.0 + F64(ratio) / 2000.0)
  shown = error_text(error, tolerance).trim_suffix("%").to_float() else panic("it's a number")
  expect (shown <= tolerance) == (ratio <= 0)
  expect shown.is_near(100.0 * error, 5.0 * error)
}
