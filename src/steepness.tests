import vectors { vec2, vec3 }
import ./lettering { Lettering }
import ./optics { default_optics }
import ./plain_preview
import ./samples

// Follows every quad's ray in three dimensions, by the plain tracer.
fn plain_percent(map: HeightMap, limit_mm: F64) -> F64 {
  Optics { size_mm, distance_mm, index } = map.optics
  (quads, middle) = (map.side - 1, vec2(0.5, 0.5))
  pitch = size_mm / F64(quads)
  var strays = 0
  for row in 0..quads {
    for column in 0..quads {
      (a, b) = (map.height_mm(column, row), map.height_mm(column + 1, row))
      (c, d) = (map.height_mm(column, row + 1), map.height_mm(column + 1, row + 1))
      slope = vec2(a + c - b - d, a + b - c - d) / (2.0 * pitch)
      at = middle * size_mm - (vec2(F64(column), F64(row)) + middle) * pitch
      aim = at + slope * ((index - 1.0) * distance_mm)
      landing = plain_preview.landing(map, column, row, middle, vec3(0.0, 0.0, 1.0))
      if not (landing is some(spot) and (spot - aim).length() <= limit_mm) { strays += 1 }
    }
  }

  F64(100 * strays) / F64(quads * quads)
}

type SmallSide = Int where 2 <= it <= 30

test "on a small map, the strays are those that the plain tracer finds" (
  side: SmallSide,
  size: u8,
  distance: u8,
  index: u8,
  limit: u8,
  seed: u16,
) {
  optics = samples.optics_for(size, distance, index)
  map = samples.carve(samples.points(:scattered, 3, seed), [0.0; 3], side, optics)
  limit_mm = optics.size_mm * (F64(limit) + 1.0) / 4000.0
  expect stray_percent(map, limit_mm) == plain_percent(map, limit_mm)
}

test "a message's sample is within a percentage point of all its quads" {
  message = each("Love", "IIIIIIIIIIIIIIII")
  optics = Optics { ..default_optics, distance_mm: 100.0 }
  map = samples.tile_for(message, cells: 400, side: 513, optics: optics).map
  limit_mm = Lettering(message).letter_height() * 10.0
  percent = plain_percent(map, limit_mm)
  expect 5.0 < percent < 95.0
  expect stray_percent(map, limit_mm).is_near(percent, 1.0)
}

test "the sample doesn't fall in step with stripes" {
  // Every other quad is a cliff, and there are two quads to a section.
  map = samples.map_of(513, List.filled_by(513 * 513, i => u16(i % 513 / 2 % 2 * 65535)), 1.0)
  expect stray_percent(map, 1.0).is_near(50.0, 1.0)
}
