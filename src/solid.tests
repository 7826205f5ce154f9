// These tests read the file back, and know nothing of how its triangles were laid out.
import random
import ./samples

type Place = Vec3<F64>
data Record { normal: Place, a: Place, b: Place, c: Place }

fn file_of(solid: Solid) -> List<u8> {
  var file = List<u8>()
  solid.write(piece => file.extend(piece))
  file
}

fn vector_at(bytes: [u8], at: Int) -> Place {
  parts = List.filled_by(3, k => F64(F32.from_bits(bytes.load_le32(at + 4 * k))))
  vec3(parts[0], parts[1], parts[2])
}

fn records_of(solid: Solid) -> List<Record> {
  file = file_of(solid)
  expect file.size == 84 + 50 * Int(file.load_le32(80)) and not file.starts_with("solid")
  var records = List<Record>()
  for bytes in file[84..].chunks(50) {
    expect bytes[48..] == [0, 0]
    (a, b, c) = (vector_at(bytes, 12), vector_at(bytes, 24), vector_at(bytes, 36))
    records.push(Record { normal: vector_at(bytes, 0), a, b, c })
  }

  records
}

type Bits = (u64, u64, u64)

fn bits_of(place: Place) -> Bits { (place.x.bits(), place.y.bits(), place.z.bits()) }

fn expect_closed(records: [Record]) {
  var edges = Set<(Bits, Bits)>()
  for record in records {
    (a, b, c) = (bits_of(record.a), bits_of(record.b), bits_of(record.c))
    edges.extend([(a, b), (b, c), (c, a)])
  }

  expect edges.size == 3 * records.size
  for (from, to) in edges { expect edges.has((to, from)) }
}

fn expect_facing_outward(records: [Record], size_mm: F64) {
  for record in records {
    Record { normal, a, b, c } = record
    area = (b - a).cross(c - a)
    expect area.length() > 0.0 and (normal - area / area.length()).length() < 1e-5
    if a.z == 0.0 and b.z == 0.0 and c.z == 0.0 {
      expect area.z < 0.0
    } else if a.z > 0.0 and b.z > 0.0 and c.z > 0.0 {
      expect area.z > 0.0
    } else {
      expect area.z == 0.0 and area.dot(a - vec3(size_mm, size_mm, 0.0) / 2.0) > 0.0
    }
  }
}

// The corners above the flat face are the map's pixels, and none is left out.
fn expect_whole_map(records: [Record], map: HeightMap, thickness_mm: F64) {
  (last, size_mm) = (map.side - 1, map.optics.size_mm)
  var pixels = Set<Int>()
  for record in records {
    for corner in [record.a, record.b, record.c] {
      if corner.z == 0.0 { continue }
      column = (corner.x / size_mm * F64(last)).round().to_int(0, last) else panic("it's outside")
      row = ((1.0 - corner.y / size_mm) * F64(last)).round().to_int(0, last)
        else panic("it's outside")
      darkness = 1.0 - F64(map.levels[row * map.side + column]) / 65535.0
      (x, y) = (size_mm * F64(column) / F64(last), size_mm - size_mm * F64(row) / F64(last))
      expect (corner - vec3(x, y, thickness_mm - darkness * map.depth_mm)).length() < 0.001
      pixels.add(row * map.side + column)
    }
  }

  expect pixels.size == map.side * map.side
}

type SmallSide = Int where 2 <= it <= 12

test "any map's solid is closed, faces outward and is the whole tile" (
  side: SmallSide,
  size: u8,
  depth: u16,
  spare: u8,
  seed: u16,
) {
  var rng = random.new(seed)
  levels = List.filled_by(side * side, _ => u16([0, 65535, rng.below(65536)][rng.below(3)]))
  map = samples.map_of(side, levels, (F64(depth) + 1.0) / 1000.0, samples.optics_for(size, 0, 0))
  thickness_mm = max(2.0, map.depth_mm + 1.0 + F64(spare) / 2.0)
  records = records_of(Solid { map, thickness_mm })
  expect_closed(records)
  expect_facing_outward(records, map.optics.size_mm)
  expect_whole_map(records, map, thickness_mm)
}

test "the picture's bottom left is at the origin, and white is at the thickness" {
  map = samples.map_of(2, [65535, 43690, 21845, 0], 3.0)
  records = records_of(Solid { map, thickness_mm: 10.0 })
  corner = each(
    vec3(0.0, 100.0, 10.0),
    vec3(100.0, 100.0, 9.0),
    vec3(0.0, 0.0, 8.0),
    vec3(100.0, 0.0, 7.0),
  )
  expect records.any(record => [record.a, record.b, record.c].has(corner))
}
