// The tile as it's cut from its stock, and its binary STL file. Lengths are in millimetres.
import vectors { Vec3, vec3 }
import ./mesh { Corner, Triangle }
import ./relief { HeightMap }

pub const thinnest_stock_mm = 2.0
pub const thickest_stock_mm = 200.0

pub type Thickness = F64
  where thinnest_stock_mm <= it <= thickest_stock_mm, "has to be from 2 to 200"

// The flat face is at z = 0, and the map's white is at the stock's thickness.
pub data Solid { map: read HeightMap, thickness_mm: Thickness } where map.depth_mm < thickness_mm

// Readers take a file that begins with "solid" for the text format.
const title = "Sunlight tile, in millimetres"
const title_size = 80
const record_size = 50

pub fn Solid.black_mm(self) -> F64 { @thickness_mm - @map.depth_mm }

// Every triangle at a corner gets its place from here, so they agree to the last bit.
fn Solid.place(self, corner: Corner) -> Vec3<F32> {
  // A pixel is within a micrometre of where the picture shows it.
  spec last = @map.side - 1
  claim if corner is :shaped(x, y) and 0 <= x <= last and 0 <= y <= last and @map.depth_mm >= 0.0 {
    darkness = 1.0 - F64(@map.levels[(last - y) * @map.side + x]) / 65535.0
    (F64(result.x) - @map.optics.size_mm * F64(x) / F64(last)).abs() <= 0.0005
      and (F64(result.y) - @map.optics.size_mm * F64(y) / F64(last)).abs() <= 0.0005
      and (F64(result.z) - (@thickness_mm - darkness * @map.depth_mm)).abs() <= 0.0005
  }

  (size_mm, quads) = (@map.optics.size_mm, @map.side - 1)
  pitch = size_mm / F64(quads)
  exact = match corner {
    // The map's rows run down.
    :shaped(x, y) =>
      vec3(F64(x) * pitch, F64(y) * pitch, @black_mm() + @map.height_mm(x, quads - y))
    :flat(x, y) => vec3(F64(x) * pitch, F64(y) * pitch, 0.0)
    :middle => vec3(size_mm / 2.0, size_mm / 2.0, 0.0)
  }

  exact.to_f32()
}

// A triangle's unit normal and its three corners, and then two bytes that are left as 0.
fn Solid.record(self, triangle: Triangle) -> [u8; record_size] {
  corners = triangle.corners(@map.side - 1)
  (a, b, c) = (@place(corners[0]), @place(corners[1]), @place(corners[2]))
  normal = (b - a).cross(c - a).normalize() else panic("every triangle has area")
  var record = [u8(0); record_size]
  for k, vector in [normal, a, b, c] {
    record.store_le32(12 * k, vector.x.bits())
    record.store_le32(12 * k + 4, vector.y.bits())
    record.store_le32(12 * k + 8, vector.z.bits())
  }

  record
}

// Passes `add` a piece at a time, since the largest file has 1.7 GB.
pub fn Solid.write<E>(self, add: fn([u8]) fails E) {
  // Each triangle gets a record, once.
  claim before Solid.record(_, triangle) {
    triangle.is_in(@map.side - 1) and triangle.number(@map.side - 1) == Solid.record.calls.size
  }

  claim if succeeds {
    Solid.record.calls.size == mesh.triangle_count(@map.side - 1)
  }

  quads = @map.side - 1
  count = mesh.triangle_count(quads)
  add(concat([title.pad_end(title_size), u32(count).le_bytes()]))
  for number in 0..count { add(@record(Triangle.numbered(number, quads))) }
}
