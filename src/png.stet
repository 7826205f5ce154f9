// Writes the two kinds of PNG file that the command makes. Their pixels aren't compressed.
import crc

const signature: [u8] = [0x89, 'P', 'N', 'G', '\r', '\n', 0x1a, '\n']
const max_block_size = 65535
const adler_modulus = 65521
const lanes = 32

table Format | bit_depth: u8 | color_type: u8 {
  gray       | 16            | 0
  indexed    | 8             | 3
}

pub data Color { red: u8, green: u8, blue: u8 }

// Writes a square picture in 16-bit gray, from the top row down, by passing `add` a piece at a
// time. The comment has to be ASCII.
pub fn write_gray<E>(side: Int, levels: [u16], comment: Str, add: fn([u8]) fails E) {
  require side > 0, levels.size == side * side

  add(header(side, :gray, "tEXt", concat(["Comment\0", comment])))
  write_rows(
    side,
    2 * side,
    (row, edit bytes) => store_levels(levels.chunk(row, side), edit bytes),
    add,
  )
}

simd fn store_levels(levels: [u16], edit bytes: [u8]) {
  require bytes.size == 2 * levels.size

  for i, level in levels { bytes.store_be16(2 * i, level) }
}

// The same for a picture whose pixels are positions in a palette.
pub fn write_indexed<E>(side: Int, pixels: [u8], palette: [Color; 256], add: fn([u8]) fails E) {
  require side > 0, pixels.size == side * side

  var colors = List<u8>()
  for color in palette { colors.extend([color.red, color.green, color.blue]) }
  add(header(side, :indexed, "PLTE", colors))
  write_rows(side, side, (row, edit bytes) => bytes.copy_from(pixels.chunk(row, side)), add)
}

fn header(side: Int, format: Format, extra_kind: Str, extra: [u8]) -> List<u8> {
  var sizes = List<u8>()
  sizes.put_be32(u32(side))
  sizes.put_be32(u32(side))
  sizes.extend([format.bit_depth, format.color_type, 0, 0, 0])
  concat([signature, chunk("IHDR", sizes), chunk(extra_kind, extra)])
}

fn chunk(kind: Str, contents: [u8]) -> List<u8> {
  checksum = crc.crc32(crc.crc32(0, kind), contents)
  concat([u32(contents.size).be_bytes(), kind, contents, checksum.be_bytes()])
}

// Writes the rest of a file: a chunk with the rows as a zlib stream of stored blocks, and the end.
fn write_rows<E>(rows: Int, row_size: Int, fill: fn(Int, edit [u8]), add: fn([u8]) fails E) {
  total = rows * (1 + row_size)
  opening = concat(["IDAT", [u8(0x78), 0x01]])
  add(u32(6 + total + 5 * total.ceil_div(max_block_size)).be_bytes())
  add(opening)

  // `waiting` has the rows' bytes that aren't yet in a block.
  var checksum = crc.crc32(0, opening), adler: u32 = 1, waiting = List<u8>(), row = 0
  for start in 0..total by max_block_size {
    size = min(total - start, max_block_size)
    while waiting.size < size {
      waiting.grow_by(1 + row_size, 0)  // The first byte says that the row has no filter.
      fill(row, edit waiting.last_items(row_size))
      row += 1
    }

    block_header =
      concat([[u8(start + size == total)], u16(size).le_bytes(), (~u16(size)).le_bytes()])
    add(block_header)
    add(waiting[..size])
    checksum = crc.crc32(crc.crc32(checksum, block_header), waiting[..size])
    adler = adler32(adler, waiting[..size])
    waiting.remove_range(0, size)
  }

  add(concat([
    adler.be_bytes(),
    crc.crc32(checksum, adler.be_bytes()).be_bytes(),
    chunk("IEND", []),
  ]))
}

// Returns the checksum of some earlier bytes and then these. That of no bytes is 1.
simd fn adler32(earlier: u32, bytes: [u8]) -> u32 {
  var low = Int(earlier & 0xffff), high = Int(earlier >> 16)
  whole = bytes.size - bytes.size % lanes
  for run in bytes[..whole].chunks(256 * lanes) {
    // Each lane keeps both sums for its own bytes. In 256 rows, neither can wrap.
    var lows = [u32(0); lanes], highs = [u32(0); lanes]
    for row in 0..run.size / lanes {
      for k in 0..lanes {
        lows[k] = lows[k] +% u32(run[row * lanes + k])
        highs[k] = highs[k] +% lows[k]
      }
    }

    high += low * run.size
    for k in 0..lanes {
      low += lows[k]
      high += lanes * Int(highs[k]) - k * Int(lows[k])
    }

    (low, high) = (low % adler_modulus, high % adler_modulus)
  }

  for byte in bytes[whole..] {
    low = (low + byte) % adler_modulus
    high = (high + low) % adler_modulus
  }

  u32(high * 65536 + low)
}
