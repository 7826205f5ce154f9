import codec

expect adler32(1, "Wikipedia") == 0x11e6_0398
expect adler32(1, List.filled(100_000, u8(255))) == 0x149a302c

fn gray(side: Int, levels: [u16], comment: Str) -> List<u8> {
  var file = List<u8>()
  write_gray(side, levels, comment, piece => file.extend(piece))
  file
}

fn indexed(side: Int, pixels: [u8], palette: [Color; 256]) -> List<u8> {
  var file = List<u8>()
  write_indexed(side, pixels, palette, piece => file.extend(piece))
  file
}

// The stream for one row, of a byte for its filter and then 7s.
fn zlib_stream(size: Int) -> List<u8> {
  var file = List<u8>()
  write_rows(1, size - 1, (_, edit bytes) => bytes.fill(7), piece => file.extend(piece))
  expect file.load_be32(0) == file.size - 24
  copy file[8..file.size - 16]
}

test "the checksum is the plain one, however the bytes are cut" (
  first: List<u8>,
  more: List<u8>,
  times: u8,
) {
  var low = 1, high = 0
  for byte in first + more.repeat(times) {
    low = (low + byte) % 65521
    high = (high + low) % 65521
  }

  expect adler32(adler32(1, first), more.repeat(times)) == high * 65536 + low
}

test "a gray picture matches one that was made with Python's zlib" {
  chunks = [
    "89504e470d0a1a0a",
    "0000000d4948445200000002000000021000000000074d8ebb",
    "0000000a74455874436f6d6d656e74006869a2a25866",
    "00000015494441547801010a00f5ff0000000102000003ffff03230205cd66246e",
    "0000000049454e44ae426082",
  ]

  expect codec.hex(gray(2, [0, 0x0102, 3, 0xffff], "hi")) == chunks.join("")
}

test "only the last block is marked as the last" {
  size = each(65535, 65536)
  stream = zlib_stream(size)
  expect stream[2..7] == [u8(size == 65535), 0xff, 0xff, 0, 0]
  expect stream.size == 6 + size + 5 * size.ceil_div(65535)
  if size == 65536 { expect stream[65542..65548] == [1, 1, 0, 0xfe, 0xff, 7] }
}

test "an indexed picture has its palette and then its pixels" {
  file = indexed(1, [9], [Color { red: 1, green: 2, blue: 3 }; 256])
  expect file[24..26] == [8, 3]
  expect file[33..44] == [0, 0, 3, 0, 'P', 'L', 'T', 'E', 1, 2, 3]
  expect file.contains([1, 2, 0, 0xfd, 0xff, 0, 9])
}
