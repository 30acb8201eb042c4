// Reads back a PNG that a canvas has made. This copy of Stet has no library for pictures.
import gzip
import test_tabs { TestColor }

// Each row is a byte that names its filter, and then four for each pixel.
pub type Picture { row_size: Int, bytes: List<u8> }

pub fn read_png(file: [u8]) -> Picture {
  // It has to be 8 bits each of red, green, blue and alpha, and not interlaced.
  expect file[1..4] == "PNG".bytes and file[24..29] == [8, 6, 0, 0, 0]
  width = Int(file.be32(16) else panic("the PNG has no width"))

  var packed = List<u8>(), at = 8
  while file.be32(at) is some(size) {
    if file[at + 4..at + 8] == "IDAT".bytes { packed.extend(file[at + 8..at + 8 + size]) }
    at += size + 12
  }

  var bytes = gzip.decompress(packed, max_output: 10_000_000, format: :zlib)
  row_size = 1 + 4 * width
  for start in 0..bytes.size by row_size { unfilter_row(edit bytes, start, row_size) }

  Picture { row_size, bytes }
}

pub fn Picture.color_at(self, x: F64, y: F64) -> TestColor {
  at = y.to_int_clamped(0, 9999) * @row_size + 1 + 4 * x.to_int_clamped(0, 9999)
  TestColor { r: @bytes[at], g: @bytes[at + 1], b: @bytes[at + 2], a: @bytes[at + 3] }
}

// Each byte is stored as its difference from a guess that's made from its neighbors.
fn unfilter_row(edit bytes: List<u8>, start: Int, row_size: Int) {
  for at in start + 1..start + row_size {
    (has_left, has_above) = (at > start + 4, start > 0)
    left = if has_left { Int(bytes[at - 4]) } else { 0 }
    above = if has_above { Int(bytes[at - row_size]) } else { 0 }
    corner = if has_left and has_above { Int(bytes[at - row_size - 4]) } else { 0 }
    guess = match bytes[start] {
      0 => 0
      1 => left
      2 => above
      3 => (left + above) / 2
      4 => [left, above, corner].min_by(it => (left + above - corner - it).abs()) else 0
      else => panic("PNG has no such filter")
    }

    bytes[at] = u8.wrap(bytes[at] + guess)
  }
}
