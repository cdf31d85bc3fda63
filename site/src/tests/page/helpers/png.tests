// Reads the picture that the page saves, so that a test can look at it.
import gzip
import test_tabs { TestColor }

// `bytes` has each pixel's red, green, blue and alpha, in rows from the top.
pub data Picture { width: Int, height: Int, bytes: List<u8> }

// It takes only what a canvas writes, which is a PNG of four bytes to a pixel, not interlaced.
pub fn read_png(file: [u8]) -> Picture {
  expect file[1..4] == "PNG".bytes and file[24..29] == [8, 6, 0, 0, 0]
  var packed = List<u8>(), at = 8
  while at < file.size {
    size = number_at(file, at)
    if file[at + 4..at + 8] == "IDAT".bytes { packed.extend(file[at + 8..at + 8 + size]) }
    at += size + 12
  }

  (width, height) = (number_at(file, 16), number_at(file, 20))
  Picture { width, height, bytes: unfiltered(gzip.decompress(packed, format: :zlib), width * 4) }
}

fn number_at(file: [u8], at: Int) -> Int { file.be32(at) else panic("the file is cut short") }

// Each row begins by saying how to guess a byte from its neighbors, and then has the differences.
fn unfiltered(rows: [u8], row_size: Int) -> List<u8> {
  var bytes = List<u8>()
  for row in rows.chunks(row_size + 1) {
    is_top = bytes.is_empty()
    for column, difference in row[1..] {
      left = if column < 4 { 0 } else { Int(bytes[bytes.size - 4]) }
      up = if is_top { 0 } else { Int(bytes[bytes.size - row_size]) }
      corner = if is_top or column < 4 { 0 } else { Int(bytes[bytes.size - row_size - 4]) }
      bytes.push(u8.wrap(guess(row[0], left, up, corner) + difference))
    }
  }

  bytes
}

fn guess(filter: u8, left: Int, up: Int, corner: Int) -> Int {
  match filter {
    0 => 0
    1 => left
    2 => up
    3 => (left + up) / 2
    4 => [left, up, corner].min_by(one => (left + up - corner - one).abs()) else never
    else => panic("a PNG has no such filter")
  }
}

pub fn Picture.color_at(self, x: Int, y: Int) -> TestColor {
  at = (y * @width + x) * 4
  TestColor { r: @bytes[at], g: @bytes[at + 1], b: @bytes[at + 2], a: @bytes[at + 3] }
}
