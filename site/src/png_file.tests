// Reads the pixels of a PNG that a canvas has made, since Stet comes with no decoder here.
import codec
import ./inflate { inflated }

// `rows` has each row's filter, and then `channels` bytes for each of its pixels.
pub type Png { pub readonly width: Int, pub readonly height: Int, channels: Int, rows: List<u8> }
pub data Rgb { r: Int, g: Int, b: Int }

pub fn Png.new(file: [u8]) -> Png {
  expect file[1..4] == "PNG".bytes

  // It has eight bits to a channel, is in color, and isn't interlaced.
  expect file[24] == 8 and file[25] is 2 | 6 and file[28] == 0
  var packed = List<u8>(), at = 8
  while at < file.size {
    size = number_at(file, at)
    if file[at + 4..at + 8] == "IDAT".bytes { packed.extend(file[at + 8..at + 8 + size]) }
    at += size + 12
  }

  (width, height) = (number_at(file, 16), number_at(file, 20))
  channels = if file[25] == 6 { 4 } else { 3 }
  var rows = inflated(packed)
  expect rows.size == height * (1 + width * channels)
  unfilter(edit rows, 1 + width * channels, channels)
  Png { width, height, channels, rows }
}

pub fn Png.color_at(self, x: Int, y: Int) -> Rgb {
  require 0 <= x < @width and 0 <= y < @height

  at = y * (1 + @width * @channels) + 1 + x * @channels
  Rgb { r: @rows[at], g: @rows[at + 1], b: @rows[at + 2] }
}

fn number_at(file: [u8], at: Int) -> Int { file.be32(at) else panic("the file is cut short") }

// Each byte was saved as its difference from a guess, which is made from its neighbors.
fn unfilter(edit rows: List<u8>, stride: Int, channels: Int) {
  for start in 0..rows.size by stride {
    filter = rows[start]
    for at in start + 1..start + stride {
      (has_left, has_above) = (at - channels > start, start > 0)
      left = if has_left { Int(rows[at - channels]) } else { 0 }
      above = if has_above { Int(rows[at - stride]) } else { 0 }
      guess = match filter {
        0 => 0
        1 => left
        2 => above
        3 => (left + above) / 2
        else => paeth(
          left,
          above,
          if has_left and has_above { Int(rows[at - stride - channels]) } else { 0 },
        )
      }

      rows[at] = u8.wrap(Int(rows[at]) + guess)
    }
  }
}

fn paeth(left: Int, above: Int, corner: Int) -> Int {
  aim = left + above - corner
  (off_left, off_above, off_corner) =
    ((aim - left).abs(), (aim - above).abs(), (aim - corner).abs())
  if off_left <= min(off_above, off_corner) {
    left
  } else if off_above <= off_corner {
    above
  } else {
    corner
  }
}

test "a picture whose five rows each have a different filter is read back" {
  base64 = "iVBORw0KGgoAAAANSUhEUgAAAAIAAAAFCAIAAADg0arLAAAAKklEQVR4nGM4wcDQxPyL"
    + "8aKGzS7mX0ycFTZAxFwmUfHomTQLp4QNJ/MvAMkDCwSWlNHtAAAAAElFTkSuQmCC"
  png = Png(codec.from_base64(base64) else panic("it isn't base64"))
  expect (png.width, png.height) == (2, 5)
  (x, y) = (each(0..2), each(0..5))
  expect png.color_at(x, y)
    == Rgb { r: 200 - x * 70 + y * 9, g: (y * y * 40 + x * 3) % 256, b: (x * 250 + y * 60) % 256 }
}
