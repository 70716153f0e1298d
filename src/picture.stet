// Reads a picture in the PBM format, plain (P1) or raw (P4). Its black pixels are forest.
import ./grid { Length }

// `rows` is packed as in a raw PBM: each row fills whole bytes, from their highest bits.
pub type Picture { pub readonly width: Length, pub readonly height: Length, rows: List<u8> }

pub table Problem | message: Str {
  not_pbm         | "it isn't a PBM picture"
  bad_size        | "its width or height is missing or out of range"
  wrong_length    | "it doesn't have as many pixels as its header says"
}

const digits = ascii_set("0123456789")
const line_ends = ascii_set("\r\n")

pub spec fn Picture.is_black(self, x: Int, y: Int) -> Bool {
  0 <= x
    and @rows.get(y * @width.ceil_div(8) + x / 8) is some(byte)
    and ((byte >> (7 - x % 8)) & 1) == 1
}

pub fn Picture.is_forest(self, x: Size, y: Size) -> Bool {
  claim result == @is_black(x, y)

  ((@rows[y * @width.ceil_div(8) + x / 8] >> (7 - x % 8)) & 1) == 1
}

// Takes the top left corner of `forest`, whose rows are `row_size` cells long.
pub fn Picture.of(width: Length, height: Length, forest: [Bool], row_size: Length) -> Picture {
  require width <= row_size, height * row_size <= forest.size

  claim result.width == width and result.height == height
  claim every y in 0..height {
    every x in 0..width { result.is_black(x, y) == forest[y * row_size + x] }
  }

  row_bytes = width.ceil_div(8)
  rows = List.filled_by(row_bytes * height, at => {
    (y, x) = (at / row_bytes, at % row_bytes * 8)
    byte_of(forest[y * row_size + x..y * row_size + min(x + 8, width)])
  })

  Picture { width, height, rows }
}

fn byte_of(pixels: [Bool]) -> u8 {
  require pixels.size <= 8

  claim every at, pixel in pixels { (((result >> (7 - at)) & 1) == 1) == pixel }

  var byte: u8 = 0
  for at in 0..8 { byte = 2 * byte + u8(pixels.get(at) == true) }
  byte
}

pub fn parse(input: [u8]) -> Picture {
  is_plain = input.starts_with("P1")
  if not is_plain and not input.starts_with("P4") { fail Problem.not_pbm }
  (width, after_width) = read_length(input[2..])
  (height, rest) = read_length(after_width)
  if is_plain {
    return Picture { width, height, rows: pack(rest, width, height) }
  }

  // One blank ends the header, since the pixels' bytes may look like more of them.
  pixels = skip_comment(rest)
  if pixels.size != 1 + width.ceil_div(8) * height { fail Problem.wrong_length }
  if not pixels[0].is_space() { fail Problem.not_pbm }
  Picture { width, height, rows: pixels[1..] }
}

// Returns the number, and what follows it.
fn read_length(text: [u8]) -> (Length, [u8]) {
  rest = skip_blanks(text)
  end = rest.skip(0, digits)
  number = rest[..end].to_int() else fail Problem.bad_size
  length = Length.of(number) else fail Problem.bad_size
  (length, rest[end..])
}

fn pack(text: [u8], width: Length, height: Length) -> List<u8> {
  var rows = List<u8>(), rest = text
  for _ in 0..height {
    for x in 0..width {
      rest = skip_blanks(rest)
      pixel = rest.first() else fail Problem.wrong_length
      if pixel is not '0' | '1' { fail Problem.not_pbm }
      if x % 8 == 0 { rows.push(0) }
      rows[rows.size - 1] |= (pixel - '0') << (7 - x % 8)
      rest = rest[1..]
    }
  }

  if not skip_blanks(rest).is_empty() { fail Problem.wrong_length }
  rows
}

fn skip_blanks(text: [u8]) -> [u8] {
  var rest = text.trim_start()
  while rest.starts_with("#") { rest = skip_comment(rest).trim_start() }
  rest
}

fn skip_comment(text: [u8]) -> [u8] {
  if text.starts_with("#") { text[text.find_in(line_ends) else text.size..] } else { text }
}
