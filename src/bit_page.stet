// Writes numbers into zeroed bytes, highest bit first, as cursor/bits reads them. That module's own
// writer doesn't claim which bits it wrote, so nothing could be proved to read back.
import cursor/bits { bit_at, number_at }

pub spec fn is_blank_from(bytes: [u8], start: Int) -> Bool {
  every at in start..8 * bytes.size { bit_at(bytes, at) == 0 }
}

pub spec fn agree_before(a: [u8], b: [u8], end: Int) -> Bool {
  every at in 0..end { bit_at(a, at) == bit_at(b, at) }
}

pub proof fn same_bits_make_the_same_number(a: [u8], b: [u8], start: Int, width: Int) {
  require start >= 0, agree_before(a, b, start + width)
  claim number_at(a, start, width) == number_at(b, start, width)
}

proof fn one_bit_is_set(byte: u8, place: Int, bit: u8) {
  require 0 <= place < 8, bit <= 1
  claim every other in 0..8 {
    other == place or Int((byte | (bit << place)) >> other) % 2 == Int(byte >> other) % 2
  } by bits
}

inline fn put_bit(edit bytes: [u8], position: Size, bit: u8) {
  proved require bit <= 1 and position < 8 * bytes.size and bit_at(bytes, position) == 0
  claim bit_at(bytes, position) == bit
  claim every at in 0..8 * bytes.size {
    at == position or bit_at(bytes, at) == bit_at(old bytes, at)
  }

  proof one_bit_is_set(bytes[position / 8], 7 - position % 8, bit)
  bytes[position / 8] |= bit << (7 - position % 8)
}

pub inline fn put(edit bytes: [u8], start: Size, value: Size, width: Size) {
  proved require width <= 32 and value < 1 << width
  proved require start + width <= 8 * bytes.size and is_blank_from(bytes, start)
  claim number_at(bytes, start, width) == value
  claim agree_before(old bytes, bytes, start) and is_blank_from(bytes, start + width)

  for done in 0..width {
    invariant number_at(bytes, start, done) == value >> (width - done)
    invariant agree_before(old bytes, bytes, start) and is_blank_from(bytes, start + done)

    spec before = bytes
    put_bit(edit bytes, start + done, u8((value >> (width - 1 - done)) & 1))
    proof same_bits_make_the_same_number(before, bytes, start, done)
  }
}
