// Words for claims about bits, which are always counted from the highest. None of this is compiled.

// The bits past the end are zeros.
pub spec fn bit_at(bytes: [u8], at: Int) -> Bool {
  opaque

  claim if result { 0 <= at < 8 * bytes.size }

  0 <= at < 8 * bytes.size and has_bit(bytes[at / 8], 7 - at % 8)
}

// Whether the first `count` bytes hold the bits, as far as those go, and then zeros.
pub spec fn holds(bytes: [u8], count: Int, bits: [Bool]) -> Bool {
  every at in 0..8 * count { bit_at(bytes, at) == (at < bits.size and bits[at]) }
}

// A number in binary, with so many digits.
pub spec fn digits(number: u64, length: Int) -> List<Bool> {
  opaque

  require length >= 0
  claim result.size == length
  claim every k in 0..length { result[k] == has_bit(number, length - 1 - k) }

  range_list(0, length).map(k => has_bit(number, length - 1 - k))
}

// The 64 bits from a position on.
pub spec fn window_at(bytes: [u8], at: Int) -> u64 {
  opaque

  decreases 8 * bytes.size - at
  claim every k in 0..64 { has_bit(result, k) == bit_at(bytes, at + 63 - k) }
  claim if at >= 8 * bytes.size { result == 0 }

  if at >= 8 * bytes.size { return 0 }
  later = window_at(bytes, at + 1)
  proof bits_of_shift_in(later, bit_at(bytes, at))
  (later >> 1) | if bit_at(bytes, at) { u64(1) << 63 } else { 0 }
}

proof fn bits_of_shift_in(word: u64, bit: Bool) {
  claim every k in 0..64 {
    has_bit((word >> 1) | if bit { u64(1) << 63 } else { 0 }, k)
      == if k == 63 { bit } else { has_bit(word, k + 1) }
  }
}

pub proof fn same_top_bits(a: u64, b: u64, count: Int) {
  require 1 <= count <= 16
  claim if every k in 48..64 { k < 64 - count or has_bit(a, k) == has_bit(b, k) } {
    a >> (64 - count) == b >> (64 - count)
  } by bits
}

pub proof fn bits_of_shift_up(word: u64, count: Int) {
  require 0 <= count < 64
  claim every k in 0..64 { has_bit(word <<% count, k) == has_bit(word, k - count) }
}

pub proof fn bits_of_shift_down(word: u64, count: Int) {
  require 0 <= count < 64
  claim every k in 0..64 { has_bit(word >> count, k) == has_bit(word, k + count) }
}

pub proof fn bits_of_word(bytes: [u8], start: Int) {
  require 0 <= start, start + 8 <= bytes.size
  claim every at in 8 * start..8 * start + 64 {
    bit_at(bytes, at) == has_bit(bytes.load_be64(start), 8 * start + 63 - at)
  } by {
    byte_of_word(bytes, start, at / 8 - start)
  }
}

proof fn byte_of_word(bytes: [u8], start: Int, place: Int) {
  require 0 <= start, start + 8 <= bytes.size, 0 <= place < 8
  claim u8.wrap(bytes.load_be64(start) >> (56 - 8 * place)) == bytes[start + place]
}

pub proof fn bits_of_slice(bytes: [u8], from: Int, to: Int) {
  require 0 <= from <= to <= bytes.size
  claim every at in 0..8 * (to - from) {
    bit_at(bytes[from..to], at) == bit_at(bytes, 8 * from + at)
  }
}
