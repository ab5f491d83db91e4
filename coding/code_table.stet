// One prefix code for bytes, laid out so that encoding or decoding a byte takes a single lookup.
//
// A common byte has a code of its own, of 1 to 8 bits. Any other byte is written as the escape code
// and then its 8 bits, so every table can encode every byte.
//
// The escape code is always all zeros, and the rest of the package relies on that in two ways. An
// escaped byte's bits, read as a number, are just the byte, so they fit in an entry. And fewer than
// 8 zeros are never a whole code, so they can pad a packet, which then needs no length.

part proofs/code_table

pub const max_length = 8

// How many different windows of max_length bits there are.
const code_space = 1 << max_length

// The bytes of memory that a CodeTable takes.
pub const table_size = 2 * (256 + code_space)

pub type Length = u8 where it <= max_length

// The lengths decide the codes. A byte whose length is 0 is escaped. If they all are, the escape
// code's length is 0 too, and each byte stands for itself.
pub data Lengths { escape: Length, bytes: [Length; 256] }

// Whether the codes and the escape share out all the windows exactly.
pub spec fn Lengths.is_complete(self) -> Bool {
  (code_space >> @escape) + room_for(@bytes) == code_space
}

// How many windows the codes of these lengths take.
pub spec fn room_for(lengths: [Length]) -> Int { lengths.sum(length => span_of(length)) }

pub spec fn span_of(length: Length) -> Int {
  claim result >= 0

  if length == 0 { 0 } else { code_space >> length }
}

// The length of all that's written for one byte, including any escape code.
type FullLength = u8 where 1 <= it <= max_length + 8

pub data Code { bits: u8, length: FullLength }

// What the decoder finds for the bits at the top of a 64-bit window. Each byte's lookup waits for
// the one before it, so a match holds just what the next instructions need:
// - `shift` is how far to shift the window down, to leave the code and the 8 bits after it.
// - `flipped_bits` is what to XOR the code with, to get the byte. That's 0 for an escaped byte, so
//   an escape needs no branch.
pub data Match { shift: MatchShift, flipped_bits: u8 }

type MatchShift = u8 where 40 <= it <= 55

pub inline fn Match.length(self) -> Int { 56 - Int(@shift) }

pub type CodeTable {
  // The matches, by the next max_length bits to decode. An array of whole ones would need a scaled
  // index, and a lookup would take a cycle longer.
  shifts: [MatchShift; code_space],
  flipped_bits: [u8; code_space],

  pub readonly codes: [Code; 256],  // By the byte to encode.
}
  // The matches and the codes describe the same prefix code.
  claim agree(@shifts, @flipped_bits, @codes)
  // Its lengths are all that it takes to make it again.
  claim deal(lengths_in(@shifts[0], @codes))
    == Arrays { shifts: @shifts, flipped_bits: @flipped_bits, codes: @codes }

pub inline fn CodeTable.match_for(self, next: u8) -> Match {
  Match { shift: @shifts[next], flipped_bits: @flipped_bits[next] }
}

// The match for the bits at the top of a window.
pub spec fn CodeTable.match_at(self, window: u64) -> Match { @match_for(u8(window >> 56)) }

// The byte that a match finds in that window.
pub spec fn Match.byte_in(self, window: u64) -> u64 { (window >> 8 >> @shift) ^ u64(@flipped_bits) }

// A code has no more bits than its length says.
pub proof fn code_fits_length(coder: CodeTable, byte: u8) {
  claim u64(coder.codes[byte].bits) >> coder.codes[byte].length == 0
}

// Whatever follows a byte's code, its match gives that byte and that length.
pub proof fn match_undoes_code(coder: CodeTable, byte: u8, window: u64) {
  spec code = coder.codes[byte]

  require window >> (64 - code.length) == code.bits

  claim coder.match_at(window).length() == code.length
  claim coder.match_at(window).byte_in(window) == byte

  if code.length <= max_length { prefix_of_window(window, code.length) }
  if code.length >= 8 { escape_comes_first(window, code.length - 8) }
  shifts_add_up(window, coder.match_at(window).shift)
}

// Any bits give a byte, and those after its code make no difference.
pub proof fn match_ignores_rest(coder: CodeTable, window: u64, other: u64) {
  spec found = coder.match_at(window)

  require window >> (64 - found.length()) == other >> (64 - found.length())

  claim coder.match_at(other) == found
  claim found.byte_in(other) == found.byte_in(window) and found.byte_in(window) < 256

  shifts_add_up(window, found.shift)
  shifts_add_up(other, found.shift)
  if found.length() <= max_length {
    prefix_of_window(window, found.length())
    prefix_of_window(other, found.length())
  }

  if found.length() >= 8 { escape_comes_first(window, found.length() - 8) }
}

// A code of one bit is a 1, since the escape starts with 0.
pub proof fn one_bit_code(coder: CodeTable, byte: u8) {
  require coder.codes[byte].length == 1
  claim coder.codes[byte].bits == 1
}

// Fewer than 8 zeros are never a whole code.
pub proof fn padding_is_no_code(coder: CodeTable) { claim coder.match_at(0).length() >= 8 }

// Returns none unless the lengths make a complete code, in which any bits have exactly one meaning.
pub fn CodeTable.of(lengths: Lengths) -> CodeTable? {
  claim (result is not none) == lengths.is_complete()
  claim if result is some(made) { made.lengths() == lengths }
  claim every other: CodeTable {
    if other.lengths() == lengths { result == other }
  }

  Arrays { shifts, flipped_bits, codes } = try deal(lengths)
  CodeTable { shifts, flipped_bits, codes }
}

// A table's parts, without its claims.
data Arrays { shifts: [MatchShift; code_space], flipped_bits: [u8; code_space], codes: [Code; 256] }

fn deal(lengths: Lengths) -> Arrays? {
  claim (result is not none) == lengths.is_complete()
  claim if result is some(dealt) { agree(dealt.shifts, dealt.flipped_bits, dealt.codes) }
  claim if result is some(dealt) { lengths_in(dealt.shifts[0], dealt.codes) == lengths }
  claim never panics

  escaped_length = lengths.escape + 8
  var codes = [Code { bits: 0, length: escaped_length }; 256]
  var shifts: [MatchShift; code_space] = [56 - escaped_length; code_space]
  var flipped_bits = [u8(0); code_space]
  for byte in 0..256 {
    invariant every b in 0..256 { codes[b].length == escaped_length }
    invariant every b in 0..byte { codes[b].bits == b }

    codes[byte].bits = u8(byte)
  }

  // The escape code has the first windows. The other codes are dealt from the far end, shortest
  // first, so that each one starts at a multiple of its span.
  escape_end = code_space >> lengths.escape
  var free_end = code_space
  spec var undealt = lengths.bytes[..]
  for length in 1..max_length + 1 {
    invariant free_end == code_space - room_for(lengths.bytes) + room_for(undealt)
    invariant undealt.size == 256 and every b, own in lengths.bytes {
      undealt[b] == if own < length { 0 } else { own }
    }

    invariant escape_end <= free_end <= code_space and is_aligned(free_end, length - 1)
    invariant every b in 0..256 { has_length(codes[b], lengths, b, length - 1) }
    invariant is_dealt(shifts, flipped_bits, codes, escaped_length, free_end)

    span = code_space >> length
    proof stays_aligned(free_end, length)
    for byte in 0..256 {
      invariant free_end == code_space - room_for(lengths.bytes) + room_for(undealt)
      invariant undealt.size == 256 and every b, own in lengths.bytes {
        undealt[b] == if own < length + Int(b < byte) { 0 } else { own }
      }

      invariant escape_end <= free_end <= code_space and is_aligned(free_end, length)
      invariant every b in 0..256 {
        has_length(codes[b], lengths, b, if b < byte { length } else { length - 1 })
      }

      invariant is_dealt(shifts, flipped_bits, codes, escaped_length, free_end)

      if lengths.bytes[byte] != length { continue }
      start = free_end - span
      spec undealt = undealt.with_item_at(byte, 0)
      prove start == code_space - room_for(lengths.bytes) + room_for(undealt)
      if start < escape_end { return none }
      spec before = Arrays { shifts, flipped_bits, codes }
      codes[byte] = Code { bits: u8(start >> (max_length - length)), length: u8(length) }
      shifts[start..free_end].fill(u8(56 - length))
      flipped_bits[start..free_end].fill(u8(byte) ^ codes[byte].bits)
      proof deals_one(
        before,
        Arrays { shifts, flipped_bits, codes },
        escaped_length,
        u8(byte),
        start,
        free_end,
      )
      free_end = start
    }
  }

  if free_end == escape_end { Arrays { shifts, flipped_bits, codes } } else { none }
}

// The bits that the table spends on bytes with these counts.
pub fn CodeTable.bits_for(self, counts: [Size; 256]) -> i128 {
  claim 0 <= result <= 1 << 68

  var bits = i128(0)
  for byte, count in counts {
    invariant 0 <= bits <= byte << 60

    bits += count * @codes[byte].length
  }

  bits
}

// The lengths that the table was made from.
pub fn CodeTable.lengths(self) -> Lengths { lengths_in(@shifts[0], @codes) }

fn lengths_in(escape_shift: MatchShift, codes: [Code; 256]) -> Lengths {
  require escape_shift <= 48
  claim result.escape == 48 - escape_shift
  claim every byte, code in codes {
    result.bytes[byte]
      == if result.escape > 0 and code.length <= max_length { code.length } else { 0 }
  }

  claim never panics

  var lengths = Lengths { escape: 48 - escape_shift, bytes: [0; 256] }
  if lengths.escape == 0 { return lengths }
  for byte, code in codes {
    if code.length <= max_length { lengths.bytes[byte] = code.length }
  }

  lengths
}
