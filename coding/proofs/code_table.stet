// Why a table's matches undo its codes.

part of code_table

spec fn agree(shifts: [MatchShift; 256], flipped_bits: [u8; 256], codes: [Code; 256]) -> Bool {
  escape = 48 - Int(shifts[0])
  escape >= 0 and is_dealt(shifts, flipped_bits, codes, escape + 8, code_space >> escape)
}

// The windows before free_end are the escape's, and the rest belong to bytes' own codes.
spec fn is_dealt(
  shifts: [MatchShift; 256],
  flipped_bits: [u8; 256],
  codes: [Code; 256],
  escaped_length: Int,
  free_end: Int,
) -> Bool {
  0 <= free_end <= code_space
    and (every next in 0..free_end {
      shifts[next] == 56 - escaped_length and flipped_bits[next] == 0
    })
    // A match depends on no bits but its code's.
    and (every next in free_end..code_space {
      shifts[next] >= 48 and every other in 0..code_space {
        if prefix(other, 56 - shifts[next]) == prefix(next, 56 - shifts[next]) {
          other >= free_end
            and shifts[other] == shifts[next]
            and flipped_bits[other] == flipped_bits[next]
        }
      }
    })
    // A byte is escaped, or else every window that starts with its code matches it.
    and (every byte in 0..256 {
      code = codes[byte]
      (code.bits == byte and code.length == escaped_length)
        or (code.length <= max_length
          and code.bits <= prefix(255, code.length)
          and every next in 0..code_space {
            if prefix(next, code.length) == code.bits {
              next >= free_end
                and shifts[next] == 56 - code.length
                and flipped_bits[next] == u8(byte) ^ code.bits
            }
          })
    })
}

// Whether a byte's code has the right length, once the codes up to `longest` have been dealt.
spec fn has_length(code: Code, lengths: Lengths, byte: Int, longest: Int) -> Bool {
  require 0 <= byte < 256

  if 1 <= lengths.bytes[byte] <= longest {
    code.length == lengths.bytes[byte] and lengths.escape > 0
  } else {
    code.length == lengths.escape + 8
  }
}

// The first bits of a window of max_length bits.
spec fn prefix(next: Int, length: Int) -> Int {
  opaque
  if 0 <= length <= max_length { next >> (max_length - length) } else { 0 }
}

// Whether a code of this length can start at this window.
spec fn is_aligned(start: Int, length: Int) -> Bool {
  0 <= length <= max_length and start & ((code_space >> length) - 1) == 0
}

proof fn stays_aligned(start: Int, length: Int) {
  require 0 <= start <= code_space, 1 <= length <= max_length, is_aligned(start, length - 1)
  claim is_aligned(start, length)
}

proof fn span_shares_prefix(start: Int, end: Int, length: Int) {
  require 1 <= length <= max_length, 0 <= start, end <= code_space
  require start == end - (code_space >> length), is_aligned(end, length)
  claim is_aligned(start, length)
  claim prefix(start, length) == start >> (max_length - length)
  claim prefix(start, length) <= prefix(255, length)
  claim every next in 0..code_space {
    (prefix(next, length) == prefix(start, length)) == (start <= next < end)
  }
}

proof fn deals_one(
  before: Arrays,
  after: Arrays,
  escaped_length: Int,
  byte: u8,
  start: Int,
  end: Int,
) {
  spec code = after.codes[byte]

  require is_dealt(before.shifts, before.flipped_bits, before.codes, escaped_length, end)
  require code.length <= max_length, 0 <= start, start == end - (code_space >> code.length)
  require is_aligned(end, code.length), code.bits == start >> (max_length - code.length)
  require every other in 0..256 { other == byte or after.codes[other] == before.codes[other] }
  require every next in 0..code_space {
    after.shifts[next] == if start <= next < end { 56 - code.length } else { before.shifts[next] }
  }

  require every next in 0..code_space {
    after.flipped_bits[next]
      == if start <= next < end { byte ^ code.bits } else { before.flipped_bits[next] }
  }

  claim is_aligned(start, code.length)
  claim is_dealt(after.shifts, after.flipped_bits, after.codes, escaped_length, start)

  span_shares_prefix(start, end, code.length)
}

proof fn prefix_of_window(window: u64, length: Int) {
  require 1 <= length <= max_length
  claim prefix(Int(window >> 56), length) == window >> (64 - length)
  claim window >> (64 - length) < 256
}

proof fn escape_comes_first(window: u64, escape: Int) {
  require 0 <= escape <= max_length
  claim (window >> (56 - escape) < 256) == (window >> 56 < code_space >> escape)
}

proof fn shifts_add_up(window: u64, shift: MatchShift) {
  claim window >> 8 >> shift == window >> (8 + shift)
}
