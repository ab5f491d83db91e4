// Why the reader's window always shows the bits that come next.

part of code_reader

// The bits past the end make no difference to whether a code is whole, or to its match if it is.
pub proof fn finds_match(reader: CodeReader, coder: CodeTable) {
  spec found = coder.match_for(reader.next)
  spec right = coder.match_at(reader.ahead())

  require reader.held() >= 16

  claim reader.byte_for(found) < 256
  claim if min(found.length(), right.length()) <= reader.left {
    found == right and reader.byte_for(found) == right.byte_in(reader.ahead())
  }

  code_table.match_ignores_rest(coder, reader.window, reader.window)
  if found.length() <= reader.left {
    bits.same_top_bits(reader.window, reader.ahead(), found.length())
    code_table.match_ignores_rest(coder, reader.window, reader.ahead())
  }

  if right.length() <= reader.left {
    bits.same_top_bits(reader.window, reader.ahead(), right.length())
    code_table.match_ignores_rest(coder, reader.ahead(), reader.window)
  }
}

proof fn loads_word(bytes: [u8], wire: [u8], from_end: Int) {
  require 8 <= bytes.size <= Size.max_items(), -16 <= from_end <= wire.size <= bytes.size
  require wire == bytes[bytes.size - wire.size..]
  claim shows(word_at(bytes, from_end), 64, wire, 8 * from_end)

  if from_end > 0 {
    start = max(from_end, 8)
    bits.bits_of_slice(bytes, bytes.size - wire.size, bytes.size)
    bits.bits_of_word(bytes, bytes.size - start)

    // The shift is under 64, so its mask changes nothing.
    prove (8 * (start - from_end)) & 63 == 8 * (start - from_end)

    // It drops the bytes that come before the wanted ones.
    bits.bits_of_shift_up(bytes.load_be64(bytes.size - start), 8 * (start - from_end))
  }
}

proof fn fills(window: u64, word: u64, held: Int, wire: [u8], left: Int) {
  require 8 <= held < 64, shows(window, held, wire, left), shows(word, 64, wire, left - held)
  claim shows(window | (word >> held), 64, wire, left)
  claim (window | (word >> held)) >> 56 == window >> 56 by bits
}

proof fn run_is_ones(window: u64, limit: RunLimit, previous: u64) {
  spec run = (~window | limit | (0 -% previous)).leading_zeros()
  claim run <= longest_run
  claim if run > 0 and previous < 256 { previous == 0 and limit != no_runs } by bits
  claim every k in 56..64 { k < 64 - run or has_bit(window, k) } by bits
}
