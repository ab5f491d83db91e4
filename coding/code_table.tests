fn lengths_of(escape: Length, first_bytes: [Length]) -> Lengths {
  var lengths = Lengths { escape, bytes: [0; 256] }
  for byte, length in first_bytes { lengths.bytes[byte] = length }
  lengths
}

// Grows a complete code from the escape code alone. Each split gives half of an existing code's
// room to a new byte.
fn grown_lengths(splits: [(u8, u8)]) -> Lengths {
  var lengths = lengths_of(0, []), coded = List<u8>()
  for (choice, byte) in splits {
    at = Int(choice) % (coded.size + 1)
    length = if at == coded.size { lengths.escape } else { lengths.bytes[coded[at]] }
    if coded.has(byte) or length == max_length { continue }
    if at == coded.size { lengths.escape += 1 } else { lengths.bytes[coded[at]] += 1 }
    lengths.bytes[byte] = length + 1
    coded.push(byte)
  }

  lengths
}

fn spelling(code: Code) -> Text { Int(code.bits).to_radix(2, code.length) }

// The byte that a match gives, for a code whose bits are this number.
fn byte_of(found: Match, code: Int) -> u8 { found.flipped_bits ^ u8(code) }

test "the codes, worked by hand" {
  made = CodeTable.of(lengths_of(2, [3, 1, 3])) else panic("the code is complete")
  expect made.codes[..4].map(spelling) == ["011", "1", "010", "0000000011"]
}

test "with no codes of their own, bytes stand for themselves" {
  made = CodeTable.of(lengths_of(0, [])) else panic("the code is complete")
  for byte in 0..256 {
    expect made.codes[byte] == Code { bits: u8(byte), length: 8 }
    found = made.match_for(u8(byte))
    expect found.length() == 8 and byte_of(found, byte) == byte
  }
}

test "lengths that leave a gap or overlap are refused" {
  expect CodeTable.of(lengths_of(1, [])) is none
  expect CodeTable.of(lengths_of(1, [2])) is none
  expect CodeTable.of(lengths_of(1, [1, 8])) is none
  expect CodeTable.of(lengths_of(0, [8])) is none
}

test "a window matches the one code that it starts with" (splits: List<(u8, u8)>) {
  lengths = grown_lengths(splits)
  made = CodeTable.of(lengths) else panic("the code is complete")
  expect made.lengths() == lengths
  for window in 0..256 {
    found = made.match_for(u8(window))
    if window >> (8 - lengths.escape) == 0 {
      expect found.length() == lengths.escape + 8 and byte_of(found, 77) == 77
    } else {
      code = window >> (8 - found.length())
      expect found.length() == lengths.bytes[byte_of(found, code)]
      expect made.codes[byte_of(found, code)].bits == code
    }
  }

  for byte, code in made.codes {
    if lengths.bytes[byte] == 0 {
      expect code == Code { bits: u8(byte), length: lengths.escape + 8 }
    } else {
      expect code.length == lengths.bytes[byte]
      expect byte_of(made.match_for(code.bits << (8 - code.length)), code.bits) == byte
    }
  }
}
