// Writes codes to a packet's bits, a word at a time.

import ./code_table { Code }

// Up to four codes in a row, in the low bits of a word.
pub data Group { bits: u64, length: Int where 0 <= it <= 64 }

pub inline fn Group.of(code: Code) -> Group { Group { bits: code.bits, length: code.length } }

pub inline fn Group.then(self, code: Code) -> Group {
  require @length <= 48

  Group { bits: (@bits <<% code.length) | code.bits, length: @length + code.length }
}

pub type CodeWriter {
  recent: u64,  // The last 64 bits.
  pub readonly bit_count: Int where it >= 1,
}

// Starts with the 1 bit that marks a coded packet.
pub inline fn CodeWriter.new() -> CodeWriter { CodeWriter { recent: 1, bit_count: 1 } }

pub inline fn CodeWriter.byte_count(self) -> Int { ((@bit_count - 1) >> 3) + 1 }

// Stores the group, with zeros to finish its last byte. Once the bits overrun the output, what it
// stores is garbage.
pub inline fn CodeWriter.write(edit self, group: Group, edit output: [u8]) {
  require output.size >= 8

  var rest = group
  if group.length > 56 {
    @write_short(Group { bits: group.bits >> 8, length: group.length - 8 }, edit output)
    rest = Group { bits: group.bits & 0xff, length: 8 }
  }

  @write_short(rest, edit output)
}

// The same, for a group that fits in a word after an unfinished byte. Storing that word every time
// is faster than a branch on how full it is.
pub inline fn CodeWriter.write_short(edit self, group: Group, edit output: [u8]) {
  require output.size >= 8, group.length <= 56

  start = min(@bit_count >> 3, output.size - 8)
  @recent = (@recent <<% group.length) | group.bits
  @bit_count += group.length
  output.store_be64(start, @recent <<% ((8 * start - @bit_count) & 63))
}
