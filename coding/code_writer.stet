// Writes codes to a packet's bits, a word at a time.

part proofs/code_writer

import ./bits { bit_at, digits, holds }
import ./code_table { Code }

// Up to four codes in a row, in the low bits of a word.
pub data Group { bits: u64, length: Int where 0 <= it <= 64 }

// Whether it has no more bits than its length says.
pub spec fn Group.is_tidy(self) -> Bool { @length == 64 or @bits >> @length == 0 }

pub inline fn Group.of(code: Code) -> Group { Group { bits: code.bits, length: code.length } }

pub inline fn Group.then(self, code: Code) -> Group {
  require @length <= 48
  proved require @is_tidy(), Group.of(code).is_tidy()
  claim result.is_tidy()
  claim digits(result.bits, result.length)
    == digits(@bits, @length) + digits(code.bits, code.length)

  proof joins(@bits, Group.of(code))
  proof stays_tidy(self, Group.of(code))
  Group { bits: (@bits <<% code.length) | code.bits, length: @length + code.length }
}

pub type CodeWriter {
  recent: u64,  // The last 64 bits.
  pub readonly bit_count: Int where it >= 1,
  pub readonly written: ProofOnly<List<Bool>>,
}
  claim @written.size == @bit_count
  claim every at in max(@bit_count - 64, 0)..@bit_count {
    @written[at] == has_bit(@recent, @bit_count - 1 - at)
  }

// Whether the output has all the whole bytes so far, unless it's too short for the bits.
pub spec fn CodeWriter.has_begun(self, output: [u8]) -> Bool {
  @bit_count > 8 * output.size or holds(output, @bit_count / 8, @written)
}

// The same, for the unfinished byte too.
pub spec fn CodeWriter.has_stored(self, output: [u8]) -> Bool {
  @bit_count > 8 * output.size or holds(output, (@bit_count + 7) / 8, @written)
}

// Starts with the marker of a packet's form, which is a 1 in so many bits.
pub inline fn CodeWriter.new(marker_length: Size) -> CodeWriter {
  require 1 <= marker_length < 8

  CodeWriter { recent: 1, bit_count: marker_length, written: proof_only(digits(1, marker_length)) }
}

pub inline fn CodeWriter.byte_count(self) -> Int { ((@bit_count - 1) >> 3) + 1 }

// Stores the group, with zeros to finish its last byte. Once the bits overrun the output, what it
// stores is garbage.
pub inline fn CodeWriter.write(edit self, group: Group, edit output: [u8]) {
  require output.size >= 8
  proved require group.is_tidy(), @has_begun(output)
  claim @written == old @written + digits(group.bits, group.length)
  claim @has_stored(output)

  var rest = group
  if group.length > 56 {
    proof splits(group)
    @write_short(Group { bits: group.bits >> 8, length: group.length - 8 }, edit output)
    rest = Group { bits: group.bits & 0xff, length: 8 }
  }

  @write_short(rest, edit output)
}

// The same, for a group that fits in a word after an unfinished byte. Storing that word every time
// is faster than a branch on how full it is.
pub inline fn CodeWriter.write_short(edit self, group: Group, edit output: [u8]) {
  require output.size >= 8, group.length <= 56
  proved require group.is_tidy(), @has_begun(output)
  claim @written == old @written + digits(group.bits, group.length)
  claim @has_stored(output)

  proof joins(@recent, group)
  start = min(@bit_count >> 3, output.size - 8)
  @recent = (@recent <<% group.length) | group.bits
  @bit_count += group.length
  @written = proof_only(@written + digits(group.bits, group.length))
  output.store_be64(start, @recent <<% ((8 * start - @bit_count) & 63))
  proof if @bit_count <= 8 * output.size { stores_word(self, start, old output, output) }
}
