// The format of an encoded packet, written plainly for the encoder's and the decoder's claims.

part of model

// The table for the byte at a position. The kind only matters once the position is past it.
spec fn Model.table_at(self, position: Int, kind: u8, previous: u8) -> CodeTable {
  opaque

  require position >= 0

  @table_in(@slot_at(position, kind), previous)
}

spec fn Model.table_in(self, packed: PackedSlot, previous: u8) -> CodeTable {
  require packed.describes(@contexts)

  slot = packed.unpack()
  @tables[@contexts[slot.first_context + slot.field.read(previous)]]
}

spec fn Model.slot_at(self, position: Int, kind: u8) -> PackedSlot {
  require position >= 0

  if position <= @kind_offset { return @slots[position] }
  @slots[min(@rows[kind].first + (position - @kind_offset - 1), Int(@rows[kind].last))]
}

// The code for one of a packet's bytes.
spec fn Model.code_at(self, packet: [u8], position: Int) -> Code {
  require 0 <= position < packet.size

  kind = if position > @kind_offset { packet[@kind_offset] } else { 0 }
  previous = if position > 0 { packet[position - 1] } else { 0 }
  @table_at(position, kind, previous).codes[packet[position]]
}

// A 1 bit, and then the codes of a packet's first bytes.
spec fn Model.coded_bits(self, packet: [u8], count: Int) -> List<Bool> {
  require 0 <= count <= packet.size
  claim count < result.size <= 1 + 16 * count and result[0]

  if count == 0 { return [true] }
  code = @code_at(packet, count - 1)
  @coded_bits(packet, count - 1) + digits(code.bits, code.length)
}

// The codes of a run's first bytes. A run is a header or a body, and starts at a position. `before`
// is the byte that precedes it, which for a body is its kind.
spec fn Model.run_bits(self, position: Int, before: u8, run: [u8], count: Int) -> List<Bool> {
  require position >= 0, 0 <= count <= run.size
  claim count <= result.size <= 16 * count

  if count == 0 { return [] }
  previous = if count > 1 { run[count - 2] } else { before }
  code = @table_at(position + count - 1, before, previous).codes[run[count - 1]]
  @run_bits(position, before, run, count - 1) + digits(code.bits, code.length)
}

// The codes of the first bytes after a message's kind.
spec fn Model.body_bits(self, message: [u8], count: Int) -> List<Bool> {
  require 0 <= count < message.size

  @run_bits(@kind_offset + 1, message[0], message[1..], count)
}

spec fn Model.tag_bytes(self) -> List<u8> {
  if @tag is some(tag) { [tag] } else { [] }
}

// Whether `wire` has any tag, these bits, and zeros up to a whole byte.
spec fn Model.carries(self, wire: [u8], form_bits: [Bool]) -> Bool {
  size = (form_bits.size + 7) / 8
  (wire.size == @tag_size() + size and wire[..@tag_size()] == @tag_bytes())
    and holds(wire[@tag_size()..], size, form_bits)
}

// Whether `wire` is the packet's encoded form.
spec fn Model.is_encoding(self, packet: [u8], wire: [u8]) -> Bool {
  coded = @coded_bits(packet, packet.size)
  if coded.size > 8 * packet.size { return wire == [0] + packet }
  @carries(wire, coded)
}

// Whether this model has a tag, and `wire` neither starts with it nor is stored.
spec fn Model.is_foreign(self, wire: [u8]) -> Bool {
  @tag is some(tag) and wire.size > 0 and wire[0] != tag and wire[0] != 0
}

// What follows this model's tag, or all of `wire` if it doesn't start with that.
spec fn Model.form_in(self, wire: [u8]) -> [u8] {
  if wire.size > 0 and wire[0] == @tag { wire[1..] } else { wire }
}

// How far decoding has got: the bits that it has used, the last byte, and the kind once it's known.
spec data Progress { bit_count: Int, byte: u8, kind: u8 }

// Decodes so many bytes, with no shortcuts, as if zeros followed the wire for ever.
spec fn Model.progress(self, wire: [u8], count: Int) -> Progress {
  opaque

  claim result.bit_count > count and result.bit_count >= 1
  claim if count == 0 { result.bit_count == 1 and result.byte == 0 }

  if count <= 0 { return Progress { bit_count: 1, byte: 0, kind: 0 } }
  before = @progress(wire, count - 1)
  window = window_at(wire, before.bit_count)
  found = @table_at(count - 1, before.kind, before.byte).match_at(window)
  byte = u8.wrap(found.byte_in(window))
  kind = if count - 1 == @kind_offset { byte } else { before.kind }
  Progress { bit_count: before.bit_count + found.length(), byte, kind }
}

// Whether the wire has at least so many whole codes.
spec fn Model.has_codes(self, wire: [u8], count: Int) -> Bool {
  @progress(wire, count).bit_count <= 8 * wire.size
}

// Whether the bytes are what the wire's codes stand for, once `skipped` of those have been read.
spec fn Model.stand_for(self, wire: [u8], skipped: Int, bytes: [u8], count: Int) -> Bool {
  0 <= count <= bytes.size
    and every at in 0..count { bytes[at] == @progress(wire, skipped + at + 1).byte }
}

// Whether so many codes are followed by just the zeros that finish a byte.
spec fn Model.ends_after(self, wire: [u8], count: Int) -> Bool {
  end = @progress(wire, count).bit_count
  0 <= 8 * wire.size - end < 8 and every at in end..8 * wire.size { not bit_at(wire, at) }
}
