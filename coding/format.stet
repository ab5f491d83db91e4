// The format of an encoded packet, written plainly for the encoder's and the decoder's claims.

part of model

// The table for the byte at a position. The kind only matters once the position is past it.
spec fn Model.table_at(self, position: Int, kind: u8, previous: u8) -> CodeTable {
  opaque

  require position >= 0

  slot = @slot_at(position, kind).unpack()
  @tables[@contexts[slot.first_context + slot.field.read(previous)]]
}

spec fn Model.slot_at(self, position: Int, kind: u8) -> PackedSlot {
  require position >= 0

  if position <= @kind_offset { return @slots[position] }
  @slots[min(@rows[kind].first + (position - @kind_offset - 1), Int(@rows[kind].last))]
}

// The code for one of a packet's bytes.
spec fn Model.code_at(self, packet: [u8], position: Int) -> Code {
  require 0 <= position < packet.size

  kind = if position > @kind_offset { packet[@kind_offset] } else { 0 }
  previous = if position > 0 { packet[position - 1] } else { 0 }
  @table_at(position, kind, previous).codes[packet[position]]
}

// A 1 bit, and then the codes of a packet's first bytes.
spec fn Model.coded_bits(self, packet: [u8], count: Int) -> List<Bool> {
  require 0 <= count <= packet.size
  claim count < result.size <= 1 + 16 * count and result[0]

  if count == 0 { return [true] }
  code = @code_at(packet, count - 1)
  @coded_bits(packet, count - 1) + digits(code.bits, code.length)
}

// Whether `wire` is the packet's encoded form.
pub spec fn Model.is_encoding(self, packet: [u8], wire: [u8]) -> Bool {
  coded = @coded_bits(packet, packet.size)
  if coded.size > 8 * packet.size { return wire == [0] + packet }
  wire.size == (coded.size + 7) / 8 and holds(wire, wire.size, coded)
}
