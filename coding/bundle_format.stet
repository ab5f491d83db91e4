// The bundled form, written plainly for the encoder's and the decoder's claims.

part of model

spec fn code_bits(coder: CodeTable, byte: u8) -> List<Bool> {
  digits(coder.codes[byte].bits, coder.codes[byte].length)
}

// The table for the parts of a size.
spec fn Model.size_table(self, kind: u8) -> CodeTable {
  opaque

  slot = @slots[@slots.size - 1].unpack()
  @tables[@contexts[slot.first_context + slot.field.read(kind)]]
}

spec fn Model.size_bits(self, kind: u8, size: Int) -> List<Bool> {
  require @uses_starts(), size >= 0
  decreases size
  claim 1 <= result.size <= 16 + 16 * size

  first = code_bits(@size_table(kind), u8(min(size, 255)) -% @usual_sizes[kind])
  if size < 255 { first } else { first + @size_bits(kind, size - 255) }
}

// `before_kind` is the header's last byte, or 0 if there's no header.
spec fn Model.message_bits(self, before_kind: u8, message: [u8]) -> List<Bool> {
  opaque

  require @uses_starts(), message.size >= 1
  claim result.size <= 32 * message.size

  code_bits(@table_at(@kind_offset, 0, before_kind), message[0])
    + @size_bits(message[0], message.size - 1)
    + @body_bits(message, message.size - 1)
}

// Where one of a bundle's messages begins, counting from 0. After the last comes the packet's end.
spec fn Model.edge(self, packet: [u8], starts: [Int], number: Int) -> Int {
  if number <= 0 { return @kind_offset }
  if number <= starts.size { starts[number - 1] } else { packet.size }
}

spec fn Model.can_bundle(self, packet: [u8], starts: [Int]) -> Bool {
  @uses_starts() and starts.size > 0 and are_valid(starts, @kind_offset, packet.size)
}

// The codes of the messages from one on.
spec fn Model.messages_bits(self, packet: [u8], starts: [Int], number: Int) -> List<Bool> {
  require @can_bundle(packet, starts), number >= 0
  decreases starts.size + 1 - number
  claim result.size <= 32 * (packet.size - @edge(packet, starts, number))

  if number > starts.size { return [] }
  before_kind = if @kind_offset > 0 { packet[@kind_offset - 1] } else { 0 }
  message = packet[@edge(packet, starts, number)..@edge(packet, starts, number + 1)]
  @message_bits(before_kind, message) + @messages_bits(packet, starts, number + 1)
}

spec fn Model.bundled_bits(self, packet: [u8], starts: [Int]) -> List<Bool> {
  require @can_bundle(packet, starts)

  [false, true]
    + @run_bits(0, 0, packet[..@kind_offset], @kind_offset)
    + @messages_bits(packet, starts, 0)
}

// Whether `wire` is the packet's bundled form, with these starts.
spec fn Model.is_bundling(self, packet: [u8], starts: [Int], wire: [u8]) -> Bool {
  if not @can_bundle(packet, starts) { return false }
  bundled = @bundled_bits(packet, starts)
  wire.size == (bundled.size + 7) / 8 and holds(wire, wire.size, bundled)
}

// The size of what `encode` writes.
spec fn Model.plain_size(self, packet: [u8]) -> Int {
  min((@coded_bits(packet, packet.size).size + 7) / 8, packet.size + 1)
}

// Whether a packet with these starts is sent in the bundled form.
spec fn Model.should_bundle(self, packet: [u8], starts: [Int]) -> Bool {
  @can_bundle(packet, starts) and (@bundled_bits(packet, starts).size + 7) / 8 < @plain_size(packet)
}
