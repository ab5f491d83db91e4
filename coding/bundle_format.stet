// The bundled form, written plainly for the encoder's and the decoder's claims.

part of model

spec fn code_bits(coder: CodeTable, byte: u8) -> List<Bool> {
  digits(coder.codes[byte].bits, coder.codes[byte].length)
}

// The table for the parts of a size.
spec fn Model.size_table(self, kind: u8) -> CodeTable {
  opaque

  @table_in(@slots[@slots.size - 1], kind)
}

spec fn Model.size_bits(self, kind: u8, size: Int) -> List<Bool> {
  require @uses_starts(), size >= 0
  decreases size
  claim 1 <= result.size <= 16 + 16 * size

  first = code_bits(@size_table(kind), u8(min(size, 255)) -% @usual_sizes[kind])
  if size < 255 { first } else { first + @size_bits(kind, size - 255) }
}

// `before_kind` is the header's last byte, or 0 if there's no header.
spec fn Model.message_bits(self, before_kind: u8, message: [u8]) -> List<Bool> {
  opaque

  require @uses_starts(), message.size >= 1
  claim result.size <= 32 * message.size

  code_bits(@table_at(@kind_offset, 0, before_kind), message[0])
    + @size_bits(message[0], message.size - 1)
    + @body_bits(message, message.size - 1)
}

// Where one of a bundle's messages begins, counting from 0. After the last comes the packet's end.
spec fn Model.edge(self, packet: [u8], starts: [Int], number: Int) -> Int {
  if number <= 0 { return @kind_offset }
  if number <= starts.size { starts[number - 1] } else { packet.size }
}

spec fn Model.can_bundle(self, packet: [u8], starts: [Int]) -> Bool {
  @uses_starts() and starts.size > 0 and are_valid(starts, @kind_offset, packet.size)
}

// The codes of the messages from one on.
spec fn Model.messages_bits(self, packet: [u8], starts: [Int], number: Int) -> List<Bool> {
  require @can_bundle(packet, starts), number >= 0
  decreases starts.size + 1 - number
  claim result.size <= 32 * (packet.size - @edge(packet, starts, number))

  if number > starts.size { return [] }
  before_kind = if @kind_offset > 0 { packet[@kind_offset - 1] } else { 0 }
  message = packet[@edge(packet, starts, number)..@edge(packet, starts, number + 1)]
  @message_bits(before_kind, message) + @messages_bits(packet, starts, number + 1)
}

spec fn Model.bundled_bits(self, packet: [u8], starts: [Int]) -> List<Bool> {
  require @can_bundle(packet, starts)

  [false, true]
    + @run_bits(0, 0, packet[..@kind_offset], @kind_offset)
    + @messages_bits(packet, starts, 0)
}

// Whether `wire` is the packet's bundled form, with these starts.
spec fn Model.is_bundling(self, packet: [u8], starts: [Int], wire: [u8]) -> Bool {
  @can_bundle(packet, starts) and @carries(wire, @bundled_bits(packet, starts))
}

// The size of what `encode` writes, apart from any tag.
spec fn Model.plain_size(self, packet: [u8]) -> Int {
  min((@coded_bits(packet, packet.size).size + 7) / 8, packet.size + 1)
}

// The size of all that `encode` writes.
spec fn Model.encoded_size(self, packet: [u8]) -> Int {
  min(@tag_size() + @plain_size(packet), packet.size + 1)
}

// Whether a packet with these starts is sent in the bundled form.
spec fn Model.should_bundle(self, packet: [u8], starts: [Int]) -> Bool {
  @can_bundle(packet, starts) and (@bundled_bits(packet, starts).size + 7) / 8 < @plain_size(packet)
}

// Some decoded bytes, and the bit after their codes. As in format.stet, zeros are taken to follow
// the wire for ever, so a wire that's cut short gives an end that's past its own.
spec data Reading { bytes: List<u8>, end: Int }

spec data ByteReading { byte: u8, end: Int }
spec data SizeReading { size: Int, end: Int }

spec fn byte_from(coder: CodeTable, wire: [u8], at: Int) -> ByteReading {
  opaque

  claim result.end > at

  window = window_at(wire, at)
  found = coder.match_at(window)
  ByteReading { byte: u8.wrap(found.byte_in(window)), end: at + found.length() }
}

// Undoes run_bits.
spec fn Model.run_from(
  self,
  wire: [u8],
  at: Int,
  position: Int,
  before: u8,
  count: Int,
) -> Reading {
  opaque

  require position >= 0, count >= 0
  decreases count
  claim result.bytes.size == count and result.end >= at + count

  if count == 0 { return Reading { bytes: [], end: at } }
  done = @run_from(wire, at, position, before, count - 1)
  coder = @table_at(position + count - 1, before, done.bytes.last() else before)
  next = byte_from(coder, wire, done.end)
  Reading { bytes: done.bytes + [next.byte], end: next.end }
}

spec fn Model.size_from(self, wire: [u8], at: Int, kind: u8) -> SizeReading {
  opaque

  require @uses_starts()
  decreases 8 * wire.size - at
  claim result.size >= 0 and result.end > at

  first = byte_from(@size_table(kind), wire, at)
  part = first.byte +% @usual_sizes[kind]
  if part < 255 or first.end > 8 * wire.size { return SizeReading { size: part, end: first.end } }
  rest = @size_from(wire, first.end, kind)
  SizeReading { size: 255 + rest.size, end: rest.end }
}

spec fn Model.message_from(self, wire: [u8], at: Int, before_kind: u8) -> Reading {
  opaque

  require @uses_starts()
  claim result.bytes.size >= 1 and result.end >= at + result.bytes.size

  kind = byte_from(@table_at(@kind_offset, 0, before_kind), wire, at)
  sized = @size_from(wire, kind.end, kind.byte)
  body = @run_from(wire, sized.end, @kind_offset + 1, kind.byte, sized.size)
  Reading { bytes: [kind.byte] + body.bytes, end: body.end }
}

// Whether all that's left, if anything, is the zeros that finish a byte.
spec fn is_padding(wire: [u8], at: Int) -> Bool {
  8 * wire.size - at < 8 and every later in at..8 * wire.size { not bit_at(wire, later) }
}

spec fn Model.messages_from(self, wire: [u8], at: Int, before_kind: u8) -> Reading {
  opaque

  require @uses_starts()
  decreases 8 * wire.size - at
  claim result.end >= at + result.bytes.size

  if is_padding(wire, at) { return Reading { bytes: [], end: at } }
  first = @message_from(wire, at, before_kind)
  rest = @messages_from(wire, first.end, before_kind)
  Reading { bytes: first.bytes + rest.bytes, end: rest.end }
}

// Decodes the bundled form, with no shortcuts.
spec fn Model.unbundled(self, wire: [u8]) -> Reading {
  opaque

  require @uses_starts()

  header = @run_from(wire, 2, 0, 0, @kind_offset)
  messages = @messages_from(wire, header.end, header.bytes.last() else 0)
  Reading { bytes: header.bytes + messages.bytes, end: messages.end }
}

spec fn Reading.is_within(self, wire: [u8]) -> Bool { @end <= 8 * wire.size }
