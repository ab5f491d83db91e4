// Why the plain decoding in bundle_format.stet undoes the encoding there.

part of model

// Whether the wire has these bits, from a position on.
spec fn has_bits(wire: [u8], at: Int, expected: [Bool]) -> Bool {
  opaque

  every k in 0..expected.size { bit_at(wire, at + k) == expected[k] }
}

proof fn unbundles_back(model: Model, packet: [u8], starts: [Int], encoded: [u8]) {
  spec wire = model.form_in(encoded)

  require model.is_bundling(packet, starts, encoded)

  claim wire.size > 0 and 0x40 <= wire[0] < 0x80 and not model.is_foreign(encoded)
  claim model.unbundled(wire).bytes == packet and model.unbundled(wire).is_within(wire)

  header = packet[..model.kind_offset]
  header_bits = model.run_bits(0, 0, header, header.size)
  prove not bit_at(wire, 0) and bit_at(wire, 1)
  follows_run(model, wire, 2, 0, 0, header, header.size)
  follows_messages(model, wire, 2 + header_bits.size, packet, starts, 0)
}

proof fn follows_code(coder: CodeTable, wire: [u8], at: Int, byte: u8) {
  require has_bits(wire, at, code_bits(coder, byte))
  claim byte_from(coder, wire, at) == ByteReading { byte, end: at + code_bits(coder, byte).size }

  window_starts_with(wire, at, coder.codes[byte])
  code_table.match_undoes_code(coder, byte, window_at(wire, at))
}

proof fn follows_run(
  model: Model,
  wire: [u8],
  at: Int,
  position: Int,
  before: u8,
  run: [u8],
  count: Int,
) {
  require position >= 0, 0 <= count <= run.size

  spec coded = model.run_bits(position, before, run, count)

  require has_bits(wire, at, coded)
  decreases count

  claim model.run_from(wire, at, position, before, count)
    == Reading { bytes: run[..count], end: at + coded.size }

  if count > 0 {
    earlier = model.run_bits(position, before, run, count - 1)
    coder = model.table_at(position + count - 1, before, run[..count - 1].last() else before)
    follows_run(model, wire, at, position, before, run, count - 1)
    follows_code(coder, wire, at + earlier.size, run[count - 1])
  }
}

proof fn follows_size(model: Model, wire: [u8], at: Int, kind: u8, size: Int) {
  require model.uses_starts(), size >= 0

  spec end = at + model.size_bits(kind, size).size

  require has_bits(wire, at, model.size_bits(kind, size)), end <= 8 * wire.size
  decreases size

  claim model.size_from(wire, at, kind) == SizeReading { size, end }

  difference = u8(min(size, 255)) -% model.usual_sizes[kind]
  first = code_bits(model.size_table(kind), difference)
  if size >= 255 { follows_size(model, wire, at + first.size, kind, size - 255) }

  follows_code(model.size_table(kind), wire, at, difference)
}

proof fn follows_message(model: Model, wire: [u8], at: Int, before_kind: u8, message: [u8]) {
  require model.uses_starts(), message.size >= 1

  spec end = at + model.message_bits(before_kind, message).size

  require has_bits(wire, at, model.message_bits(before_kind, message)), end <= 8 * wire.size

  claim model.message_from(wire, at, before_kind) == Reading { bytes: message, end }

  (kind, body) = (message[0], message[1..])
  coder = model.table_at(model.kind_offset, 0, before_kind)
  (kind_bits, size_bits) = (code_bits(coder, kind), model.size_bits(kind, body.size))
  follows_code(coder, wire, at, kind)
  follows_size(model, wire, at + kind_bits.size, kind, body.size)
  body_at = at + kind_bits.size + size_bits.size
  follows_run(model, wire, body_at, model.kind_offset + 1, kind, body, body.size)
}

// Padding is too short for a kind's code, so a message is never taken for it.
proof fn padding_is_no_message(model: Model, wire: [u8], at: Int, before_kind: u8) {
  require model.uses_starts(), is_padding(wire, at)
  claim not model.message_from(wire, at, before_kind).is_within(wire)

  // The kind's code would start with 8 zeros.
  bits.same_top_bits(window_at(wire, at), 0, 8)

  // Such a code has at least 8 bits.
  code_table.padding_is_no_code(model.table_at(model.kind_offset, 0, before_kind))
}

proof fn unfolds_messages(model: Model, wire: [u8], at: Int, before_kind: u8) {
  require model.uses_starts()

  spec first = model.message_from(wire, at, before_kind)
  spec rest = model.messages_from(wire, first.end, before_kind)

  claim model.messages_from(wire, at, before_kind)
    == if is_padding(wire, at) {
      Reading { bytes: [], end: at }
    } else {
      Reading { bytes: first.bytes + rest.bytes, end: rest.end }
    }
}

proof fn follows_messages(
  model: Model,
  wire: [u8],
  at: Int,
  packet: [u8],
  starts: [Int],
  number: Int,
) {
  require model.can_bundle(packet, starts), 0 <= number <= starts.size + 1

  spec before_kind = if model.kind_offset > 0 { packet[model.kind_offset - 1] } else { 0 }
  spec start = model.edge(packet, starts, number)
  spec end = at + model.messages_bits(packet, starts, number).size

  require has_bits(wire, at, model.messages_bits(packet, starts, number))
  require end <= 8 * wire.size, is_padding(wire, end)
  decreases starts.size + 1 - number

  claim model.messages_from(wire, at, before_kind) == Reading { bytes: packet[start..], end }

  unfolds_messages(model, wire, at, before_kind)
  if number <= starts.size {
    message = packet[start..model.edge(packet, starts, number + 1)]
    first = model.message_bits(before_kind, message)
    follows_message(model, wire, at, before_kind, message)
    if is_padding(wire, at) { padding_is_no_message(model, wire, at, before_kind) }
    follows_messages(model, wire, at + first.size, packet, starts, number + 1)
  }
}
