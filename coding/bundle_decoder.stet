// Decodes the bundled form. Each function claims to read what its plain version in
// bundle_format.stet does.

part of model

// Decodes the bundled form that's in the last `size` bytes of `encoded`. It's `simd` for the same
// reasons as read_codes.
simd fn Model.read_bundle(self, encoded: [u8], size: Size, edit output: [u8]) -> Size
    fails DecodeError {
  require @uses_starts(), encoded.size >= 8, 1 <= size <= encoded.size
  spec wire = encoded[encoded.size - size..]
  spec plain = @unbundled(wire)
  claim if succeeds { result <= output.size }
  claim if succeeds { plain.is_within(wire) and output[..result] == plain.bytes }
  claim if fails :output_too_small { output.size < min(plain.bytes.size, 8 * size) }
  claim if fails :malformed { not plain.is_within(wire) }
  claim never fails :other_model
  claim never panics
  claim terminates

  var reader = CodeReader.new(encoded, size, bundled_marker_length)
  var count: Size = @kind_offset
  check_room(count, reader, output.size)
  @read_run(@slots[..count + 1], 0, edit reader, edit output[..count], proof_only(0))

  before_kind = output[..count].last() else 0
  while not reader.is_at_padding() {
    spec rest = @messages_from(wire, reader.position(), before_kind)

    invariant count <= output.size and count <= reader.position()  // Each byte takes a bit.
    invariant plain.end == rest.end and plain.bytes == output[..count] + rest.bytes
    decreases reader.left

    count += @read_message(before_kind, edit reader, edit output[count..])
  }

  count
}

// Returns the message's size.
inline fn Model.read_message(
  self,
  before_kind: u8,
  edit reader: CodeReader,
  edit output: [u8],
) -> Size fails DecodeError {
  require @uses_starts()
  proved require reader.is_ready()
  spec plain = @message_from(old reader.wire, (old reader).position(), before_kind)
  claim if succeeds { result <= output.size and output[..result] == plain.bytes }
  claim if succeeds { reader.has_reached(old reader, plain.end) }
  claim if fails :output_too_small { output.size < min(plain.bytes.size, old reader.left) }
  claim if fails :malformed { not plain.is_within(old reader.wire) }
  claim never fails :other_model
  claim never panics

  proof finds_table(self, @kind_offset, 0, before_kind)
  kind = @read_byte(@slots[@kind_offset], before_kind, edit reader)
  body_size = @read_size(kind, edit reader)
  check_room(body_size, reader, output.size - 1)
  output[0] = kind
  row = @rows[kind]
  slots = @slots[row.first..Int(row.last) + 1]
  @read_run(slots, kind, edit reader, edit output[1..1 + body_size], proof_only(@kind_offset + 1))
  1 + body_size
}

// Each byte takes at least a bit, so a size that the codes can't fill isn't blamed on the output.
inline fn check_room(size: Int, reader: CodeReader, room: Int) fails DecodeError {
  if size > reader.left { fail :malformed }
  if size > room { fail :output_too_small }
}

inline fn Model.read_size(self, kind: u8, edit reader: CodeReader) -> Int fails DecodeError {
  require @uses_starts()
  proved require reader.is_ready()
  spec plain = @size_from(old reader.wire, (old reader).position(), kind)
  claim if succeeds {
    result == plain.size and reader.has_reached(old reader, plain.end)
  } else {
    fails :malformed and plain.end + plain.size > 8 * old reader.wire.size
  }

  claim never panics

  proof finds_size_table(self, kind)
  var size = 0
  loop {
    spec rest = @size_from(reader.wire, reader.position(), kind)

    invariant plain.end == rest.end and plain.size == size + rest.size
    decreases reader.left

    part = @read_byte(@size_slot(), kind, edit reader) +% @usual_sizes[kind]
    size += part
    if size > reader.left { fail :malformed }
    if part < full_part { return size }
  }
}

// Fills the output with a header or a body, whose first byte follows `before`. The last of the
// slots serves all the bytes left. For the proof, `position` is where the run starts.
inline fn Model.read_run(
  self,
  slots: [PackedSlot],
  before: u8,
  edit reader: CodeReader,
  edit output: [u8],
  position: ProofOnly<Int>,
) fails DecodeError {
  require not slots.is_empty()
  proved require reader.is_ready(), position >= 0
  proved require every at in 0..output.size {
    slots[min(at, slots.size - 1)] == @slot_at(position + at, before)
  }

  spec start = (old reader).position()
  spec plain = @run_from(old reader.wire, start, position, before, output.size)
  claim if succeeds {
    output == plain.bytes and reader.has_reached(old reader, plain.end)
  } else {
    fails :malformed and not plain.is_within(old reader.wire)
  }

  claim never panics

  var byte = before
  for at in 0..output.size {
    spec done = @run_from(old reader.wire, start, position, before, at)

    invariant output[..at] == done.bytes and reader.has_reached(old reader, done.end)
    invariant byte == (done.bytes.last() else before)

    proof extends_run(self, reader.wire, start, position, before, at, output.size)
    byte = @read_byte(slots[min(at, slots.size - 1)], byte, edit reader)
    output[at] = byte
  }
}

inline fn Model.read_byte(self, slot: PackedSlot, previous: u8, edit reader: CodeReader) -> u8
    fails DecodeError {
  proved require reader.is_ready(), slot.describes(@contexts)
  spec plain = byte_from(@table_in(slot, previous), old reader.wire, (old reader).position())
  claim if succeeds {
    result == plain.byte and reader.has_reached(old reader, plain.end)
  } else {
    fails :malformed and plain.end > 8 * old reader.wire.size
  }

  claim never panics

  reader.follow(previous)
  prove @table_for(slot, previous) == @table_in(slot, previous)
  proof code_reader.finds_match(reader, @table_in(slot, previous))
  if not reader.read_code(@early_match(slot, reader)) { fail :malformed }
  reader.refill()
  reader.byte()
}
