// Decodes the bundled form.

part of model

// Decodes the bundled form that's in the last `size` bytes of `encoded`. It's `simd` for the same
// reasons as read_codes.
simd fn Model.read_bundle(self, encoded: [u8], size: Size, edit output: [u8]) -> Size
    fails DecodeError {
  require @uses_starts(), encoded.size >= 8, 1 <= size <= encoded.size
  claim if succeeds { result <= output.size }

  var reader = CodeReader.new(encoded, size, bundled_marker_length)
  var count: Size = @kind_offset
  check_room(count, reader, output.size)
  @read_run(@slots[..count + 1], 0, edit reader, edit output[..count])

  before_kind = reader.byte()
  while not reader.is_at_padding() {
    decreases reader.left

    count += @read_message(before_kind, edit reader, edit output[count..])
  }

  count
}

// Returns the message's size.
inline fn Model.read_message(
  self,
  before_kind: u8,
  edit reader: CodeReader,
  edit output: [u8],
) -> Size fails DecodeError {
  require @uses_starts(), reader.held() >= 56

  kind = @read_byte(@slots[@kind_offset], before_kind, edit reader)
  body_size = @read_size(kind, edit reader)
  check_room(body_size, reader, output.size - 1)
  output[0] = kind
  row = @rows[kind]
  @read_run(@slots[row.first..Int(row.last) + 1], kind, edit reader, edit output[1..1 + body_size])
  1 + body_size
}

// Each byte takes at least a bit, so no output is too small for a size that the codes can't fill.
inline fn check_room(size: Size, reader: CodeReader, room: Int) fails DecodeError {
  if size > reader.left { fail :malformed }
  if size > room { fail :output_too_small }
}

inline fn Model.read_size(self, kind: u8, edit reader: CodeReader) -> Size fails DecodeError {
  require @uses_starts(), reader.held() >= 56

  var size = 0
  loop {
    decreases reader.left

    part = @read_byte(@size_slot(), kind, edit reader) +% @usual_sizes[kind]
    size += part
    if size > reader.left { fail :malformed }
    if part < full_part { return size }
  }
}

// Fills the output. The last of the slots serves all the bytes left.
inline fn Model.read_run(
  self,
  slots: [PackedSlot],
  previous: u8,
  edit reader: CodeReader,
  edit output: [u8],
) fails DecodeError {
  require not slots.is_empty(), reader.held() >= 56

  var byte = previous
  for at in 0..output.size {
    byte = @read_byte(slots[min(at, slots.size - 1)], byte, edit reader)
    output[at] = byte
  }
}

inline fn Model.read_byte(self, slot: PackedSlot, previous: u8, edit reader: CodeReader) -> u8
    fails DecodeError {
  require reader.held() >= 56

  reader.follow(previous)
  if not reader.read_code(@early_match(slot, reader)) { fail :malformed }
  reader.refill()
  reader.byte()
}
