// Encodes a packet.

part of model

// No packet's codes take more bits than this, so counting them can't overflow.
const most_bits = 1 << 62

// Writes the encoded packet at the start of `output`, and returns its size. `output` has to be at
// least a byte longer than the packet. The rest of it may be overwritten.
pub fn Model.encode(self, packet: [u8], edit output: [u8]) -> Size {
  require output.size > packet.size
  claim 1 <= result <= packet.size + 1
  claim @is_encoding(packet, output[..result])

  // An untagged packet can't be taken for a tagged one.
  claim if @tag is none { output[0] is not 1..=63 } by {
    decodes_back(self, packet, output[..result], 0)
  }

  claim never allocates
  claim never panics
  claim terminates

  if @tag is some(tag) { output[0] = tag }
  form_at = @tag_size()

  // Codes are stored a word at a time, so an output that's smaller than a word needs a stand-in.
  if output.size - form_at >= 8 {
    size = @write_codes(packet, edit output[form_at..])
    if size <= packet.size { return form_at + size }
  } else {
    var word = [u8(0); 8]
    size = @write_codes(packet, edit word)
    if size <= packet.size {
      output[form_at..form_at + size].copy_from(word[..size])
      return form_at + size
    }
  }

  // This replaces any tag, so that the packet grows by just one byte.
  output[0] = stored_marker
  output[1..packet.size + 1].copy_from(packet)
  packet.size + 1
}

// Returns the size of the coded form. If that's more than the output's, what it wrote is garbage.
// It has no vectors, but `simd` gives it newer processors' shifts, and registers of its own.
simd fn Model.write_codes(self, packet: [u8], edit output: [u8]) -> Int {
  require output.size >= 8
  spec coded = @coded_bits(packet, packet.size)
  claim result >= 1
  claim result == (coded.size + 7) / 8
  claim if result <= output.size and not packet.is_empty() { holds(output, result, coded) }
  claim never panics

  var writer = CodeWriter.new(coded_marker_length)
  header = packet.first_items(Int(@kind_offset) + 1)
  @write_header(header, edit writer, edit output)
  if packet.size > header.size {
    @write_body(packet[@kind_offset..], edit writer, edit output)
  }

  proof splits_at_kind(self, packet)
  writer.byte_count()
}

// Writes a packet's first bytes, up to its kind at most.
inline fn Model.write_header(self, header: [u8], edit writer: CodeWriter, edit output: [u8]) {
  require header.size <= Int(@kind_offset) + 1, output.size >= 8
  proved require writer.has_begun(output), writer.bit_count < 8
  claim writer.written == old writer.written + @run_bits(0, 0, header, header.size)
  claim writer.has_begun(output) and (header.is_empty() or writer.has_stored(output))
  claim never panics

  var previous = u8(0)
  for at, byte in header {
    invariant writer.written == old writer.written + @run_bits(0, 0, header, at)
    invariant if at > 0 {
      writer.has_stored(output) and previous == header[at - 1]
    } else {
      previous == 0
    }

    proof finds_header_code(self, header, at)
    @write_byte(@slots[at], previous, byte, edit writer, edit output)
    previous = byte
  }
}

inline fn Model.write_byte(
  self,
  slot: PackedSlot,
  previous: u8,
  byte: u8,
  edit writer: CodeWriter,
  edit output: [u8],
) {
  require output.size >= 8
  proved require slot.describes(@contexts), writer.has_begun(output)
  proved require writer.bit_count + 16 <= most_bits
  claim writer.written == old writer.written + code_bits(@table_in(slot, previous), byte)
  claim writer.has_stored(output) and writer.bit_count <= old writer.bit_count + 16
  claim never panics

  writer.write_short(Group.of(@table_for(slot, previous).codes[byte]), edit output)
}

// Writes the bytes after a message's kind.
inline fn Model.write_body(self, message: [u8], edit writer: CodeWriter, edit output: [u8]) {
  require not message.is_empty(), output.size >= 8
  proved require writer.has_stored(output), writer.bit_count + 16 * (message.size - 1) <= most_bits
  claim writer.written == old writer.written + @body_bits(message, message.size - 1)
  claim writer.has_stored(output)
  claim never panics

  row = @rows[message[0]]
  slots = @slots[row.first..Int(row.last) + 1]
  row_end = min(1 + slots.size, message.size)
  @write_after_first(
    message[..row_end],
    at => slots[at],
    edit writer,
    edit output,
    proof_only((old writer.written, message, 0)),
  )

  // The bytes past the row have a loop of their own, which needn't load a slot for each one.
  if row_end < message.size {
    (rest, last_slot) = (message[row_end - 1..], @slots[row.last])
    @write_after_first(
      rest,
      _ => last_slot,
      edit writer,
      edit output,
      proof_only((old writer.written, message, row_end - 1)),
    )
  }
}

// Writes a code for each byte but the first, which is only there to precede the second. For the
// proof, `progress` has the bits before the body, the whole message, and where `bytes` is in it.
inline fn Model.write_after_first(
  self,
  bytes: [u8],
  slot_after: fn(Size) -> PackedSlot,
  edit writer: CodeWriter,
  edit output: [u8],
  progress: ProofOnly<(List<Bool>, List<u8>, Int)>,
) {
  spec earlier = progress.0
  spec message = progress.1
  spec done = progress.2
  require not bytes.is_empty(), output.size >= 8
  proved require 0 <= done, done + bytes.size <= message.size <= Size.largest()
  proved require bytes == message[done..done + bytes.size]
  proved require every at in 0..bytes.size - 1 {
    slot_after(at) == @slot_at(@kind_offset + 1 + done + at, message[0])
  }

  proved require writer.written == earlier + @body_bits(message, done), writer.has_stored(output)
  claim writer.written == earlier + @body_bits(message, done + bytes.size - 1)
  claim writer.has_stored(output)

  var at: Size = 0
  while at < bytes.size - 4 {
    invariant at < bytes.size and writer.has_stored(output)
    invariant writer.written == earlier + @body_bits(message, done + at)

    proof {
      finds_body_code(self, message, done + at)
      finds_body_code(self, message, done + at + 1)
      finds_body_code(self, message, done + at + 2)
      finds_body_code(self, message, done + at + 3)
    }

    group = Group.of(@code_after(bytes, at, slot_after(at)))
      .then(@code_after(bytes, at + 1, slot_after(at + 1)))
      .then(@code_after(bytes, at + 2, slot_after(at + 2)))
      .then(@code_after(bytes, at + 3, slot_after(at + 3)))
    writer.write(group, edit output)
    at += 4
  }

  if at + 1 == bytes.size { return }
  proof finds_body_code(self, message, done + at)
  var rest = Group.of(@code_after(bytes, at, slot_after(at)))
  if at + 2 < bytes.size {
    proof finds_body_code(self, message, done + at + 1)
    rest = rest.then(@code_after(bytes, at + 1, slot_after(at + 1)))
    if at + 3 < bytes.size {
      proof finds_body_code(self, message, done + at + 2)
      rest = rest.then(@code_after(bytes, at + 2, slot_after(at + 2)))
    }
  }

  writer.write_short(rest, edit output)
}

// The code for the byte after the one at `at`.
inline fn Model.code_after(self, bytes: [u8], at: Size, slot: PackedSlot) -> Code {
  proved require slot.describes(@contexts), at + 1 < bytes.size
  claim never panics

  @table_for(slot, bytes[at]).codes[bytes[at + 1]]
}
