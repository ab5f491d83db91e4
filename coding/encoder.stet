// Encodes a packet.

part of model

// Writes the encoded packet at the start of `output`, and returns its size. `output` has to be at
// least a byte longer than the packet. The rest of it may be overwritten.
pub fn Model.encode(self, packet: [u8], edit output: [u8]) -> Size {
  require output.size > packet.size
  claim 1 <= result <= packet.size + 1
  claim @is_encoding(packet, output[..result])
  claim never allocates
  claim never panics
  claim terminates

  // Codes are stored a word at a time, so an output that's smaller than a word needs a stand-in.
  if output.size >= 8 {
    size = @write_codes(packet, edit output)
    if size <= packet.size { return size }
  } else {
    var word = [u8(0); 8]
    size = @write_codes(packet, edit word)
    if size <= packet.size {
      output[..size].copy_from(word[..size])
      return size
    }
  }

  output[0] = stored_marker
  output[1..packet.size + 1].copy_from(packet)
  packet.size + 1
}

// Returns the size of the coded form. If that's more than the output's, what it wrote is garbage.
// It has no vectors, but `simd` gives it newer processors' shifts, and registers of its own.
simd fn Model.write_codes(self, packet: [u8], edit output: [u8]) -> Int {
  require output.size >= 8
  spec coded = @coded_bits(packet, packet.size)
  claim result >= 1
  claim result == (coded.size + 7) / 8
  claim if result <= output.size and not packet.is_empty() { holds(output, result, coded) }

  var writer = CodeWriter.new(), previous = u8(0)
  header = packet.first_items(Int(@kind_offset) + 1)
  for at, byte in header {
    invariant writer.written == @coded_bits(packet, at) and writer.has_begun(output)
    invariant if at > 0 {
      writer.has_stored(output) and previous == packet[at - 1]
    } else {
      previous == 0
    }

    proof finds_code(self, packet, at)
    writer.write_short(Group.of(@table_for(@slots[at], previous).codes[byte]), edit output)
    previous = byte
  }

  if packet.size == header.size { return writer.byte_count() }
  row = @rows[previous]
  slots = @slots[row.first..Int(row.last) + 1]
  row_end = min(header.size + slots.size, packet.size)
  in_row = packet[@kind_offset..row_end]
  @write_after_first(
    in_row,
    at => slots[at],
    edit writer,
    edit output,
    proof_only((packet, header.size)),
  )

  // The bytes past the row have a loop of their own, which needn't load a slot for each one.
  if row_end < packet.size {
    (rest, last_slot) = (packet[row_end - 1..], @slots[row.last])
    @write_after_first(
      rest,
      _ => last_slot,
      edit writer,
      edit output,
      proof_only((packet, row_end)),
    )
  }

  writer.byte_count()
}

// Writes a code for each byte but the first, which is only there to precede the second. For the
// proof, `progress` has the whole packet and how many of its bytes have been written.
inline fn Model.write_after_first(
  self,
  bytes: [u8],
  slot_after: fn(Size) -> PackedSlot,
  edit writer: CodeWriter,
  edit output: [u8],
  progress: ProofOnly<(List<u8>, Int)>,
) {
  spec packet = progress.0
  spec done = progress.1
  require not bytes.is_empty(), output.size >= 8
  proved require @kind_offset < done, done - 1 + bytes.size <= packet.size <= 1 << 56
  proved require bytes == packet[done - 1..done - 1 + bytes.size]
  proved require every at in 0..bytes.size - 1 {
    slot_after(at) == @slot_at(done + at, packet[@kind_offset])
  }

  proved require writer.written == @coded_bits(packet, done), writer.has_stored(output)
  claim writer.written == @coded_bits(packet, done - 1 + bytes.size)
  claim writer.has_stored(output)

  var at: Size = 0
  while at < bytes.size - 4 {
    invariant at < bytes.size and writer.has_stored(output)
    invariant writer.written == @coded_bits(packet, done + at)

    proof {
      finds_code(self, packet, done + at)
      finds_code(self, packet, done + at + 1)
      finds_code(self, packet, done + at + 2)
      finds_code(self, packet, done + at + 3)
    }

    group = Group.of(@code_after(bytes, at, slot_after(at)))
      .then(@code_after(bytes, at + 1, slot_after(at + 1)))
      .then(@code_after(bytes, at + 2, slot_after(at + 2)))
      .then(@code_after(bytes, at + 3, slot_after(at + 3)))
    writer.write(group, edit output)
    at += 4
  }

  if at + 1 == bytes.size { return }
  proof finds_code(self, packet, done + at)
  var rest = Group.of(@code_after(bytes, at, slot_after(at)))
  if at + 2 < bytes.size {
    proof finds_code(self, packet, done + at + 1)
    rest = rest.then(@code_after(bytes, at + 1, slot_after(at + 1)))
    if at + 3 < bytes.size {
      proof finds_code(self, packet, done + at + 2)
      rest = rest.then(@code_after(bytes, at + 2, slot_after(at + 2)))
    }
  }

  writer.write_short(rest, edit output)
}

// The code for the byte after the one at `at`.
inline fn Model.code_after(self, bytes: [u8], at: Size, slot: PackedSlot) -> Code {
  @table_for(slot, bytes[at]).codes[bytes[at + 1]]
}
