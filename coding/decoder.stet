// Decodes a packet.
//
// A byte's lookup needs the length of the code before it, and often that byte too. So the time goes
// on that chain of lookups, and on branches that the processor can't predict. The loops here keep
// the chain short, and branch on the slots, which are known early, but never on the bytes.

part of model

// `malformed` means that no packet encodes to these bytes.
pub type DecodeError = malformed | output_too_small

DecodeError is Shown {
  fn text(self) -> Text {
    match self {
      :malformed => "the bytes aren't a packet that this model encoded"
      :output_too_small => "the decoded packet doesn't fit in the output"
    }
  }
}

// Writes the original packet at the start of `output`, and returns its size. There's no checksum,
// so damaged bytes, or those from another model, may decode to a wrong packet.
pub fn Model.decode(self, encoded: [u8], edit output: [u8]) -> Size fails DecodeError {
  claim if succeeds { result <= output.size }
  claim never allocates
  claim never panics
  claim terminates

  first = encoded.first() else fail :malformed
  if first == stored_marker {
    packet = encoded[1..]
    if packet.size > output.size { fail :output_too_small }
    output[..packet.size].copy_from(packet)
    return packet.size
  }

  if first < 0x80 { fail :malformed }

  // Codes are loaded a word at a time, so less than a word has to be padded.
  if encoded.size >= 8 { return @read_codes(encoded, encoded.size, edit output) }
  var word = [u8(0); 8]
  word.store_le64(0, encoded.load_le64_padded() <<% (64 - 8 * encoded.size))
  @read_codes(word, encoded.size, edit output)
}

// Decodes the coded form that's in the last `size` bytes of `encoded`. It has no vectors, but
// `simd` gives it newer processors' shifts, and registers of its own.
simd fn Model.read_codes(self, encoded: [u8], size: Size, edit output: [u8]) -> Size
    fails DecodeError {
  require encoded.size >= 8, 1 <= size <= encoded.size
  claim if succeeds { result <= output.size }

  var reader = CodeReader.new(encoded, size)
  count = @read_packet(edit reader, edit output) else fail :output_too_small
  if not reader.is_at_padding() { fail :malformed }
  count
}

// Reads all the whole codes, and returns their count, or none if the output is too small for them.
inline fn Model.read_packet(self, edit reader: CodeReader, edit output: [u8]) -> Size? {
  require reader.held() >= 56

  row_start = Int(@kind_offset) + 1
  for at in 0..row_start {
    invariant reader.held() >= 56 and at <= output.size

    if not reader.read_code(@match_after(@slots[at], reader)) { return at }
    if at >= output.size { return none }
    output[at] = reader.byte()
    reader.refill()
  }

  // If the output ends before the row does, read_rest only finds out whether another code follows.
  row = @rows[reader.byte()]
  row_size = min(Int(row.last) - row.first, output.size - row_start)
  row_end = row_start + row_size
  count =
    @read_row(@slots[row.first..row.first + row_size], edit reader, edit output[row_start..row_end])
  if count < row_size { return row_start + count }
  row_end + try @read_rest(@slots[row.first + row_size], edit reader, edit output[row_end..])
}

// Reads a byte for each slot, until the codes end, and returns the count.
inline fn Model.read_row(
  self,
  slots: [PackedSlot],
  edit reader: CodeReader,
  edit output: [u8],
) -> Size {
  require output.size == slots.size, reader.held() >= 56
  proved require every slot in slots { slot.describes(@contexts) }

  var at: Size = 0
  loop {
    // The window holds three of the longest codes. As a loop, they take several percent longer.
    if at >= slots.size { break }
    if not reader.read_code(@early_match(slots[at], reader)) { return at }
    output[at] = reader.byte()
    at += 1

    if at >= slots.size { break }
    if not reader.read_code(@early_match(slots[at], reader)) { return at }
    output[at] = reader.byte()
    at += 1

    if at >= slots.size { break }
    if not reader.read_code(@early_match(slots[at], reader)) { return at }
    output[at] = reader.byte()
    at += 1

    reader.refill()
  }

  slots.size
}

// The match for the next code, whose table depends on the byte before it.
inline fn Model.match_after(self, slot: PackedSlot, reader: CodeReader) -> Match {
  @table_for(slot, reader.previous).match_for(reader.next)
}

// Gives what match_after does. But most slots have just one or two tables, and those can be found
// without waiting for the preceding byte's context, which takes about half as long.
inline fn Model.early_match(self, slot: PackedSlot, reader: CodeReader) -> Match {
  proved require slot.describes(@contexts)
  claim result == @match_after(slot, reader)

  first = Int(slot.first_context)
  if slot.has_one_table() { return @tables[@contexts[first]].match_for(reader.next) }
  if not slot.has_two_tables() { return @match_after(slot, reader) }

  first_table = @tables[@contexts[first]]
  other_table = @tables[@contexts[first + slot.mask]]
  chosen = if slot.field_of(reader.previous) == 0 { first_table } else { other_table }
  chosen.match_for(reader.next)
}

const chunk_size = 128

// A chunk has room past its size for two more codes and their runs.
const chunk_room = chunk_size + 2 * (1 + longest_run)

// Reads all the remaining codes with one slot, and returns their count, or none if the output is
// too small. A zero is often followed by more, with a code of one bit each, and those are read at
// once. The bytes go to a chunk that starts as zeros, so that a run needn't be written.
inline fn Model.read_rest(
  self,
  slot: PackedSlot,
  edit reader: CodeReader,
  edit output: [u8],
) -> Size? {
  run_limit = if @table_for(slot, 0).codes[0].length == 1 { full_runs } else { no_runs }
  var count: Size = 0
  loop {
    decreases reader.left

    var chunk = [u8(0); chunk_room]
    filled = @read_chunk(slot, run_limit, edit reader, edit chunk)

    // The last run may have counted bits that are past the end.
    size = filled + min(reader.left, 0)
    if size > output.size - count { return none }
    output[count..count + size].copy_from(chunk[..size])
    count += size
    if size < chunk_size or reader.left <= 0 { return count }
  }
}

// Reads codes until they end or there are chunk_size bytes, and returns the count.
inline fn Model.read_chunk(
  self,
  slot: PackedSlot,
  run_limit: RunLimit,
  edit reader: CodeReader,
  edit chunk: [u8; chunk_room],
) -> Size {
  spec left_before = reader.left
  var at: Size = 0
  while at < chunk_size {
    invariant at <= left_before - reader.left  // Each byte takes at least a bit.

    reader.refill()
    for _ in 0..2 {
      if not reader.read_code(@match_after(slot, reader)) { return at }
      chunk[at] = reader.byte()
      at += 1 + reader.read_zeros(run_limit)
    }
  }

  at
}
