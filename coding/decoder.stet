// Decodes a packet.
//
// A byte's lookup needs the length of the code before it, and often that byte too. So the time goes
// on that chain of lookups, and on branches that the processor can't predict. The loops here keep
// the chain short, and branch on the slots, which are known early, but never on the bytes.

part of model

// `malformed` means that no packet encodes to these bytes. Only a tagged model gives `other_model`,
// for a packet that has another tag or was coded with none.
pub type DecodeError = malformed | output_too_small | other_model

DecodeError is Shown {
  fn text(self) -> Text {
    match self {
      :malformed => "the bytes aren't a packet that this model encoded"
      :output_too_small => "the decoded packet doesn't fit in the output"
      :other_model => "the packet is another model's"
    }
  }
}

// Writes the original packet at the start of `output`, and returns its size. There's no checksum,
// so damaged bytes, or those from another model whose tag is no different, may give a wrong packet.
pub fn Model.decode(self, encoded: [u8], edit output: [u8]) -> Size fails DecodeError {
  spec wire = @form_in(encoded)
  claim if succeeds { result <= output.size }

  // Another model's packet is refused, whatever the output's size.
  claim (fails :other_model) == @is_foreign(encoded)
  claim if fails :other_model { output == old output }

  // A packet's encoding gives that packet, unless it doesn't fit.
  claim every packet: List<u8> {
    if @is_encoding(packet, encoded) {
      if packet.size <= output.size {
        succeeds and output[..result] == packet
      } else {
        fails :output_too_small
      }
    }
  } by {
    decodes_back(self, packet, encoded, output.size)
  }

  // So does its bundled form, with any starts.
  claim every packet: List<u8> {
    every starts: List<Int> {
      if @is_bundling(packet, starts, encoded) {
        if packet.size <= output.size {
          succeeds and output[..result] == packet
        } else {
          fails :output_too_small
        }
      }
    }
  } by {
    unbundles_back(self, packet, starts, encoded)
  }

  // Whatever the bytes are, the shortcuts give what a plain decoding does.
  claim match wire.first() {
    _ if @is_foreign(encoded) => fails :other_model
    some(0) => if wire.size - 1 <= output.size {
      succeeds and output[..result] == wire[1..]
    } else {
      fails :output_too_small
    }
    some(0x80..=0xff) => if succeeds {
      @stand_for(wire, 0, output, result) and @ends_after(wire, result)
    } else if fails :output_too_small {
      @has_codes(wire, output.size + 1)
    } else {
      every count: Size { not @ends_after(wire, count) }
    }
    some(0x40..=0x7f) if @uses_starts() => if succeeds {
      @unbundled(wire).is_within(wire) and output[..result] == @unbundled(wire).bytes
    } else if fails :output_too_small {
      output.size < min(@unbundled(wire).bytes.size, 8 * wire.size)
    } else {
      not @unbundled(wire).is_within(wire)
    }
    else => fails :malformed
  }

  claim never allocates
  claim never panics
  claim terminates

  form = @without_tag(encoded)
  first = form.first() else fail :malformed
  if first == stored_marker {
    packet = form[1..]
    if packet.size > output.size { fail :output_too_small }
    output[..packet.size].copy_from(packet)
    return packet.size
  }

  is_bundled = first < 0x80
  if is_bundled and (first < 0x40 or not @uses_starts()) { fail :malformed }

  // Codes are loaded a word at a time, so less than a word has to be padded.
  if form.size >= 8 {
    if is_bundled { return @read_bundle(form, form.size, edit output) }
    return @read_codes(form, form.size, edit output)
  }

  var word = [u8(0); 8]
  word.store_le64(0, form.load_le64_padded() <<% (64 - 8 * form.size))
  proof pads_in_front(form, word)
  if is_bundled { return @read_bundle(word, form.size, edit output) }
  @read_codes(word, form.size, edit output)
}

inline fn Model.without_tag(self, encoded: [u8]) -> [u8] fails DecodeError {
  tag = @tag else return encoded
  first = encoded.first() else fail :malformed
  if first == tag { return encoded[1..] }
  if first != stored_marker { fail :other_model }
  encoded
}

// Decodes the coded form that's in the last `size` bytes of `encoded`. It has no vectors, but
// `simd` gives it newer processors' shifts, and registers of its own.
simd fn Model.read_codes(self, encoded: [u8], size: Size, edit output: [u8]) -> Size
    fails DecodeError {
  require encoded.size >= 8, 1 <= size <= encoded.size
  spec wire = encoded[encoded.size - size..]
  claim if succeeds { result <= output.size }
  claim if succeeds {
    @stand_for(wire, 0, output, result) and @ends_after(wire, result)
  }

  claim never fails :other_model
  claim if fails :output_too_small { @has_codes(wire, output.size + 1) }
  claim if fails :malformed {
    every count: Size { not @ends_after(wire, count) }
  }

  var reader = CodeReader.new(encoded, size, coded_marker_length)
  count = @read_packet(edit reader, edit output) else fail :output_too_small
  proof ends_once(self, wire, count)
  if not reader.is_at_padding() { fail :malformed }
  count
}

// Reads all the whole codes, and returns their count, or none if the output is too small for them.
inline fn Model.read_packet(self, edit reader: CodeReader, edit output: [u8]) -> Size? {
  require reader.held() >= 56
  proved require @tracks(reader), reader.count == 0, reader.left >= 0
  claim reader.wire == old reader.wire
  claim if result is some(count) {
    count == reader.count and @is_done(reader) and @stand_for(reader.wire, 0, output, count)
  } else {
    @has_codes(reader.wire, output.size + 1)
  }

  row_start = Int(@kind_offset) + 1
  for at in 0..row_start {
    invariant reader.left >= 0 and reader.held() >= 56 and at <= output.size
    invariant reader.wire == old reader.wire and reader.count == at and @tracks(reader)
    invariant @stand_for(reader.wire, 0, output, at)
    invariant if at == row_start { @kind_at(reader) == reader.previous }

    proof reads_next(self, reader)
    if not reader.read_code(@match_after(@slots[at], reader)) { return at }
    if at >= output.size { return none }
    output[at] = reader.byte()
    reader.refill()
  }

  // If the output ends before the row does, read_rest only finds out whether another code follows.
  row = @rows[reader.byte()]
  row_size = min(Int(row.last) - row.first, output.size - row_start)
  row_end = row_start + row_size
  count =
    @read_row(@slots[row.first..row.first + row_size], edit reader, edit output[row_start..row_end])
  if count < row_size { return row_start + count }
  row_end + try @read_rest(@slots[row.first + row_size], edit reader, edit output[row_end..])
}

// Reads a byte for each slot, until the codes end, and returns the count.
inline fn Model.read_row(
  self,
  slots: [PackedSlot],
  edit reader: CodeReader,
  edit output: [u8],
) -> Size {
  require output.size == slots.size, reader.held() >= 56
  proved require @tracks(reader), reader.count > @kind_offset, reader.left >= 0
  proved require every at, slot in slots { slot == @slot_at(reader.count + at, @kind_at(reader)) }
  claim result <= slots.size and reader.left >= 0
  claim @has_read(old reader, reader, output, result)
  claim if result < slots.size { @is_done(reader) }

  var at: Size = 0
  loop {
    invariant reader.left >= 0 and reader.held() >= 56 and @has_read(old reader, reader, output, at)

    // The window holds three of the longest codes. As a loop, they take several percent longer.
    if at >= slots.size { break }
    proof reads_next(self, reader)
    if not reader.read_code(@early_match(slots[at], reader)) { return at }
    output[at] = reader.byte()
    at += 1
    prove @has_read(old reader, reader, output, at)

    if at >= slots.size { break }
    proof reads_next(self, reader)
    if not reader.read_code(@early_match(slots[at], reader)) { return at }
    output[at] = reader.byte()
    at += 1
    prove @has_read(old reader, reader, output, at)

    if at >= slots.size { break }
    proof reads_next(self, reader)
    if not reader.read_code(@early_match(slots[at], reader)) { return at }
    output[at] = reader.byte()
    at += 1

    reader.refill()
  }

  slots.size
}

// The match for the next code, whose table depends on the byte before it.
inline fn Model.match_after(self, slot: PackedSlot, reader: CodeReader) -> Match {
  proved require slot.describes(@contexts)
  claim never panics

  @table_for(slot, reader.previous).match_for(reader.next)
}

// Gives what match_after does. But most slots have just one or two tables, and those can be found
// without waiting for the preceding byte's context, which takes about half as long.
inline fn Model.early_match(self, slot: PackedSlot, reader: CodeReader) -> Match {
  proved require slot.describes(@contexts)
  claim result == @match_after(slot, reader)

  first = Int(slot.first_context)
  if slot.has_one_table() { return @tables[@contexts[first]].match_for(reader.next) }
  if not slot.has_two_tables() { return @match_after(slot, reader) }

  first_table = @tables[@contexts[first]]
  other_table = @tables[@contexts[first + slot.mask]]
  chosen = if slot.field_of(reader.previous) == 0 { first_table } else { other_table }
  chosen.match_for(reader.next)
}

const chunk_size = 128

// A chunk has room past its size for two more codes and their runs.
const chunk_room = chunk_size + 2 * (1 + longest_run)

// Reads all the remaining codes with one slot, and returns their count, or none if the output is
// too small. A zero is often followed by more, with a code of one bit each, and those are read at
// once. The bytes go to a chunk that starts as zeros, so that a run needn't be written.
inline fn Model.read_rest(
  self,
  slot: PackedSlot,
  edit reader: CodeReader,
  edit output: [u8],
) -> Size? {
  proved require @tracks(reader),
    reader.count > @kind_offset,
    slot == @next_slot(reader),
    reader.left >= 0
  proved require output.is_empty() or @is_in_last_slot(reader)
  claim reader.wire == old reader.wire
  claim if result is some(count) {
    @has_read(old reader, reader, output, count) and @is_done(reader)
  } else {
    @has_codes(reader.wire, old reader.count + output.size + 1)
  }

  run_limit = if @table_for(slot, 0).codes[0].length == 1 { full_runs } else { no_runs }
  var count: Size = 0
  loop {
    invariant reader.left >= 0 and @has_read(old reader, reader, output, count)
    decreases reader.left

    var chunk = [u8(0); chunk_room]
    filled = @read_chunk(slot, run_limit, edit reader, edit chunk)

    // The last run may have counted bits that are past the end.
    size = filled + min(reader.left, 0)
    proof if @is_in_last_slot(old reader) and size > output.size - count {
      bits_increase(self, reader.wire, old reader.count + output.size + 1, reader.count)
    }

    if size > output.size - count { return none }
    output[count..count + size].copy_from(chunk[..size])
    count += size
    proof bits_increase(self, reader.wire, reader.count, reader.count + 1)
    if size < chunk_size or reader.left <= 0 { return count }
  }
}

// Reads codes until they end or there are chunk_size bytes, and returns the count.
inline fn Model.read_chunk(
  self,
  slot: PackedSlot,
  run_limit: RunLimit,
  edit reader: CodeReader,
  edit chunk: [u8; chunk_room],
) -> Size {
  proved require @tracks(reader),
    reader.count > @kind_offset,
    slot == @next_slot(reader),
    reader.left >= 0
  proved require run_limit == no_runs or @table_for(slot, 0).codes[0].length == 1
  proved require every byte in chunk { byte == 0 }
  claim result <= chunk_room and result <= old reader.left - reader.left
  claim @has_filled(old reader, reader, chunk, result)
  claim if result < chunk_size and (result == 0 or @is_in_last_slot(old reader)) {
    @is_done(reader)
  }

  var at: Size = 0
  while at < chunk_size {
    invariant at <= old reader.left - reader.left  // Each byte takes at least a bit.
    invariant at <= chunk_room and @has_filled(old reader, reader, chunk, at)

    reader.refill()
    for round in 0..2 {
      invariant at < chunk_size + 9 * round and reader.held() >= 56 - 24 * round
      invariant at <= old reader.left - reader.left and @has_filled(old reader, reader, chunk, at)

      spec is_right = at == 0 or @is_in_last_slot(old reader)
      proof if is_right { reads_next(self, reader) }
      if not reader.read_code(@match_after(slot, reader)) { return at }
      chunk[at] = reader.byte()
      prove if is_right { @has_read(old reader, reader, chunk, at + 1) }
      spec before_run = reader
      at += 1 + reader.read_zeros(run_limit)
      proof if @is_in_last_slot(old reader) { reads_run(self, before_run, reader.count) }
    }
  }

  at
}
