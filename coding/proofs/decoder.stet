// Why the decoder's loops find what the plain decoding in format.stet does.

part of model

// Whether the reader is where the plain decoding is, after as many codes.
spec fn Model.tracks(self, reader: CodeReader) -> Bool {
  plain = @progress(reader.wire, reader.count)
  plain.bit_count == 8 * reader.wire.size - max(reader.left, 0) and reader.previous == plain.byte
}

spec fn Model.is_done(self, reader: CodeReader) -> Bool {
  @tracks(reader) and not @has_codes(reader.wire, reader.count + 1)
}

spec fn Model.kind_at(self, reader: CodeReader) -> u8 { @progress(reader.wire, reader.count).kind }

spec fn Model.next_slot(self, reader: CodeReader) -> PackedSlot {
  @slot_at(reader.count, @kind_at(reader))
}

spec fn Model.is_in_last_slot(self, reader: CodeReader) -> Bool {
  row = @rows[@kind_at(reader)]
  reader.count > @kind_offset + (row.last - row.first)
}

// Whether a reader that was past the kind has since read `count` bytes into the output.
spec fn Model.has_read(self, start: CodeReader, now: CodeReader, output: [u8], count: Int) -> Bool {
  now.wire == start.wire
    and now.count == start.count + count
    and @tracks(now)
    and @kind_at(now) == @kind_at(start)
    and @stand_for(start.wire, start.count, output, count)
}

// The same for a chunk, whose last run may count bits that are past the end. If its slot isn't the
// row's last, only its first code is read with the right table.
spec fn Model.has_filled(
  self,
  start: CodeReader,
  now: CodeReader,
  chunk: [u8],
  filled: Int,
) -> Bool {
  size = filled + min(now.left, 0)
  now.wire == start.wire
    and (if filled == 0 { size == 0 } else { size > 0 and @has_codes(start.wire, start.count + 1) })
    and (every at in filled..chunk.size { chunk[at] == 0 })
    and if filled == 0 or @is_in_last_slot(start) { @has_read(start, now, chunk, size) }
}

proof fn reads_next(model: Model, reader: CodeReader) {
  spec found = model.match_after(model.next_slot(reader), reader)
  spec next = model.progress(reader.wire, reader.count + 1)

  require model.tracks(reader), reader.held() >= 16

  claim model.next_slot(reader).describes(model.contexts)
  claim (found.length() <= reader.left) == model.has_codes(reader.wire, reader.count + 1)
  claim if found.length() <= reader.left {
    next.bit_count == 8 * reader.wire.size - reader.left + found.length()
      and next.byte == reader.byte_for(found)
  }

  claim next.kind
    == if reader.count == model.kind_offset { next.byte } else { model.kind_at(reader) }

  now = model.progress(reader.wire, reader.count)
  code_reader.finds_match(reader, model.table_at(reader.count, now.kind, now.byte))
}

// In a row's last slot, if a zero after a zero has a code of one bit, then ones stand for zeros.
proof fn reads_run(model: Model, reader: CodeReader, end: Int) {
  spec start = model.progress(reader.wire, reader.count)
  spec run = end - reader.count

  require model.tracks(reader), model.is_in_last_slot(reader), run >= 0
  require model.next_slot(reader).describes(model.contexts)
  require run == 0
    or (start.byte == 0 and model.table_for(model.next_slot(reader), 0).codes[0].length == 1)
  require every at in start.bit_count..start.bit_count + run { bit_at(reader.wire, at) }
  decreases end

  claim model.progress(reader.wire, end) == Progress { ..start, bit_count: start.bit_count + run }
  claim every count in reader.count + 1..end + 1 { model.progress(reader.wire, count).byte == 0 }

  if run > 0 {
    reads_run(model, reader, end - 1)
    coder = model.table_at(end - 1, start.kind, 0)
    window = window_at(reader.wire, start.bit_count + run - 1)
    code_table.one_bit_code(coder, 0)
    code_table.match_undoes_code(coder, 0, window)
  }
}

proof fn bits_increase(model: Model, wire: [u8], count: Int, more: Int) {
  require 0 <= count <= more
  decreases more
  claim model.progress(wire, more).bit_count
    >= model.progress(wire, count).bit_count + (more - count)

  if count < more { bits_increase(model, wire, count, more - 1) }
}

// Padding is never taken for another code.
proof fn padding_ends_codes(model: Model, wire: [u8], count: Int) {
  require count >= 0, model.ends_after(wire, count)
  claim not model.has_codes(wire, count + 1)

  now = model.progress(wire, count)
  bits.same_top_bits(window_at(wire, now.bit_count), 0, 8)
  code_table.padding_is_no_code(model.table_at(count, now.kind, now.byte))
  unfold model.progress(wire, count + 1)
}

// So a packet can only end after its last whole code.
proof fn ends_once(model: Model, wire: [u8], whole: Int) {
  require whole >= 0, model.has_codes(wire, whole), not model.has_codes(wire, whole + 1)
  claim every count: Size {
    if model.ends_after(wire, count) { count == whole }
  } by {
    padding_ends_codes(model, wire, count)
    if count < whole { bits_increase(model, wire, count + 1, whole) }
    if count > whole { bits_increase(model, wire, whole + 1, count) }
  }
}

proof fn pads_in_front(short: [u8], word: [u8]) {
  require 1 <= short.size < 8, word.size == 8
  require word.load_le64(0) == short.load_le64_padded() <<% (64 - 8 * short.size)
  claim word[8 - short.size..] == short
}
