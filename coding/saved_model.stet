// Exports a model as bytes, and loads it again. Numbers are little-endian.
//
//   4 bytes         "PKC" and the format's version
//   1 byte          the kind's offset
//   3 × 4 bytes     how many slots, contexts and tables there are
//   256 × 4 bytes   each kind's first and last slot
//   4 bytes each    the slots: the first context, the shift and the mask
//   1 byte each     the contexts: a table's number
//   256 bytes       each kind's usual size, only in versions 2 and 4
//   1 byte          the tag, only in versions 3 and 4
//   257 bytes each  the tables: the escape code's length, and each byte's length or else 0
//   4 bytes         the CRC-32 of all of the above

part of model

const signature = "PKC"
const header_size = 17
const saved_table_size = 257
const checksum_size = 4

// `unknown_format` covers other files, and other versions of this format.
pub type LoadError = unknown_format | damaged

LoadError is Shown {
  fn text(self) -> Text {
    match self {
      :unknown_format => "the bytes aren't a packet model in a format that this version knows"
      :damaged => "the packet model is incomplete or damaged"
    }
  }
}

table version_for(uses_starts: Bool, has_tag: Bool) -> u8 {
  false | false => 1
  true  | false => 2
  false | true  => 3
  true  | true  => 4
}

fn Model.version(self) -> u8 { version_for(@uses_starts(), @tag is not none) }

// The format above, apart from the checksum.
spec fn Model.saved_body(self) -> List<u8> {
  @saved_header()
    + @rows.flat_map(row => saved_row(row))
    + @slots.flat_map(slot => saved_slot(slot.unpack()))
    + @contexts
    + @usual_sizes
    + @tag_bytes()
    + @tables.flat_map(code_set => saved_table(code_set.lengths()))
}

spec fn Model.saved_header(self) -> List<u8> {
  counts =
    u32(@slots.size).le_bytes() + u32(@contexts.size).le_bytes() + u32(@tables.size).le_bytes()
  signature.bytes + [@version(), @kind_offset] + counts
}

spec fn saved_row(row: Row) -> List<u8> { row.first.le_bytes() + row.last.le_bytes() }

spec fn saved_slot(slot: Slot) -> List<u8> {
  slot.first_context.le_bytes() + [slot.field.shift, slot.field.mask]
}

spec fn saved_table(lengths: Lengths) -> List<u8> { [lengths.escape] + lengths.bytes }

spec fn Model.is_saved_as(self, saved: [u8]) -> Bool {
  saved.size >= checksum_size
    and saved[..saved.size - checksum_size] == @saved_body()
    and saved.load_le32(saved.size - checksum_size)
      == crc.crc32(0, saved[..saved.size - checksum_size])
}

// The model as bytes, to save or to send to the other end of a connection.
pub fn Model.to_bytes(self) -> List<u8> {
  claim @is_saved_as(result)
  claim never panics
  claim terminates

  var saved = copy signature.bytes
  saved.extend([@version(), @kind_offset])
  for count in [@slots.size, @contexts.size, @tables.size] { saved.put_le32(u32(count)) }

  prove saved == @saved_header()
  for kind, row in @rows {
    invariant saved == @saved_header() + @rows[..kind].flat_map(done => saved_row(done))

    saved.put_le16(row.first)
    saved.put_le16(row.last)
  }

  spec before_slots = saved
  for number, packed in @slots {
    invariant saved == before_slots + @slots[..number].flat_map(done => saved_slot(done.unpack()))

    slot = packed.unpack()
    saved.put_le16(slot.first_context)
    saved.extend([slot.field.shift, slot.field.mask])
  }

  saved.extend(@contexts)
  saved.extend(@usual_sizes)
  if @tag is some(tag) { saved.push(tag) }
  spec before_tables = saved
  for number, code_set in @tables {
    invariant saved
      == before_tables + @tables[..number].flat_map(done => saved_table(done.lengths()))

    lengths = code_set.lengths()
    saved.push(lengths.escape)
    saved.extend(lengths.bytes)
  }

  prove saved == @saved_body()
  saved.put_le32(crc.crc32(0, saved))
  saved
}

// Loads what `to_bytes` returned. The model takes less than four times the bytes' size in memory.
pub fn Model.from_bytes(saved: [u8]) -> Model fails LoadError {
  claim every model: Model {
    if model.is_saved_as(saved) { succeeds and result == model }
  }

  claim if succeeds { result.memory_size() < 4 * saved.size }
  claim never panics
  claim terminates

  prove every model: Model {
    if model.is_saved_as(saved) { model.is_laid_out_in(saved[..saved.size - checksum_size]) }
  } by {
    body_is_laid_out(model, saved[..saved.size - checksum_size])
  }

  if not (saved.starts_with(signature) and saved.get(3) is some(1..=4)) { fail :unknown_format }

  if saved.size < header_size + checksum_size { fail :damaged }
  body = saved[..saved.size - checksum_size]
  if crc.crc32(0, body) != saved.load_le32(body.size) { fail :damaged }
  parse_model(body) else fail :damaged
}

fn parse_model(body: [u8]) -> Model? {
  require body.size >= header_size
  claim every model: Model {
    if model.is_laid_out_in(body) { result == model }
  }

  claim if result is some(model) { model.memory_size() < 4 * body.size }

  (uses_starts, has_tag) = (body[3] is 2 | 4, body[3] is 3 | 4)
  slot_count = Int(body.load_le32(5))
  context_count = Int(body.load_le32(9))
  table_count = Int(body.load_le32(13))
  slots_at = header_size + rows_size
  contexts_at = slots_at + slot_count * slot_size
  sizes_at = contexts_at + context_count
  tag_at = sizes_at + if uses_starts { usual_sizes_size } else { 0 }
  tables_at = tag_at + if has_tag { 1 } else { 0 }
  if body.size != tables_at + table_count * saved_table_size { return none }

  map = ContextMap {
    kind_offset: body[4],
    rows: parse_rows(body),
    slots: try parse_slots(body, slots_at, slot_count),
    contexts: copy body[contexts_at..sizes_at],
    usual_sizes: copy body[sizes_at..tag_at],
  }

  tag: Tag? = if has_tag { try Tag.of(body[tag_at]) } else { none }
  tables = try parse_tables(body, tables_at, table_count)

  // If the body is an exported model's, these are that model's parts.
  prove every model: Model {
    if model.is_laid_out_in(body) { model.is_made_of(map, tables, tag) }
  }

  assemble(map, tables, tag)
}

fn parse_rows(body: [u8]) -> [Row; 256] {
  require body.size >= header_size + rows_size
  claim every kind, row in result { is_row_at(body, header_size + 4 * kind, row) }

  var rows = [Row { first: 0, last: 0 }; 256]
  for kind in 0..256 {
    at = header_size + 4 * kind
    rows[kind] = Row { first: body.load_le16(at), last: body.load_le16(at + 2) }
  }

  rows
}

fn parse_slots(body: [u8], start: Size, count: Size) -> List<Slot>? {
  require start + count * slot_size <= body.size
  claim if result is some(slots) {
    slots.size == count
      and every at, slot in slots { is_slot_at(body, start + at * slot_size, slot) }
  } else {
    any at in 0..count { body[start + at * slot_size + 2] >= 8 }
  }

  var slots = List<Slot>()
  for number in 0..count {
    at = start + number * slot_size
    field = Field { shift: try Shift.of(body[at + 2]), mask: body[at + 3] }
    slots.push(Slot { first_context: body.load_le16(at), field })
  }

  slots
}

fn parse_tables(body: [u8], start: Size, count: Size) -> List<CodeTable>? {
  require start + count * saved_table_size == body.size
  claim if result is some(tables) { tables.size == count }
  claim every others: List<CodeTable> {
    if are_tables_at(body, start, others) { result == others }
  }

  var tables = List<CodeTable>()
  for number in 0..count {
    invariant every others: List<CodeTable> {
      if are_tables_at(body, start, others) { tables == others[..number] }
    }

    at = start + number * saved_table_size
    tables.push(try parse_table(body[at..at + saved_table_size]))
  }

  tables
}

fn parse_table(saved: [u8]) -> CodeTable? {
  require saved.size == saved_table_size
  claim every other: CodeTable {
    if saved == saved_table(other.lengths()) { result == other }
  }

  var lengths = Lengths { escape: try Length.of(saved[0]), bytes: [0; 256] }
  for byte in 0..256 { lengths.bytes[byte] = try Length.of(saved[1 + byte]) }
  CodeTable.of(lengths)
}
