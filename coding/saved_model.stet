// Exports a model as bytes, and loads it again. Numbers are little-endian.
//
//   4 bytes         "PKC" and the format's version, which is 1
//   1 byte          the kind's offset
//   3 × 4 bytes     how many slots, contexts and tables there are
//   256 × 4 bytes   each kind's first and last slot
//   4 bytes each    the slots: the first context, the shift and the mask
//   1 byte each     the contexts: a table's number
//   257 bytes each  the tables: the escape code's length, and each byte's length or else 0
//   4 bytes         the CRC-32 of all of the above

part of model

const signature = "PKC\x01"
const header_size = 17
const saved_table_size = 257
const checksum_size = 4

// `unknown_format` covers other files, and other versions of this format.
pub type LoadError = unknown_format | damaged

LoadError is Shown {
  fn text(self) -> Text {
    match self {
      :unknown_format => "the bytes aren't a packet model in a format that this version knows"
      :damaged => "the packet model is incomplete or damaged"
    }
  }
}

// The model as bytes, to save or to send to the other end of a connection.
pub fn Model.to_bytes(self) -> List<u8> {
  var saved = copy signature.bytes
  saved.push(@kind_offset)
  for count in [@slots.size, @contexts.size, @tables.size] { saved.put_le32(u32(count)) }

  for row in @rows {
    saved.put_le16(row.first)
    saved.put_le16(row.last)
  }

  for packed in @slots {
    slot = packed.unpack()
    saved.put_le16(slot.first_context)
    saved.extend([slot.field.shift, slot.field.mask])
  }

  saved.extend(@contexts)
  for code_set in @tables {
    lengths = code_set.lengths()
    saved.push(lengths.escape)
    saved.extend(lengths.bytes)
  }

  saved.put_le32(crc.crc32(0, saved))
  saved
}

// Loads what `to_bytes` returned. The model takes less than four times the bytes' size in memory.
pub fn Model.from_bytes(saved: [u8]) -> Model fails LoadError {
  claim never panics
  claim terminates

  if not saved.starts_with(signature) { fail :unknown_format }
  if saved.size < header_size + checksum_size { fail :damaged }
  body = saved[..saved.size - checksum_size]
  if crc.crc32(0, body) != saved.load_le32(body.size) { fail :damaged }
  parse_model(body) else fail :damaged
}

fn parse_model(body: [u8]) -> Model? {
  require body.size >= header_size

  slot_count = Int(body.load_le32(5))
  context_count = Int(body.load_le32(9))
  table_count = Int(body.load_le32(13))
  slots_at = header_size + rows_size
  contexts_at = slots_at + slot_count * slot_size
  tables_at = contexts_at + context_count
  if body.size != tables_at + table_count * saved_table_size { return none }

  var rows = [Row { first: 0, last: 0 }; 256]
  for kind in 0..256 {
    at = header_size + 4 * kind
    rows[kind] = Row { first: body.load_le16(at), last: body.load_le16(at + 2) }
  }

  var slots = List<Slot>()
  for number in 0..slot_count {
    at = slots_at + number * slot_size
    field = Field { shift: try Shift.of(body[at + 2]), mask: body[at + 3] }
    slots.push(Slot { first_context: body.load_le16(at), field })
  }

  var tables = List<CodeTable>()
  for number in 0..table_count {
    at = tables_at + number * saved_table_size
    tables.push(try parse_table(body[at..at + saved_table_size]))
  }

  contexts = copy body[contexts_at..tables_at]
  assemble(ContextMap { kind_offset: body[4], rows, slots, contexts }, tables)
}

fn parse_table(saved: [u8]) -> CodeTable? {
  require saved.size == saved_table_size

  var lengths = Lengths { escape: try Length.of(saved[0]), bytes: [0; 256] }
  for byte in 0..256 { lengths.bytes[byte] = try Length.of(saved[1 + byte]) }
  CodeTable.of(lengths)
}
