// Why each part of a saved model is where the loader looks for it.

part of model

spec fn Model.is_laid_out_in(self, body: [u8]) -> Bool {
  slots_at = header_size + rows_size
  contexts_at = slots_at + @slots.size * slot_size
  sizes_at = contexts_at + @contexts.size
  tag_at = sizes_at + @usual_sizes.size
  tables_at = tag_at + @tag_bytes().size
  are_tables_at(body, tables_at, @tables)
    and (body[..3] == signature.bytes and body[3] == @version() and body[4] == @kind_offset)
    and body.load_le32(5) == @slots.size
    and body.load_le32(9) == @contexts.size
    and body.load_le32(13) == @tables.size
    and (every kind, row in @rows { is_row_at(body, header_size + 4 * kind, row) })
    and (every at, slot in @slots { is_slot_at(body, slots_at + at * slot_size, slot.unpack()) })
    and body[contexts_at..sizes_at] == @contexts
    and body[sizes_at..tag_at] == @usual_sizes
    and body[tag_at..tables_at] == @tag_bytes()
}

// Whether the rest of the body is these tables.
spec fn are_tables_at(body: [u8], start: Int, tables: [CodeTable]) -> Bool {
  (0 <= start and body.size == start + tables.size * saved_table_size)
    and every number, code_set in tables {
      at = start + number * saved_table_size
      body[at..at + saved_table_size] == saved_table(code_set.lengths())
    }
}

spec fn is_row_at(body: [u8], at: Int, row: Row) -> Bool {
  0 <= at <= body.size - 4
    and body.load_le16(at) == row.first
    and body.load_le16(at + 2) == row.last
}

spec fn is_slot_at(body: [u8], at: Int, slot: Slot) -> Bool {
  0 <= at <= body.size - 4
    and body.load_le16(at) == slot.first_context
    and (body[at + 2] == slot.field.shift and body[at + 3] == slot.field.mask)
}

proof fn body_is_laid_out(model: Model, body: [u8]) {
  require body == model.saved_body()
  claim model.is_laid_out_in(body)

  rows_are_even(model.rows)
  slots_are_even(model.slots)
  tables_are_even(model.tables)
}

proof fn rows_are_even(rows: [Row]) {
  spec saved = rows.flat_map(row => saved_row(row))
  claim saved.size == 4 * rows.size
  claim every at, row in rows { saved[4 * at..4 * at + 4] == saved_row(row) }

  if rows.size > 0 { rows_are_even(rows[..rows.size - 1]) }
}

proof fn slots_are_even(slots: [PackedSlot]) {
  spec saved = slots.flat_map(slot => saved_slot(slot.unpack()))
  claim saved.size == 4 * slots.size
  claim every at, slot in slots { saved[4 * at..4 * at + 4] == saved_slot(slot.unpack()) }

  if slots.size > 0 { slots_are_even(slots[..slots.size - 1]) }
}

proof fn tables_are_even(tables: [CodeTable]) {
  spec saved = tables.flat_map(code_set => saved_table(code_set.lengths()))
  claim saved.size == 257 * tables.size
  claim every at, code_set in tables {
    saved[257 * at..257 * at + 257] == saved_table(code_set.lengths())
  }

  if tables.size > 0 { tables_are_even(tables[..tables.size - 1]) }
}
