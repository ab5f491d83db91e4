// Why the encoder's lookups give the format's codes.

part of model

proof fn finds_table(model: Model, position: Int, kind: u8, previous: u8) {
  spec slot = model.slot_at(position, kind)

  require position >= 0

  claim slot.describes(model.contexts)
  claim model.table_for(slot, previous) == model.table_at(position, kind, previous)
}

proof fn finds_size_table(model: Model, kind: u8) {
  claim model.size_slot().describes(model.contexts)
  claim model.table_in(model.size_slot(), kind) == model.size_table(kind)
}

proof fn finds_code(model: Model, packet: [u8], position: Int) {
  spec kind = if position > model.kind_offset { packet[model.kind_offset] } else { 0 }
  spec code = model.code_at(packet, position)
  spec previous = if position > 0 { packet[position - 1] } else { 0 }
  spec slot = model.slot_at(position, kind)

  require 0 <= position < packet.size

  claim model.table_for(slot, previous).codes[packet[position]] == code
  claim Group.of(code).is_tidy()
  claim model.coded_bits(packet, position + 1)
    == model.coded_bits(packet, position) + digits(code.bits, code.length)

  finds_table(model, position, kind, previous)
  code_table.code_fits_length(model.table_at(position, kind, previous), packet[position])
}

proof fn finds_header_code(model: Model, header: [u8], at: Int) {
  spec previous = if at > 0 { header[at - 1] } else { 0 }

  require 0 <= at < header.size <= model.kind_offset + 1

  claim model.slots[at].describes(model.contexts)
  claim model.run_bits(0, 0, header, at + 1)
    == model.run_bits(0, 0, header, at)
      + code_bits(model.table_in(model.slots[at], previous), header[at])
}

proof fn finds_body_code(model: Model, message: [u8], done: Int) {
  spec slot = model.slot_at(model.kind_offset + 1 + done, message[0])
  spec coder = model.table_at(model.kind_offset + 1 + done, message[0], message[done])
  spec code = coder.codes[message[done + 1]]

  require 0 <= done < message.size - 1

  claim model.table_for(slot, message[done]).codes[message[done + 1]] == code
  claim slot.describes(model.contexts) and Group.of(code).is_tidy()
  claim model.body_bits(message, done + 1)
    == model.body_bits(message, done) + digits(code.bits, code.length)

  finds_table(model, model.kind_offset + 1 + done, message[0], message[done])
  code_table.code_fits_length(coder, message[done + 1])
}

// The coded form has a header's codes, and then a body's.
proof fn splits_at_kind(model: Model, packet: [u8]) {
  spec size = min(model.kind_offset + 1, packet.size)
  spec header = [true] + model.run_bits(0, 0, packet[..size], size)

  claim model.coded_bits(packet, packet.size)
    == if packet.size == size {
      header
    } else {
      header + model.body_bits(packet[model.kind_offset..], packet.size - size)
    }

  starts_with_header(model, packet, size, size)
  if packet.size > size { ends_with_body(model, packet, packet.size - size) }
}

proof fn starts_with_header(model: Model, packet: [u8], size: Int, count: Int) {
  require 0 <= count <= size <= min(model.kind_offset + 1, packet.size)
  decreases count
  claim model.coded_bits(packet, count) == [true] + model.run_bits(0, 0, packet[..size], count)

  if count > 0 { starts_with_header(model, packet, size, count - 1) }
}

proof fn ends_with_body(model: Model, packet: [u8], count: Int) {
  spec start = model.kind_offset + 1

  require 0 <= count <= packet.size - start
  decreases count

  claim model.coded_bits(packet, start + count)
    == model.coded_bits(packet, start) + model.body_bits(packet[model.kind_offset..], count)

  if count > 0 { ends_with_body(model, packet, count - 1) }
}
