// Why the encoder's lookups give the format's codes.

part of model

proof fn finds_table(model: Model, position: Int, kind: u8, previous: u8) {
  spec slot = model.slot_at(position, kind)

  require position >= 0

  claim slot.describes(model.contexts)
  claim model.table_for(slot, previous) == model.table_at(position, kind, previous)
}

proof fn finds_code(model: Model, packet: [u8], position: Int) {
  spec kind = if position > model.kind_offset { packet[model.kind_offset] } else { 0 }
  spec code = model.code_at(packet, position)
  spec previous = if position > 0 { packet[position - 1] } else { 0 }
  spec slot = model.slot_at(position, kind)

  require 0 <= position < packet.size

  claim model.table_for(slot, previous).codes[packet[position]] == code
  claim Group.of(code).is_tidy()
  claim model.coded_bits(packet, position + 1)
    == model.coded_bits(packet, position) + digits(code.bits, code.length)

  finds_table(model, position, kind, previous)
  code_table.code_fits_length(model.table_at(position, kind, previous), packet[position])
}

proof fn finds_body_code(model: Model, message: [u8], done: Int) {
  spec slot = model.slot_at(model.kind_offset + 1 + done, message[0])
  spec code = model.table_for(slot, message[done]).codes[message[done + 1]]

  require 0 <= done < message.size - 1

  claim slot.describes(model.contexts) and Group.of(code).is_tidy()
  claim model.body_bits(message, done + 1)
    == model.body_bits(message, done) + digits(code.bits, code.length)

  finds_table(model, model.kind_offset + 1 + done, message[0], message[done])
  code_table.code_fits_length(model.table_for(slot, message[done]), message[done + 1])
}
