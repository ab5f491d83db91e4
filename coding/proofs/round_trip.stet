// Why the plain decoding in format.stet undoes the encoding there.

part of model

proof fn decodes_back(model: Model, packet: [u8], encoded: [u8], room: Size) {
  spec wire = model.form_in(encoded)

  require model.is_encoding(packet, encoded)

  claim wire.size > 0 and not model.is_foreign(encoded)
  claim wire == [0] + packet
    or (wire[0] >= 0x80
      and model.stand_for(wire, 0, packet, packet.size)
      and model.ends_after(wire, packet.size)
      and (every count: Size {
        if model.ends_after(wire, count) { count == packet.size }
      })
      and (room < packet.size or not model.has_codes(wire, room + 1)))

  if wire != [0] + packet {
    prove wire[0] >= 0x80
    follows_codes(model, packet, wire, packet.size)
    padding_ends_codes(model, wire, packet.size)
    ends_once(model, wire, packet.size)
    if packet.size <= room { bits_increase(model, wire, packet.size + 1, room + 1) }
  }
}

// If the wire starts with some of a packet's codes, decoding finds those bytes.
proof fn follows_codes(model: Model, packet: [u8], wire: [u8], count: Int) {
  spec coded = model.coded_bits(packet, count)
  spec now = model.progress(wire, count)

  require 0 <= count <= packet.size
  require every at in 0..coded.size { bit_at(wire, at) == coded[at] }
  decreases count

  claim now.bit_count == coded.size and model.stand_for(wire, 0, packet, count)
  claim if count > 0 { now.byte == packet[count - 1] }
  claim if count > model.kind_offset { now.kind == packet[model.kind_offset] }

  if count > 0 {
    finds_code(model, packet, count - 1)
    follows_codes(model, packet, wire, count - 1)
    before = model.progress(wire, count - 1)
    coder = model.table_at(count - 1, before.kind, before.byte)
    code = model.code_at(packet, count - 1)
    prove code == coder.codes[packet[count - 1]]

    window_starts_with(wire, before.bit_count, code)
    code_table.match_undoes_code(coder, packet[count - 1], window_at(wire, before.bit_count))
  }
}

proof fn window_starts_with(wire: [u8], at: Int, code: Code) {
  require Group.of(code).is_tidy()
  require every k in 0..Int(code.length) {
    bit_at(wire, at + k) == digits(code.bits, code.length)[k]
  }

  claim window_at(wire, at) >> (64 - code.length) == code.bits

  // Moved to the top of a word, the code has the window's first bits.
  bits.bits_of_shift_up(code.bits, 64 - code.length)
}
