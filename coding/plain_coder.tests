// Follows the format's description in model.stet, with the bits as text, for the tests to compare
// the real coder with. It's meant to share no code with that, or with format.stet's spec functions.

import ./code_table { CodeTable }
import ./context_map { ContextMap }

pub data PlainCoder { map: ContextMap, tables: List<CodeTable>, tag: u8? }

// The code for a byte that comes after `before`, as text.
fn PlainCoder.code(self, before: [u8], byte: u8) -> Text {
  var index = before.size
  if before.size > @map.kind_offset {
    row = @map.rows[before[@map.kind_offset]]
    index = min(row.first + (before.size - @map.kind_offset - 1), Int(row.last))
  }

  @slot_code(index, before.last() else 0, byte)
}

// The code for one part of the size of a kind's body.
fn PlainCoder.size_code(self, kind: u8, part: u8) -> Text {
  difference = (256 + Int(part) - @map.usual_sizes[kind]) % 256
  @slot_code(@map.slots.size - 1, kind, u8(difference))
}

fn PlainCoder.slot_code(self, index: Size, previous: Int, byte: u8) -> Text {
  slot = @map.slots[index]
  context = slot.first_context + previous / 2.pow(slot.field.shift) % (Int(slot.field.mask) + 1)
  code = @tables[@map.contexts[context]].codes[byte]
  Int(code.bits).to_radix(2, code.length)
}

pub fn PlainCoder.encode(self, packet: [u8]) -> List<u8> {
  var bits = "1"
  for position, byte in packet { bits.add(@code(packet[..position], byte)) }
  form = packed(bits)
  if form.size > packet.size { concat([[0], packet]) } else { @after_tag(form) }
}

pub fn PlainCoder.after_tag(self, form: [u8]) -> List<u8> {
  if @tag is some(tag) { concat([[tag], form]) } else { form }
}

fn packed(bits: Str) -> List<u8> {
  padded = bits + "0".repeat((-bits.size).floor_mod(8))
  padded.bytes.chunks(8).map(digits => u8(digits.parse_digits(2) else panic("they're binary")))
}

// The bundled form, whether or not it's the shortest. Each message is coded as if it came first.
pub fn PlainCoder.bundled_form(self, header: [u8], messages: [List<u8>]) -> List<u8> {
  var bits = "01"
  for position, byte in header { bits.add(@code(header[..position], byte)) }
  for message in messages {
    (kind, body) = (message[0], message[1..])
    bits.add(@code(header, kind))
    bits.add(@size_code(kind, 255).repeat(body.size / 255))
    bits.add(@size_code(kind, u8(body.size % 255)))

    var alone = concat([header, [kind]])
    for byte in body {
      bits.add(@code(alone, byte))
      alone.push(byte)
    }
  }

  packed(bits)
}

// Searches for the byte that the bits start with, and returns it with the length of its code. A
// byte may be escaped even if it has a code.
fn PlainCoder.next(self, before: [u8], bits: Str) -> (u8, Size)? {
  search(List.filled_by(256, byte => @code(before, u8(byte))), bits)
}

fn search(codes: [Text], bits: Str) -> (u8, Size)? {
  escape = "0".repeat(codes[255].size - 8)  // No table here has a code for 255.
  for byte, code in codes {
    if bits.starts_with(code) { return (u8(byte), code.size) }
    if bits.starts_with(escape + byte.to_radix(2, 8)) { return (u8(byte), escape.size + 8) }
  }

  none
}

pub fn PlainCoder.decode(self, wire: [u8]) -> List<u8>? {
  if wire.first() == 0 { return copy wire[1..] }
  all_bits = wire.map(byte => Int(byte).to_radix(2, 8)).join("")
  if all_bits.strip_prefix("01") is some(rest) and not @map.usual_sizes.is_empty() {
    return @decode_bundle(rest)
  }

  var bits = try all_bits.strip_prefix("1")
  var packet = List<u8>()
  while @next(packet, bits) is some((byte, length)) {
    packet.push(byte)
    bits = bits[length..]
  }

  if bits.size < 8 and not bits.has('1') { packet } else { none }
}

// Decodes bytes until there are so many, and returns the bits that are left.
fn PlainCoder.fill(self, edit bytes: List<u8>, size: Size, all_bits: Str) -> Text? {
  var used = 0
  while bytes.size < size {
    (byte, length) = try @next(bytes, all_bits[used..])
    bytes.push(byte)
    used += length
  }

  all_bits[used..]
}

// Decodes each message as if it were alone after the header.
fn PlainCoder.decode_bundle(self, all_bits: Str) -> List<u8>? {
  var header = List<u8>()
  var bits = try @fill(edit header, @map.kind_offset, all_bits)
  var packet = copy header
  while bits.size >= 8 or bits.has('1') {
    var alone = copy header
    bits = try @fill(edit alone, header.size + 1, bits)
    kind = alone[header.size]
    codes = List.filled_by(256, byte => @slot_code(@map.slots.size - 1, kind, u8(byte)))
    var size = 0, part = 255
    while part == 255 {
      (difference, length) = try search(codes, bits)
      bits = copy bits[length..]
      part = (Int(difference) + @map.usual_sizes[kind]) % 256
      size += part
    }

    bits = try @fill(edit alone, alone.size + size, bits)
    packet.extend(alone[header.size..])
  }

  packet
}
