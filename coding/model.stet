// Encodes and decodes packets. An encoded packet has one of two forms:
//
//   coded   a 1 bit, each byte's code, and zeros up to a whole byte, all with the highest bit first
//   stored  a zero byte, and then the packet as it is
//
// A packet is stored only if coding would make it longer.

part saved_model

import crc

import ./code_table { CodeTable, Length, Lengths, max_length, table_size }
import ./context_map { ContextMap, Field, Row, Shift, Slot, rows_size, slot_size }

const stored_marker = u8(0)

// Covers the kind's offset and the headers of a Model's three lists.
const bookkeeping_size = 128

// A trained compressor. It never changes, so any number of connections and threads can share one.
pub type Model { map: ContextMap, tables: List<CodeTable> }

// Returns none if the map refers to something that doesn't exist.
pub fn assemble(take map: ContextMap, take tables: List<CodeTable>) -> Model? {
  if map.is_valid(tables.size) { Model { map, tables } } else { none }
}

// The bytes of memory that a model with so many parts takes.
pub fn memory_for(slots: Size, contexts: Size, tables: Size) -> Int {
  bookkeeping_size + rows_size + slots * slot_size + contexts + tables * table_size
}

// The bytes of memory that the model takes, which is all that `encode` and `decode` consult.
pub fn Model.memory_size(self) -> Int {
  memory_for(@map.slots.size, @map.contexts.size, @tables.size)
}

pub fn Model.context_count(self) -> Size { @map.contexts.size }

pub fn Model.table_count(self) -> Size { @tables.size }

// Writes the encoded packet at the start of `output`, and returns its size. `output` has to be at
// least a byte longer than the packet. The rest of it may be overwritten.
pub fn Model.encode(self, packet: [u8], edit output: [u8]) -> Size {
  require output.size > packet.size
  tested claim 1 <= result <= packet.size + 1
  claim never allocates

  if @write_codes(packet, edit output) is some(size) and size <= packet.size { return size }
  output[0] = stored_marker
  output[1..packet.size + 1].copy_from(packet)
  packet.size + 1
}

// Returns the size of the coded form, or none if it doesn't fit.
inline fn Model.write_codes(self, packet: [u8], edit output: [u8]) -> Size? {
  var walk = @map.start()
  var pending = u64(1), pending_bits = 1
  var size: Size = 0
  for byte in packet {
    code = @tables[@map.table_at(walk)].codes[byte]
    @map.advance(edit walk, byte)
    pending = (pending <<% code.length) | code.bits
    pending_bits += code.length
    if pending_bits >= 32 {
      if size + 4 > output.size { return none }
      pending_bits -= 32
      output.store_be32(size, u32.wrap(pending >> pending_bits))
      size += 4
    }
  }

  while pending_bits > 0 {
    if size == output.size { return none }
    output[size] = u8.wrap((pending <<% 8) >> pending_bits)
    size += 1
    pending_bits -= 8
  }

  size
}

// `malformed` means that no packet encodes to these bytes.
pub type DecodeError = malformed | output_too_small

DecodeError is Shown {
  fn text(self) -> Text {
    match self {
      :malformed => "the bytes aren't a packet that this model encoded"
      :output_too_small => "the decoded packet doesn't fit in the output"
    }
  }
}

// Writes the original packet at the start of `output`, and returns its size. There's no checksum,
// so damaged bytes, or those from another model, may decode to a wrong packet.
pub fn Model.decode(self, encoded: [u8], edit output: [u8]) -> Size fails DecodeError {
  tested claim if succeeds { result <= output.size }
  claim never allocates

  first = encoded.first() else fail :malformed
  if first == stored_marker {
    packet = encoded[1..]
    if packet.size > output.size { fail :output_too_small }
    output[..packet.size].copy_from(packet)
    return packet.size
  }

  if first < 0x80 { fail :malformed }
  @read_codes(encoded, edit output)
}

inline fn Model.read_codes(self, encoded: [u8], edit output: [u8]) -> Size fails DecodeError {
  end = 8 * encoded.size
  var walk = @map.start()
  var at = 1
  var window = bits_at(encoded, at)
  while at < end {
    found = @tables[@map.table_at(walk)].matches[Int(window >> (64 - max_length))]
    if at + found.length > end { break }
    byte = if found.length > max_length {
      u8.wrap(window >> (64 - found.length))
    } else {
      found.byte
    }

    if walk.position >= output.size { fail :output_too_small }
    output[walk.position] = byte
    @map.advance(edit walk, byte)

    // Loading from the old place means that the load doesn't wait for the lookup.
    window = bits_at(encoded, at) <<% found.length
    at += found.length
  }

  if end - at >= 8 or window != 0 { fail :malformed }
  walk.position
}

// Returns at least 57 bits from a bit offset, in the top of the result. Those past the end are 0.
inline fn bits_at(bytes: [u8], at: Int) -> u64 {
  require 0 <= at < 8 * bytes.size

  if bytes.size < 8 { return bytes.load_le64_padded().swap_bytes() <<% at }
  start = min(at >> 3, bytes.size - 8)
  bytes.load_be64(start) <<% (at - 8 * start)
}
