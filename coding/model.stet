// Encodes and decodes packets. An encoded packet has one of two forms:
//
//   coded   a 1 bit, each byte's code, and zeros up to a whole byte, all with the highest bit first
//   stored  a zero byte, and then the packet as it is
//
// A packet is stored only if coding would make it longer.

part saved_model

import crc

import ./code_table { CodeTable, Length, Lengths, max_length, table_size }
import ./context_map { ContextMap, Field, Row, Shift, Slot, rows_size, slot_size }

const stored_marker = u8(0)

// Covers the kind's offset and the headers of a Model's three lists.
const bookkeeping_size = 128

// A trained compressor. It never changes, so any number of connections and threads can share one.
pub type Model { map: ContextMap, tables: List<CodeTable> } where map.is_valid(tables.size)

// Returns none if the map refers to something that doesn't exist.
pub fn assemble(take map: ContextMap, take tables: List<CodeTable>) -> Model? {
  // A list's spare room would be memory that the budget doesn't count.
  map.slots.shrink_to_fit()
  map.contexts.shrink_to_fit()
  tables.shrink_to_fit()
  if map.is_valid(tables.size) { Model { map, tables } } else { none }
}

// The bytes of memory that a model with so many parts takes.
pub fn memory_for(slots: Size, contexts: Size, tables: Size) -> Int {
  bookkeeping_size + rows_size + slots * slot_size + contexts + tables * table_size
}

// The bytes of memory that the model takes, which is all that `encode` and `decode` consult.
pub fn Model.memory_size(self) -> Int {
  memory_for(@map.slots.size, @map.contexts.size, @tables.size)
}

pub fn Model.context_count(self) -> Size { @map.contexts.size }

pub fn Model.table_count(self) -> Size { @tables.size }

// Writes the encoded packet at the start of `output`, and returns its size. `output` has to be at
// least a byte longer than the packet. The rest of it may be overwritten.
pub fn Model.encode(self, packet: [u8], edit output: [u8]) -> Size {
  require output.size > packet.size
  claim 1 <= result <= packet.size + 1
  claim never allocates
  claim never panics
  claim terminates

  // Codes are stored a word at a time, so an output that's smaller than a word needs a stand-in.
  if output.size >= 8 {
    size = @write_codes(packet, edit output)
    if size <= packet.size { return size }
  } else {
    var word = [u8(0); 8]
    size = @write_codes(packet, edit word)
    if size <= packet.size {
      output[..size].copy_from(word[..size])
      return size
    }
  }

  output[0] = stored_marker
  output[1..packet.size + 1].copy_from(packet)
  packet.size + 1
}

// Returns the size of the coded form. If that's more than the output's, what it wrote is garbage.
fn Model.write_codes(self, packet: [u8], edit output: [u8]) -> Int {
  require output.size >= 8
  claim result >= 1

  var walk = @map.start()
  var recent = u64(1), bit_count = 1  // `recent` has the last 64 bits.
  loop {
    invariant walk.slot <= walk.last_slot < @map.slots.size
    invariant 1 <= bit_count <= 1 + 16 * walk.position and walk.position <= packet.size
    decreases packet.size - walk.position

    // The word from here has room for the unfinished byte and three of the longest codes. Storing
    // it every time is faster than a branch on how full it is.
    start = min(bit_count >> 3, output.size - 8)
    spec first = walk.position
    for step in 0..3 {
      invariant walk.slot <= walk.last_slot < @map.slots.size
      invariant walk.position == first + step

      if walk.position >= packet.size {
        store_recent(edit output, start, recent, bit_count)
        return (bit_count + 7) >> 3
      }

      byte = packet[walk.position]
      code = @tables[@map.table_at(walk)].codes[byte]
      recent = (recent <<% code.length) | code.bits
      bit_count += code.length

      walk.advance(byte)
      if @map.has_just_passed_kind(walk) {
        @map.enter_row(edit walk)
        break  // This keeps the test a branch, as in read_codes.
      }
    }

    store_recent(edit output, start, recent, bit_count)
  }
}

// Stores the word at `start`, so that the recent bits end at bit_count and zeros finish their byte.
inline fn store_recent(edit output: [u8], start: Size, recent: u64, bit_count: Int) {
  output.store_be64(start, recent <<% ((8 * start - bit_count) & 63))
}

// `malformed` means that no packet encodes to these bytes.
pub type DecodeError = malformed | output_too_small

DecodeError is Shown {
  fn text(self) -> Text {
    match self {
      :malformed => "the bytes aren't a packet that this model encoded"
      :output_too_small => "the decoded packet doesn't fit in the output"
    }
  }
}

// Writes the original packet at the start of `output`, and returns its size. There's no checksum,
// so damaged bytes, or those from another model, may decode to a wrong packet.
pub fn Model.decode(self, encoded: [u8], edit output: [u8]) -> Size fails DecodeError {
  claim if succeeds { result <= output.size }
  claim never allocates
  claim never panics
  claim terminates

  first = encoded.first() else fail :malformed
  if first == stored_marker {
    packet = encoded[1..]
    if packet.size > output.size { fail :output_too_small }
    output[..packet.size].copy_from(packet)
    return packet.size
  }

  if first < 0x80 { fail :malformed }

  // Codes are loaded a word at a time, so less than a word has to be padded.
  if encoded.size >= 8 { return @read_codes(encoded, 8 * encoded.size, edit output) }
  @read_codes(encoded.load_le64_padded().le_bytes(), 8 * encoded.size, edit output)
}

// Decodes the bits before `end`. Any after it are zeros.
fn Model.read_codes(self, encoded: [u8], end: Int, edit output: [u8]) -> Size fails DecodeError {
  require encoded.size >= 8, 8 <= end <= 8 * encoded.size

  var walk = @map.start()
  var at = 1
  var window = bits_at(encoded, at)

  // The first pass reads up to the kind, and the second reads the rest. In a single loop, the test
  // for the kind compiles to a conditional move, so every slot waits for the byte before it, and
  // decoding takes twice as long.
  for _ in 0..2 {
    invariant walk.slot <= walk.last_slot < @map.slots.size

    loop {
      decreases end - at

      found = @tables[@map.table_at(walk)].matches[Int(window >> (64 - max_length))]
      next = at + found.length
      if next > end { break }

      // An escaped byte is in the window too, but loading it again keeps this rare case a branch.
      var byte = found.byte
      if found.length > max_length { byte = u8(bits_at(encoded, next - 8) >> 56) }
      if walk.position >= output.size { fail :output_too_small }
      output[walk.position] = byte

      // Loading from the old place means that the load doesn't wait for the lookup.
      window = bits_at(encoded, at) <<% found.length
      at = next

      walk.advance(byte)
      if @map.has_just_passed_kind(walk) {
        @map.enter_row(edit walk)
        break
      }
    }
  }

  if end - at >= 8 or window != 0 { fail :malformed }
  walk.position
}

// Returns at least 57 bits from a bit offset, in the top of the result. Those past the end are 0.
inline fn bits_at(bytes: [u8], at: Int) -> u64 {
  require bytes.size >= 8, 0 <= at < 8 * bytes.size

  start = min(at >> 3, bytes.size - 8)
  bytes.load_be64(start) <<% (at - 8 * start)
}
