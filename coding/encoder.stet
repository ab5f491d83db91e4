// Encodes a packet.

part of model

// Writes the encoded packet at the start of `output`, and returns its size. `output` has to be at
// least a byte longer than the packet. The rest of it may be overwritten.
pub fn Model.encode(self, packet: [u8], edit output: [u8]) -> Size {
  require output.size > packet.size
  claim 1 <= result <= packet.size + 1
  claim never allocates
  claim never panics
  claim terminates

  // Codes are stored a word at a time, so an output that's smaller than a word needs a stand-in.
  if output.size >= 8 {
    size = @write_codes(packet, edit output)
    if size <= packet.size { return size }
  } else {
    var word = [u8(0); 8]
    size = @write_codes(packet, edit word)
    if size <= packet.size {
      output[..size].copy_from(word[..size])
      return size
    }
  }

  output[0] = stored_marker
  output[1..packet.size + 1].copy_from(packet)
  packet.size + 1
}

// Returns the size of the coded form. If that's more than the output's, what it wrote is garbage.
fn Model.write_codes(self, packet: [u8], edit output: [u8]) -> Int {
  require output.size >= 8
  claim result >= 1

  var walk = Walk { last_slot: @kind_offset }
  var recent = u64(1), bit_count = 1  // `recent` has the last 64 bits.
  loop {
    invariant walk.slot <= walk.last_slot < @slots.size
    invariant 1 <= bit_count <= 1 + 16 * walk.position and walk.position <= packet.size
    decreases packet.size - walk.position

    // The word from here has room for the unfinished byte and three of the longest codes. Storing
    // it every time is faster than a branch on how full it is.
    start = min(bit_count >> 3, output.size - 8)
    spec first = walk.position
    for step in 0..3 {
      invariant walk.slot <= walk.last_slot < @slots.size
      invariant walk.position == first + step

      if walk.position >= packet.size {
        store_recent(edit output, start, recent, bit_count)
        return (bit_count + 7) >> 3
      }

      byte = packet[walk.position]
      code = @table_for(@slots[walk.slot], walk.previous).codes[byte]
      recent = (recent <<% code.length) | code.bits
      bit_count += code.length

      walk.advance(byte)
      if walk.position == Int(@kind_offset) + 1 {
        (walk.slot, walk.last_slot) = (@rows[byte].first, @rows[byte].last)
        break  // This keeps the test a branch.
      }
    }

    store_recent(edit output, start, recent, bit_count)
  }
}

// Stores the word at `start`, so that the recent bits end at bit_count and zeros finish their byte.
inline fn store_recent(edit output: [u8], start: Size, recent: u64, bit_count: Int) {
  output.store_be64(start, recent <<% ((8 * start - bit_count) & 63))
}
