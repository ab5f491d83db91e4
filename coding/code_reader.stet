// Reads codes from a packet's bits. It counts back from the packet's end, so that the test for the
// end is just a subtraction's sign.

import ./code_table { Match }

// The most zero bytes that one call of read_zeros reads.
pub const longest_run = 8

pub type CodeReader {
  bytes: [u8],

  // The coming bits, from the highest. Any that are past the end of the bytes are arbitrary.
  window: u64,
  pub readonly next: u8,       // The window's top byte, which finds the next code's match.
  pub readonly previous: u64,  // The last code's byte. It's kept wide, to save widening it again.

  // The bits that haven't been read, and the bytes that haven't been loaded into the window.
  pub readonly left: Int,
  pub readonly unloaded: Int,
} where bytes.size >= 8 and -longest_run <= left < 8 * bytes.size and 0 <= left - 8 * unloaded < 64

// Starts after the first bit of the last `size` bytes.
pub inline fn CodeReader.new(bytes: [u8], size: Size) -> CodeReader {
  require bytes.size >= 8, 1 <= size <= bytes.size

  window = word_at(bytes, size) <<% 1
  CodeReader {
    bytes,
    window,
    next: u8(window >> 56),
    previous: 0,
    left: 8 * size - 1,
    unloaded: size - 8,
  }
}

// How many bits the window holds.
pub inline fn CodeReader.held(self) -> Int { @left - 8 * @unloaded }

// Fills the window to at least 56 bits. The load's address dates from the last refill, so it
// doesn't wait for the codes since then.
pub inline fn CodeReader.refill(edit self) {
  @window |= word_at(@bytes, @unloaded) >> @held()
  @unloaded = (@left - 56) >> 3
}

// Reads the code that `found` matches. Returns false, and reads nothing, if it runs past the end.
pub inline fn CodeReader.read_code(edit self, found: Match) -> Bool {
  require @held() >= 16 + 8

  length = found.length()
  if @left - length < 0 { return false }
  @next = u8.wrap(@window >> found.shift)
  @previous = (@window >> 8 >> found.shift) ^ found.flipped_bits
  @window = @window <<% length
  @left -= length
  true
}

pub inline fn CodeReader.byte(self) -> u8 { u8.wrap(@previous) }

// A bit that ends a run, at the place in the window where it has to stop.
pub type RunLimit = u64 where it >= 1 << (63 - longest_run)

pub const no_runs: RunLimit = 1 << 63
pub const full_runs: RunLimit = 1 << (63 - longest_run)

// For a table in which a 1 bit stands for a zero byte. If the last byte was zero, this reads the
// zeros that follow it, and returns their count. It may read past the end, and leave `left`
// negative.
pub inline fn CodeReader.read_zeros(edit self, limit: RunLimit) -> Size {
  require @left >= 0, @held() >= longest_run + 8
  claim result <= longest_run

  // Any other byte is negative once it's negated, so its top bit stops the run at once.
  run = (~@window | limit | (0 -% @previous)).leading_zeros()
  @window = @window <<% run
  @next = u8(@window >> 56)
  @left -= run
  run
}

// Whether all that's left is the zeros that finish the last byte.
pub inline fn CodeReader.is_at_padding(self) -> Bool {
  @left < 8 and @bytes[@bytes.size - 1].trailing_zeros() >= @left
}

// The 8 bytes that start so far before the end. The word's bits past the end are arbitrary.
inline fn word_at(bytes: [u8], from_end: Int) -> u64 {
  require bytes.size >= 8, -16 <= from_end <= bytes.size

  start = max(from_end, 8)
  bytes.load_be64(bytes.size - start) <<% ((8 * (start - from_end)) & 63)
}
