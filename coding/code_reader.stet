// Reads codes from a packet's bits. It counts back from the packet's end, so that the test for the
// end is just a subtraction's sign.

part proofs/code_reader

import ./bits { bit_at, window_at }
import ./code_table { CodeTable, Match }

// The most zero bytes that one call of read_zeros reads.
pub const longest_run = 8

pub type CodeReader {
  bytes: [u8],

  // The coming bits, from the highest. Any that are past the end of the bytes are arbitrary.
  window: u64,
  pub readonly next: u8,       // The window's top byte, which finds the next code's match.
  pub readonly previous: u64,  // The last code's byte. It's kept wide, to save widening it again.

  // The bits that haven't been read, and the bytes that haven't been loaded into the window.
  pub readonly left: Int,
  pub readonly unloaded: Int,

  // The encoded packet, and how many codes have been read from it.
  pub readonly wire: ProofOnly<List<u8>>,
  pub readonly count: ProofOnly<Int>,
} where bytes.size >= 8 and -longest_run <= left < 8 * bytes.size and 0 <= left - 8 * unloaded < 64
  claim 1 <= @wire.size <= @bytes.size and @wire == @bytes[@bytes.size - @wire.size..]
  claim 0 <= @count < 8 * @wire.size - max(@left, 0)
  claim @left - 8 * @unloaded >= 8 and @next == @window >> 56
  claim shows(@window, @left - 8 * @unloaded, @wire, @left)

// Whether a window starts with the wire's last `left` bits. After the first `held`, some of its
// ones may be missing.
spec fn shows(window: u64, held: Int, wire: [u8], left: Int) -> Bool {
  every k in max(64 - left, 0)..64 {
    bit = bit_at(wire, 8 * wire.size - left + 63 - k)
    if has_bit(window, k) { bit } else { not bit or k < 64 - held }
  }
}

// The next 64 bits of the wire, with zeros past its end.
pub spec fn CodeReader.ahead(self) -> u64 { window_at(@wire, 8 * @wire.size - @left) }

// How many of the wire's bits have been read.
pub spec fn CodeReader.position(self) -> Int { 8 * @wire.size - @left }

// Whether it has been refilled, and hasn't run past the end.
pub spec fn CodeReader.is_ready(self) -> Bool { @held() >= 56 and @left >= 0 }

// Whether it has gone on from an earlier state to a position, and is ready for more.
pub spec fn CodeReader.has_reached(self, earlier: CodeReader, position: Int) -> Bool {
  @wire == earlier.wire and @position() == position and @is_ready()
}

// The byte that a match would give.
pub spec fn CodeReader.byte_for(self, found: Match) -> u64 { found.byte_in(@window) }

// Starts after the first `skipped` bits of the last `size` bytes.
pub inline fn CodeReader.new(bytes: [u8], size: Size, skipped: Size) -> CodeReader {
  require bytes.size >= 8, 1 <= size <= bytes.size, 1 <= skipped <= 8
  claim result.wire == bytes[bytes.size - size..] and result.count == 0 and result.previous == 0
  claim result.left == 8 * size - skipped and result.held() == 64 - skipped

  proof loads_word(bytes, bytes[bytes.size - size..], size)
  window = word_at(bytes, size) <<% skipped
  CodeReader {
    bytes,
    window,
    next: u8(window >> 56),
    previous: 0,
    left: 8 * size - skipped,
    unloaded: size - 8,
    wire: proof_only(bytes[bytes.size - size..]),
    count: proof_only(0),
  }
}

// How many bits the window holds.
pub inline fn CodeReader.held(self) -> Int { @left - 8 * @unloaded }

// Fills the window to at least 56 bits. The load's address dates from the last refill, so it
// doesn't wait for the codes since then.
pub inline fn CodeReader.refill(edit self) {
  claim @held() >= 56
  claim @wire == old @wire
    and @count == old @count
    and @left == old @left
    and @previous == old @previous

  proof loads_word(@bytes, @wire, @unloaded)
  proof fills(@window, word_at(@bytes, @unloaded), @held(), @wire, @left)
  @window |= word_at(@bytes, @unloaded) >> @held()
  @unloaded = (@left - 56) >> 3
}

// Reads the code that `found` matches. Returns false, and reads nothing, if it runs past the end.
pub inline fn CodeReader.read_code(edit self, found: Match) -> Bool {
  require @held() >= 16 + 8
  claim result == (found.length() <= old @left)
  claim @wire == old @wire and @unloaded == old @unloaded
  claim if result {
    @count == old @count + 1
      and @left == old @left - found.length()
      and @previous == (old self).byte_for(found)
  } else {
    identical(self, old self)
  }

  length = found.length()
  if @left - length < 0 { return false }
  @next = u8.wrap(@window >> found.shift)
  @previous = (@window >> 8 >> found.shift) ^ found.flipped_bits
  @window = @window <<% length
  @left -= length
  @count = proof_only(@count + 1)
  true
}

pub inline fn CodeReader.byte(self) -> u8 { u8.wrap(@previous) }

// Has the next code read as if this byte had been the last.
pub inline fn CodeReader.follow(edit self, byte: u8) { @previous = byte }

// A bit that ends a run, at the place in the window where it has to stop.
pub type RunLimit = u64 where it >= 1 << (63 - longest_run)

pub const no_runs: RunLimit = 1 << 63
pub const full_runs: RunLimit = 1 << (63 - longest_run)

// For a table in which a 1 bit stands for a zero byte. If the last byte was zero, this reads the
// zeros that follow it, and returns their count. It may read past the end, and leave `left`
// negative.
pub inline fn CodeReader.read_zeros(edit self, limit: RunLimit) -> Size {
  require @left >= 0, @held() >= longest_run + 8
  claim result <= longest_run
  claim if result > 0 and @previous < 256 { @previous == 0 and limit != no_runs }
  claim every at in 8 * @wire.size - old @left..8 * @wire.size - max(@left, 0) { bit_at(@wire, at) }
  claim @left == old @left - result and @count == old @count + min(result, old @left)
  claim @wire == old @wire and @unloaded == old @unloaded and @previous == old @previous

  // Any other byte is negative once it's negated, so its top bit stops the run at once.
  run = (~@window | limit | (0 -% @previous)).leading_zeros()
  proof run_is_ones(@window, limit, @previous)
  @count = proof_only(@count + min(run, @left))
  @window = @window <<% run
  @next = u8(@window >> 56)
  @left -= run
  run
}

// Whether all that's left is the zeros that finish the last byte.
pub inline fn CodeReader.is_at_padding(self) -> Bool {
  claim result
    == (@left <= 0
      or @left < 8 and every at in 8 * @wire.size - @left..8 * @wire.size { not bit_at(@wire, at) })

  @left < 8 and @bytes[@bytes.size - 1].trailing_zeros() >= @left
}

// The 8 bytes that start so far before the end. The word's bits past the end are arbitrary.
inline fn word_at(bytes: [u8], from_end: Int) -> u64 {
  require bytes.size >= 8, -16 <= from_end <= bytes.size

  start = max(from_end, 8)
  bytes.load_be64(bytes.size - start) <<% ((8 * (start - from_end)) & 63)
}
