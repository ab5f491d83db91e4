// Counts bytes by the byte that precedes them.

import ./counting { add_count }

pub data Pair { previous: u8, byte: u8 }
pub data PairCount { pair: Pair, count: Size where it > 0 }

const pair_count = 256 * 256

// Has a cell for every pair, but only visits those in use, so it's cheap to reuse for a few pairs.
// The first seen_count of `seen` are the cells in use. It has room for one more.
pub type Tally { cells: List<Size>, seen: List<u16>, seen_count: Size }
  where cells.size == pair_count and seen.size == pair_count + 1
  claim @seen_count == @cells.count(count => count > 0)
  claim every at in 0..@seen_count {
    @cells[@seen[at]] > 0 and every earlier in 0..at { @seen[earlier] != @seen[at] }
  }

pub fn Tally.new() -> Tally {
  Tally { cells: List.filled(pair_count, 0), seen: List.filled(pair_count + 1, 0), seen_count: 0 }
}

pub inline fn Tally.add(edit self, pair: Pair, count: Size = 1) {
  require count > 0

  // Whether a pair is new can't be predicted, so this has no branch.
  cell = 256 * Int(pair.previous) + pair.byte
  @seen[@seen_count] = u16(cell)
  @seen_count += Int(@cells[cell] == 0)
  add_count(edit @cells[cell], count)
}

// Returns the count of each pair, in the order that they were first added, and starts again from
// nothing.
pub fn Tally.drain(edit self) -> List<PairCount> {
  var counts = List<PairCount>()
  @drain_into(edit counts)
  counts
}

pub fn Tally.drain_into(edit self, edit counts: List<PairCount>) {
  counts.clear()
  counts.reserve(@seen_count)
  for done, cell in @seen[..@seen_count] {
    invariant @cells.count(count => count > 0) == @seen_count - done
    invariant every at in done..@seen_count { @cells[@seen[at]] > 0 }

    pair = Pair { previous: u8(cell >> 8), byte: u8.wrap(cell) }
    counts.push(PairCount { pair, count: replace(edit @cells[cell], 0) })
  }

  @seen_count = 0
}

// How often each byte occurs, whatever precedes it.
pub fn byte_counts(counts: [PairCount]) -> [Size; 256] {
  var totals: [Size; 256] = [0; 256]
  for entry in counts { add_count(edit totals[entry.pair.byte], entry.count) }
  totals
}
