// Counts bytes by the byte that precedes them.

pub data Pair { previous: u8, byte: u8 }
pub data PairCount { pair: Pair, count: Size }

const pair_count = 256 * 256

// Has a cell for every pair, but only visits those in use, so it's cheap to reuse for a few pairs.
// The first seen_count of `seen` are the cells in use. It has room for one more.
pub type Tally { cells: List<Size>, seen: List<u16>, seen_count: Size }
  where cells.size == pair_count and seen.size == pair_count + 1

pub fn Tally.new() -> Tally {
  Tally { cells: List.filled(pair_count, 0), seen: List.filled(pair_count + 1, 0), seen_count: 0 }
}

pub inline fn Tally.add(edit self, pair: Pair, count: Size = 1) {
  require count > 0

  // Whether a pair is new can't be predicted, so this has no branch.
  cell = 256 * Int(pair.previous) + pair.byte
  @seen[@seen_count] = u16(cell)
  @seen_count += Int(@cells[cell] == 0)
  @cells[cell] += count
}

// Returns the count of each pair, in the order that they were first added, and starts again from
// nothing.
pub fn Tally.drain(edit self) -> List<PairCount> {
  var counts = List<PairCount>()
  @drain_into(edit counts)
  counts
}

pub fn Tally.drain_into(edit self, edit counts: List<PairCount>) {
  counts.clear()
  counts.reserve(@seen_count)
  for cell in @seen[..@seen_count] {
    pair = Pair { previous: u8(cell >> 8), byte: u8.wrap(cell) }
    counts.push(PairCount { pair, count: replace(edit @cells[cell], 0) })
  }

  @seen_count = 0
}

// How often each byte occurs, whatever precedes it.
pub fn byte_counts(counts: [PairCount]) -> [Size; 256] {
  var totals: [Size; 256] = [0; 256]
  for entry in counts { totals[entry.pair.byte] += entry.count }
  totals
}
