// Counts bytes by the byte that precedes them.

pub data Pair { previous: u8, byte: u8 }
pub data PairCount { pair: Pair, count: Size }

// Has a cell for every pair, but only visits those in use, so it's cheap to reuse for a few pairs.
pub type Tally { cells: List<Size>, seen: List<Pair> } where cells.size == 256 * 256

pub fn Tally.new() -> Tally { Tally { cells: List.filled(256 * 256, 0), seen: [] } }

pub fn Tally.add(edit self, pair: Pair, count: Size = 1) {
  require count > 0

  if @cells[pair.cell()] == 0 { @seen.push(pair) }
  @cells[pair.cell()] += count
}

// Returns the count of each pair that was added, and starts again from nothing.
pub fn Tally.drain(edit self) -> List<PairCount> {
  counts = @seen.map(pair => PairCount { pair, count: @cells[pair.cell()] })
  for pair in @seen { @cells[pair.cell()] = 0 }
  @seen.clear()
  counts
}

fn Pair.cell(self) -> Size { 256 * Int(@previous) + @byte }

// How often each byte occurs, whatever precedes it.
pub fn byte_counts(counts: [PairCount]) -> [Size; 256] {
  var totals: [Size; 256] = [0; 256]
  for entry in counts { totals[entry.pair.byte] += entry.count }
  totals
}
