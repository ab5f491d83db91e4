import random { Rng }

import ../training/histogram { Histogram }

pub fn merged(a: Histogram, b: Histogram) -> Histogram {
  var counts = a.counts
  for byte, count in b.counts { counts[byte] += count }
  Histogram.of(counts)
}

// Counts of one of the shapes that traffic has: even, mostly one byte, or falling off. They cover
// from none of the bytes to all of them, and each is under 2^bits.
pub fn random_counts(edit rng: Rng, bits: Size) -> [Size; 256] {
  var counts: [Size; 256] = [0; 256]
  (first, width) = (64 * rng.below(2), rng.choice([0, 1, 2, 5, 40, 127, 128, 256]) else never)
  (top, shape) = (1 << rng.between(1, bits), rng.below(4))
  for rank in 0..width {
    counts[(first + rank) % 256] = match shape {
      0 => top - 1
      1 => rng.below(top)
      2 => if rank == 0 { top - 1 } else { rng.below(top / 256 + 2) }
      else => rng.below(top) / (rank + 1)
    }
  }

  counts
}
