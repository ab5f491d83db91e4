import ../support/histograms { merged }

fn histogram_of(seen: [(u8, u16)]) -> Histogram {
  var counts: [Size; 256] = [0; 256]
  for (byte, count) in seen { counts[byte] += count }
  Histogram.of(counts)
}

// Adds up each byte's ideal code length.
fn plain_bits(counts: [Size]) -> F64 {
  total = F64(counts.sum())
  majority = counts.first_where(count => 2.0 * F64(count) > total)
  var bits = 0.0
  for count in counts.filter(count => count > 0) {
    length = match majority {
      none => (total / F64(count)).log2()
      some(most) if most == count => 1.0
      some(most) => 1.0 + ((total - F64(most)) / F64(count)).log2()
    }

    bits += F64(count) * length
  }

  commonest = F64(counts.max() else 0)
  max(bits, commonest + 2.0 * (total - commonest))
}

test "estimates, worked by hand" {
  expect histogram_of([]).outline.estimate == 0
  expect histogram_of([(7, 100)]).outline.estimate == 100 * units_per_bit
  expect histogram_of([(7, 64), (8, 64)]).outline.estimate == 192 * units_per_bit
  expect histogram_of([(0, 4), (64, 4), (128, 4), (255, 4)]).outline.estimate == 32 * units_per_bit
  expect histogram_of([(1, 90), (2, 4), (3, 4)]).outline.estimate == 106 * units_per_bit
}

test "like counts merge for free, and unlike ones don't" {
  low = histogram_of([(1, 8), (2, 8)])
  expect low.merge_cost(low) == 0

  // Each of the 32 bytes goes from 1.5 bits to 2.
  expect low.merge_cost(histogram_of([(3, 8), (4, 8)])) == 16 * units_per_bit
}

test "an estimate is the sum of ideal lengths" (seen: List<(u8, u16)>) {
  histogram = histogram_of(seen)
  exact = plain_bits(histogram.counts) * F64(units_per_bit)

  // Each count's term is rounded by up to half a unit, and so is the total's.
  expect (F64(histogram.outline.estimate) - exact).abs() <= F64(seen.size + 2) / 2.0
}

test "a merge costs the rise in the estimate" (seen: List<(u8, u16, u16)>) {
  a = histogram_of(seen.map(((byte, count, _)) => (byte, count)))
  b = histogram_of(seen.map(((byte, _, count)) => (byte, count)))
  expect a.merge_cost(b) == merged(a, b).outline.estimate - a.outline.estimate - b.outline.estimate
}
