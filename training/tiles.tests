import random

import ../support/hard_cases
import ../support/histograms { random_counts }

test "the rough logarithm is as close as the tolerance assumes" {
  scale = each(F32(1.0 / 4096.0), 1.0, 262_144.0)
  for step in 4096..=8192 {
    count = F32(step) * scale
    expect (F64(scaled_log(count)) / F64(log_scale) - F64(count).log2()).abs() < 0.0001
  }
}

test "a bound is never above the exact cost" (seed: u32) {
  var rng = random.new(seed), tile = Tile.new()
  bits = rng.between(1, 32)
  stored = List.filled_by(lane_count, _ => Histogram.of(random_counts(edit rng, bits)))
  for lane, other in stored { tile.store(lane, other) }

  for own_lane, one in stored {
    probe = tile.probe(own_lane)
    (loose, close) = (tile.loose_bounds(probe), tile.close_bounds(probe))
    for lane, other in stored {
      cost = one.merge_cost(other)
      expect loose[lane] <= in_bits(cost) and close[lane] <= in_bits(cost)
      expect in_units(loose[lane]) <= cost and in_units(close[lane]) <= cost
    }
  }
}

// A bound that's barely safe here would be too high for some histograms that no test has.
test "the hardest cases leave over half of the tolerance unused" (seed: u32) {
  var rng = random.new(seed), tile = Tile.new()
  stored = hard_cases.family(edit rng, lane_count)
  for lane, other in stored { tile.store(lane, other) }

  for own_lane, one in stored {
    probe = tile.probe(own_lane)
    (loose, close) = (tile.loose_bounds(probe), tile.close_bounds(probe))
    for lane, other in stored {
      margin = F64(tolerance) / 2.0 * F64(one.outline.summary.total + other.outline.summary.total)
      highest = F64(one.merge_cost(other)) / F64(units_per_bit) - margin
      expect F64(loose[lane]) <= highest and F64(close[lane]) <= highest
    }
  }
}

test "a lane that outgrows its tile has no bounds, whatever it held before" {
  var counts: [Size; 256] = [0; 256], tile = Tile.new()
  counts[7] = (1 << 30) - 1
  for lane in 0..2 { tile.store(lane, Histogram.of(counts)) }
  expect tile.close_bounds(tile.probe(0))[1].is_finite()

  counts[each(7, 8)] += 1
  tile.store(each(0, 1), Histogram.of(counts))
  expect tile.loose_bounds(tile.probe(0))[1] == -F32.infinity()
  expect tile.close_bounds(tile.probe(0))[1] == -F32.infinity()
  expect in_units(-F32.infinity()) == Int.min_value()
}

test "a close bound is close, and a loose one rules out unlike histograms" {
  var low: [Size; 256] = [0; 256], high: [Size; 256] = [0; 256], tile = Tile.new()
  low[..each(20, 140)].fill(10)
  high[130..].fill(7)
  tile.store(0, Histogram.of(low))
  tile.store(3, Histogram.of(high))

  probe = tile.probe(0)
  cost = in_bits(Histogram.of(low).merge_cost(Histogram.of(high)))
  expect tile.close_bounds(probe)[3] > cost - 2.0
  expect tile.loose_bounds(probe)[3] > 0.9 * cost
}
