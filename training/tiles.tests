import random

import ../tests/helpers { random_counts }

test "the rough logarithm is as close as the tolerance assumes" {
  scale = each(F32(1.0 / 4096.0), 1.0, 262_144.0)
  for step in 4096..=8192 {
    count = F32(step) * scale
    expect (F64(scaled_log(count)) / F64(log_scale) - F64(count).log2()).abs() < 0.0001
  }
}

test "a bound is never above the exact cost" (seed: u32) {
  var rng = random.new(seed), tile = Tile.new()
  bits = rng.between(1, 32)
  stored = List.filled_by(lane_count, _ => Histogram.of(random_counts(edit rng, bits)))
  for lane, other in stored { tile.store(lane, other) }

  for own_lane, one in stored {
    probe = tile.probe(own_lane)
    (loose, close) = (tile.loose_bounds(probe), tile.close_bounds(probe))
    for lane, other in stored {
      cost = in_bits(one.merge_cost(other))
      expect loose[lane] <= cost and close[lane] <= cost
    }
  }
}

test "a close bound is close, and a loose one rules out unlike histograms" {
  var low: [Size; 256] = [0; 256], high: [Size; 256] = [0; 256], tile = Tile.new()
  low[..each(20, 140)].fill(10)
  high[130..].fill(7)
  tile.store(0, Histogram.of(low))
  tile.store(3, Histogram.of(high))

  probe = tile.probe(0)
  cost = in_bits(Histogram.of(low).merge_cost(Histogram.of(high)))
  expect tile.close_bounds(probe)[3] > cost - 2.0
  expect tile.loose_bounds(probe)[3] > 0.9 * cost
}
