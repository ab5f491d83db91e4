// Keeps sixteen histograms side by side, so that vectors can bound the cost of merging another with
// each of them. A bound is never above the exact cost, so it can rule a merge out but not choose
// it.
//
// Here a histogram's weight is the sum of count * log2(count), as in histogram.stet, but in bits
// and with a rough logarithm.

import ./histogram { Histogram, Outline, units_per_bit }
import ./rough_log { log_scale, rough_weight, scaled_log }

pub const lane_count = 16

pub type Lane = Int where 0 <= it < lane_count
pub type Lanes = [F32; lane_count]

// Two of these add up to an i32. A histogram with a larger total has no counts in its tile, and no
// bounds but minus infinity.
type Count = i32 where 0 <= it < 1 << 30
type Row = [Count; lane_count]

pub fn fits(outline: Outline) -> Bool { outline.summary.total < 1 << 30 }

// A band is the 16 bytes that share their high four bits.
const band_count = 16

// How far a bound may be off, in bits for each byte that was counted. It adds up at most three sets
// of rough weights, each off by under 0.0001 a byte. It's also rounded about 140 times, each by
// 2^-24 of at most 31 bits a byte. That isn't proved, so tiles.tests expects half of this to be
// spare.
const tolerance = F32(0.0006)

pub type Tile {
  counts: [Row; 256] = [[0; lane_count]; 256],
  band_counts: [Row; band_count] = [[0; lane_count]; band_count],
  total: Row = [0; lane_count],
  largest: [i32; lane_count] = [0; lane_count],
  commonest: [u8; lane_count] = [0; lane_count],
  weight: Lanes = [0.0; lane_count],
  band_weight: Lanes = [0.0; lane_count],
  estimate: Lanes = [0.0; lane_count],
}
  claim every count in @largest { 0 <= count < 1 << 30 }

// One lane's histogram, in the form that's compared with whole tiles.
pub type Probe {
  counts: [Count; 256] = [0; 256],
  band_counts: [Count; band_count] = [0; band_count],
  total: Count,
  commonest: u8,
  seen: [u8; 256] = [0; 256],  // The first seen_count are the bytes whose count isn't 0.
  pub readonly seen_count: Size where it <= 256 = 0,
  weight: F32,
  band_weight: F32,
  estimate: F32,
}

pub inline fn in_bits(units: Int) -> F32 { F32(units) / F32(units_per_bit) }

pub proof fn in_bits_keeps_order(less: Int, more: Int) {
  require Int.min_value() <= less <= more <= Int.max_value()
  claim in_bits(less) <= in_bits(more)
}

// A bound of minus infinity becomes one that's below any cost.
pub inline fn in_units(bound: F32) -> Int {
  (F64(bound) * F64(units_per_bit)).to_int() else Int.min_value()
}

pub fn Tile.new() -> Tile { Tile {} }

// One lane's counts.
pub spec fn Tile.column(self, lane: Lane) -> List<Size> {
  opaque

  claim result.size == 256 and every byte, count in result { count == @counts[byte][lane] }

  @counts.map(row => Size(row[lane]))
}

pub fn Tile.store(edit self, lane: Lane, stored: Histogram) {
  claim if fits(stored.outline) { @column(lane) == stored.counts }
  claim every other: Lane { other == lane or @column(other) == (old self).column(other) }
  claim never panics

  proof histogram.total_is_sum(stored.outline)
  if not fits(stored.outline) {
    @estimate[lane] = F32.infinity()
    return
  }

  for byte, count in stored.counts {
    @counts[byte][lane] = i32(count)
    if count == stored.outline.summary.largest { @commonest[lane] = u8(byte) }
  }

  var band_weight = 0.0
  for band in 0..band_count {
    prove stored.counts
      == stored.counts[..16 * band]
        + stored.counts[16 * band..16 * band + 16]
        + stored.counts[16 * band + 16..]
    prove stored.counts[16 * band..16 * band + 16].sum() <= stored.counts.sum()
    count = stored.counts[16 * band..16 * band + 16].sum()
    @band_counts[band][lane] = i32(count)
    if count > 0 { band_weight += F64(count) * F64(count).log2() }
  }

  @total[lane] = i32(stored.outline.summary.total)
  @largest[lane] = i32(stored.outline.summary.largest)
  @weight[lane] = in_bits(stored.outline.summary.log_sum)
  @band_weight[lane] = F32(band_weight)
  @estimate[lane] = in_bits(stored.outline.estimate)
}

pub fn Tile.probe(self, lane: Lane) -> Probe {
  claim never panics

  var probe = Probe {
    total: @total[lane],
    commonest: @commonest[lane],
    weight: @weight[lane],
    band_weight: @band_weight[lane],
    estimate: @estimate[lane],
  }

  for band in 0..band_count { probe.band_counts[band] = @band_counts[band][lane] }
  for byte in 0..256 {
    count = @counts[byte][lane]
    probe.counts[byte] = count
    probe.seen[probe.seen_count] = u8(byte)
    probe.seen_count += Int(count > 0)
  }

  probe
}

pub fn Tile.copy_lane(edit self, lane: Lane, source: Tile, from: Lane) {
  claim @column(lane) == source.column(from)
  claim every other: Lane { other == lane or @column(other) == (old self).column(other) }

  for byte in 0..256 { @counts[byte][lane] = source.counts[byte][from] }
  for band in 0..band_count { @band_counts[band][lane] = source.band_counts[band][from] }
  @total[lane] = source.total[from]
  @largest[lane] = source.largest[from]
  @commonest[lane] = source.commonest[from]
  @weight[lane] = source.weight[from]
  @band_weight[lane] = source.band_weight[from]
  @estimate[lane] = source.estimate[from]
}

pub inline fn Tile.count(self, lane: Lane, byte: u8) -> Size { @counts[byte][lane] }

// Bounds from the bands alone, which are quick and rule out unlike histograms. Merging raises the
// bytes' weight by no more than it raises the bands'.
pub inline fn Tile.loose_bounds(self, probe: Probe) -> Lanes {
  claim never panics
  claim terminates

  var weight = merged_weights(@band_counts, probe.band_counts)
  for k in 0..lane_count {
    weight[k] += (@weight[k] - @band_weight[k]) + (probe.weight - probe.band_weight)
  }

  @bounds(probe, weight, @largest)
}

// Bounds from all the bytes.
pub inline fn Tile.close_bounds(self, probe: Probe) -> Lanes {
  claim never panics
  claim terminates

  var tops = [i32(0); lane_count]
  for k in 0..lane_count { tops[k] = @largest[k] + probe.counts[@commonest[k]] }
  if probe.seen_count >= 128 {
    return @bounds(probe, merged_weights(@counts, probe.counts), tops)
  }

  // With few bytes, it's quicker to find how much each of them adds.
  var added = [F32(0); lane_count]
  for byte in probe.seen[..probe.seen_count] {
    count = probe.counts[byte]
    for k in 0..lane_count {
      (before, after) = (F32(@counts[byte][k]), F32(@counts[byte][k] + count))
      added[k] += after.mul_add(scaled_log(after), -(before * scaled_log(before)))
    }
  }

  var weight = @weight
  for k in 0..lane_count { weight[k] += added[k] / log_scale }
  @bounds(probe, weight, tops)
}

// Follows Summary.estimate. The largest merged count isn't known, so each part of the estimate
// takes whichever end of its range gives less. `tops` has a count that each lane's merge reaches.
inline fn Tile.bounds(self, probe: Probe, merged_weight: Lanes, tops: [i32; lane_count]) -> Lanes {
  most = probe.counts[probe.commonest]
  var lowest = [F32(0); lane_count]
  for k in 0..lane_count {
    total = F32(@total[k] + probe.total)
    at_least = F32(max(tops[k], @counts[probe.commonest][k] + most))
    major = larger(at_least, total / 2.0)
    ideal = total + rough_weight(major) + rough_weight(total - major) - merged_weight[k]
    floor = 2.0 * total - F32(@largest[k] + most)
    lowest[k] = larger(ideal, floor) - @estimate[k] - probe.estimate - tolerance * total
  }

  lowest
}

inline fn merged_weights<n>(rows: [Row; n], counts: [Count; n]) -> Lanes {
  // With four sums, an addition needn't wait for the one before it. A `for` would be unrolled into
  // too much code.
  var sums = [[F32(0); lane_count]; 4]
  var first: Size = 0
  while first + 4 <= n {
    for part in 0..4 {
      for k in 0..lane_count {
        merged = F32(rows[first + part][k] + counts[first + part])
        sums[part][k] = merged.mul_add(scaled_log(merged), sums[part][k])
      }
    }

    first += 4
  }

  var weight = [F32(0); lane_count]
  for k in 0..lane_count {
    weight[k] = ((sums[0][k] + sums[1][k]) + (sums[2][k] + sums[3][k])) / log_scale
  }

  weight
}

// Unlike `max`, this is one instruction, since it ignores NaNs.
inline fn larger(a: F32, b: F32) -> F32 {
  if a > b { a } else { b }
}
