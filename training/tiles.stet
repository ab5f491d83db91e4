// Keeps sixteen histograms side by side, so that vectors can bound the cost of merging another with
// each of them. A bound is never above the exact cost, so it can rule a merge out but not choose
// it.
//
// Here a histogram's weight is the sum of count * log2(count), as in histogram.stet, but in bits
// and with a rough logarithm.

import ./histogram { Histogram, units_per_bit }

pub const lane_count = 16

pub type Lane = Int where 0 <= it < lane_count
pub type Lanes = [F32; lane_count]

// Two of these add up to an i32. A histogram with a larger total has no counts in its tile, and no
// bounds but minus infinity.
type Count = i32 where 0 <= it < 1 << 30
type Row = [Count; lane_count]

pub fn fits(histogram: Histogram) -> Bool { histogram.outline.summary.total < 1 << 30 }

// A band is the 16 bytes that share their high four bits.
const band_count = 16

// How far a bound may be off, in bits for each byte that was counted. It adds up at most three sets
// of rough weights, each off by under 0.0001 a byte. It's also rounded about 140 times, each by
// 2^-24 of at most 31 bits a byte.
const tolerance = F32(0.0006)

pub type Tile {
  counts: [Row; 256] = [[0; lane_count]; 256],
  band_counts: [Row; band_count] = [[0; lane_count]; band_count],
  total: Row = [0; lane_count],
  largest: Row = [0; lane_count],
  weight: Lanes = [0.0; lane_count],
  band_weight: Lanes = [0.0; lane_count],
  estimate: Lanes = [0.0; lane_count],
}

// A histogram, in the form that's stored in a tile or compared with one.
pub type Probe {
  counts: [Count; 256] = [0; 256],
  band_counts: [Count; band_count] = [0; band_count],
  total: Count = 0,
  commonest: u8 = 0,
  seen: List<u8> = [],
  weight: F32 = 0.0,
  band_weight: F32 = 0.0,
  estimate: F32,
}

pub inline fn in_bits(units: Int) -> F32 { F32(units) / F32(units_per_bit) }

pub fn Probe.of(histogram: Histogram) -> Probe {
  if not fits(histogram) { return Probe { estimate: F32.infinity() } }
  outline = histogram.outline
  var probe = Probe {
    total: i32(outline.summary.total),
    weight: in_bits(outline.summary.log_sum),
    estimate: in_bits(outline.estimate),
  }

  probe.seen.reserve(256)
  for byte, count in histogram.counts {
    if count == 0 { continue }
    probe.seen.push(u8(byte))
    probe.counts[byte] = i32(count)
    probe.band_counts[byte >> 4] += i32(count)
    if count == outline.summary.largest { probe.commonest = u8(byte) }
  }

  for count in probe.band_counts {
    if count > 0 { probe.band_weight += F32(F64(count) * F64(count).log2()) }
  }

  probe
}

pub fn Tile.new() -> Tile { Tile {} }

pub fn Tile.store(edit self, lane: Lane, probe: Probe) {
  for byte in 0..256 { @counts[byte][lane] = probe.counts[byte] }
  for band in 0..band_count { @band_counts[band][lane] = probe.band_counts[band] }
  @total[lane] = probe.total
  @largest[lane] = probe.counts[probe.commonest]
  @weight[lane] = probe.weight
  @band_weight[lane] = probe.band_weight
  @estimate[lane] = probe.estimate
}

pub inline fn Tile.count(self, lane: Lane, byte: u8) -> Size { @counts[byte][lane] }

// Bounds from the bands alone, which are quick and rule out unlike histograms. Merging raises the
// bytes' weight by no more than it raises the bands'.
pub inline fn Tile.loose_bounds(self, probe: Probe) -> Lanes {
  var weight = merged_weights(@band_counts, probe.band_counts)
  for k in 0..lane_count {
    weight[k] += (@weight[k] - @band_weight[k]) + (probe.weight - probe.band_weight)
  }

  @bounds(probe, weight)
}

// Bounds from all the bytes.
pub inline fn Tile.close_bounds(self, probe: Probe) -> Lanes {
  if probe.seen.size >= 128 { return @bounds(probe, merged_weights(@counts, probe.counts)) }

  // With few bytes, it's quicker to find how much each of them adds.
  var added = [F32(0); lane_count]
  for byte in probe.seen {
    count = probe.counts[byte]
    for k in 0..lane_count {
      (before, after) = (F32(@counts[byte][k]), F32(@counts[byte][k] + count))
      added[k] += after.mul_add(scaled_log(after), -(before * scaled_log(before)))
    }
  }

  var weight = @weight
  for k in 0..lane_count { weight[k] += added[k] / log_scale }
  @bounds(probe, weight)
}

// Follows Summary.estimate. The largest merged count isn't known, so each part of the estimate
// takes whichever end of its range gives less.
inline fn Tile.bounds(self, probe: Probe, merged_weight: Lanes) -> Lanes {
  most = probe.counts[probe.commonest]
  var lowest = [F32(0); lane_count]
  for k in 0..lane_count {
    total = F32(@total[k] + probe.total)
    at_least = F32(max(@largest[k], @counts[probe.commonest][k] + most))
    major = larger(at_least, total / 2.0)
    ideal = total + rough_weight(major) + rough_weight(total - major) - merged_weight[k]
    floor = 2.0 * total - F32(@largest[k] + most)
    lowest[k] = larger(ideal, floor) - @estimate[k] - probe.estimate - tolerance * total
  }

  lowest
}

inline fn merged_weights<n>(rows: [Row; n], counts: [Count; n]) -> Lanes {
  // With four sums, an addition needn't wait for the one before it.
  var sums = [[F32(0); lane_count]; 4]
  for first in 0..n / 4 {
    for part in 0..4 {
      for k in 0..lane_count {
        merged = F32(rows[4 * first + part][k] + counts[4 * first + part])
        sums[part][k] = merged.mul_add(scaled_log(merged), sums[part][k])
      }
    }
  }

  var weight = [F32(0); lane_count]
  for k in 0..lane_count {
    weight[k] = ((sums[0][k] + sums[1][k]) + (sums[2][k] + sums[3][k])) / log_scale
  }

  weight
}

// Unlike `max`, this is one instruction, since it ignores NaNs.
inline fn larger(a: F32, b: F32) -> F32 {
  if a > b { a } else { b }
}

inline fn rough_weight(count: F32) -> F32 { count * scaled_log(count) / log_scale }

const log_scale = F32(1 << 23)
const bits_of_one = u32(0x3f80_0000)

// Returns log_scale * log2(count), or a finite number for 0. A float's bits are nearly that
// already, and a polynomial in its mantissa corrects them to within 0.0001 of the logarithm.
inline fn scaled_log(count: F32) -> F32 {
  bits = count.bits()
  mantissa = F32.from_bits((bits & 0x7f_ffff) | bits_of_one)
  nearly = F32(i32.wrap(bits -% (bits_of_one + 12_690_745)))
  (-0.08161581 * log_scale)
    .mul_add(mantissa, 0.64514239 * log_scale)
    .mul_add(mantissa, -2.12067518 * log_scale)
    .mul_add(mantissa, 3.07009084 * log_scale)
    .mul_add(mantissa, nearly)
}
