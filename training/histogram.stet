// Counts of bytes, with an estimate of the bits that one table would spend on them.
//
// The estimate is their entropy, corrected in two ways that matter for fields that barely change:
// - No code is shorter than a bit. So a byte that makes up more than half of the counts costs
//   exactly one, and the rest share the other half of the codes.
// - The escape always needs room, so all bytes but one cost at least two bits.

// Estimates are whole numbers of this fraction of a bit. Sums of them are exact, so a shortcut
// gives the same answer as adding everything up again.
pub const units_per_bit = 1 << 16

pub type Histogram { pub readonly counts: [Size; 256], pub readonly outline: Outline }

// What's worked out from a histogram's counts.
pub type Outline {
  pub readonly seen: [u64; 4],  // A bit for each byte whose count isn't 0.
  pub readonly summary: Summary,
  pub readonly estimate: Int,
}

// All that an estimate depends on. log_sum adds up the weighted_log of each count.
pub data Summary { total: Size, largest: Size, log_sum: Int }

pub fn Histogram.of(counts: [Size; 256]) -> Histogram {
  var seen = [u64(0); 4]
  var summary = Summary { total: 0, largest: 0, log_sum: 0 }
  for byte, count in counts {
    if count == 0 { continue }
    seen[byte / 64] |= u64(1) << (byte % 64)
    summary.total += count
    summary.largest = max(summary.largest, count)
    summary.log_sum += weighted_log(count)
  }

  Histogram { counts, outline: Outline { seen, summary, estimate: summary.estimate() } }
}

// How much more the two would cost with one table than with one each.
pub fn Histogram.merge_cost(self, other: Histogram) -> Int {
  @outline.merge_cost(other.outline, byte => (@counts[byte], other.counts[byte]))
}

// The same, wherever the counts are kept. It only asks for those of the bytes that both have seen.
pub inline fn Outline.merge_cost(self, other: Outline, counts_of: fn(u8) -> (Size, Size)) -> Int {
  var largest = max(@summary.largest, other.summary.largest)
  var log_sum = @summary.log_sum + other.summary.log_sum
  for word in 0..4 {
    var in_both = @seen[word] & other.seen[word]
    while in_both != 0 {
      (ours, theirs) = counts_of(u8(64 * word + in_both.trailing_zeros()))
      in_both &= in_both - 1
      largest = max(largest, ours + theirs)
      log_sum += weighted_log(ours + theirs) - weighted_log(ours) - weighted_log(theirs)
    }
  }

  together = Summary { total: @summary.total + other.summary.total, largest, log_sum }
  together.estimate() - @estimate - other.estimate
}

// A lower bound on a merge's cost, since their floor together is at least the sum of their floors.
// Many contexts that barely change merge for exactly 0, and a rough bound can't show that they tie.
pub inline fn Outline.least_cost(self, other: Outline) -> Int {
  (@summary.floor() - @estimate) + (other.summary.floor() - other.estimate)
}

// A bit for the commonest byte, and two for each other.
inline fn Summary.floor(self) -> Int { (2 * @total - @largest) * units_per_bit }

fn Summary.estimate(self) -> Int {
  rest = @total - @largest
  ideal = if @largest <= rest {
    weighted_log(@total) - @log_sum
  } else {
    @total * units_per_bit + weighted_log(rest) - (@log_sum - weighted_log(@largest))
  }

  max(ideal, @floor())
}

const small_weighted_logs: List<Int> = List.filled_by(4096, count => compute_weighted_log(count))

// Returns count * log2(count), in units.
inline fn weighted_log(count: Size) -> Int {
  if count < small_weighted_logs.size { return small_weighted_logs[count] }
  compute_weighted_log(count)
}

fn compute_weighted_log(count: Size) -> Int {
  if count == 0 { return 0 }
  units = F64(count) * F64(count).log2() * F64(units_per_bit)
  (units + 0.5).to_int() else panic("the samples fit in memory, so they're under 2^41 bytes")
}
