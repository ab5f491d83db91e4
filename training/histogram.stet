// Counts of bytes, with an estimate of the bits that one table would spend on them.
//
// The estimate is their entropy, corrected in two ways that matter for fields that barely change:
// - No code is shorter than a bit. So a byte that makes up more than half of the counts costs
//   exactly one, and the rest share the other half of the codes.
// - The escape always needs room, so all bytes but one cost at least two bits.

part proofs/histogram

// Estimates are whole numbers of this fraction of a bit. Sums of them are exact, so a shortcut
// gives the same answer as adding everything up again.
pub const units_per_bit = 1 << 16

pub type Histogram { pub readonly counts: [Size; 256], pub readonly outline: Outline }
  claim @outline.counts == @counts

// What's worked out from a histogram's counts.
pub type Outline {
  pub readonly seen: [u64; 4],  // A bit for each byte whose count isn't 0.
  pub readonly summary: Summary,
  pub readonly estimate: Int,
  pub readonly counts: ProofOnly<List<Size>>,
}
  claim @counts.size == 256 and sums_up(@summary, @counts, 256)
  claim @estimate == estimate_of(@counts)
  claim every byte, count in @counts { has_bit(@seen[byte / 64], byte % 64) == (count > 0) }

// The estimated bits that a merge adds, worked out from scratch.
pub spec fn added_bits(first: Outline, second: Outline) -> Int {
  opaque

  estimate_of(joined(first.counts, second.counts))
    - estimate_of(first.counts)
    - estimate_of(second.counts)
}

pub spec fn joined(first: [Int], second: [Int]) -> List<Int> {
  opaque

  require first.size == 256, second.size == 256
  claim result.size == 256 and every byte in 0..256 { result[byte] == first[byte] + second[byte] }

  range_list(0, 256).map(byte => first[byte] + second[byte])
}

spec fn estimate_of(counts: [Int]) -> Int { sums_of(counts, 256).estimate() }

spec fn Sums.estimate(self) -> Int {
  opaque

  claim result >= (2 * @total - @largest) * units_per_bit

  Sums { total, largest, log_sum } = self
  rest = total - largest
  ideal = if largest <= rest {
    log_units(total) - log_sum
  } else {
    total * units_per_bit + log_units(rest) + log_units(largest) - log_sum
  }

  max(ideal, (largest + 2 * rest) * units_per_bit)
}

// The largest Int is kept for when there's no merge.
pub type Cost = Int where it < Int.max_value()

// All that an estimate depends on. log_sum adds up the weighted_log of each count.
pub data Summary { total: Size, largest: Size, log_sum: Int }

pub fn Histogram.of(counts: [Size; 256]) -> Histogram {
  claim result.counts == counts

  var seen = [u64(0); 4]
  var summary = Summary { total: 0, largest: 0, log_sum: 0 }
  for byte, count in counts {
    invariant every other in 0..256 {
      has_bit(seen[other / 64], other % 64) == (other < byte and counts[other] > 0)
    }

    if count == 0 { continue }
    seen[byte / 64] |= u64(1) << (byte % 64)
    summary.total += count
    summary.largest = max(summary.largest, count)
    summary.log_sum += weighted_log(count)
  }

  outline = Outline { seen, summary, estimate: summary.estimate(), counts: proof_only(counts) }
  Histogram { counts, outline }
}

// How much more the two would cost with one table than with one each.
pub fn Histogram.merge_cost(self, other: Histogram) -> Cost {
  claim result == added_bits(@outline, other.outline)

  @outline.merge_cost(other.outline, byte => (@counts[byte], other.counts[byte]))
}

// The same, wherever the counts are kept. It only asks for those of the bytes that both have seen.
pub inline fn Outline.merge_cost(self, other: Outline, counts_of: fn(u8) -> (Size, Size)) -> Cost {
  spec has_counts = every byte: u8 { counts_of(byte) == (@counts[byte], other.counts[byte]) }
  claim if has_counts { result == added_bits(self, other) }

  var largest = max(@summary.largest, other.summary.largest)
  var log_sum = @summary.log_sum + other.summary.log_sum
  for word in 0..4 {
    invariant if has_counts { has_joined(self, other, 64 * word, largest, log_sum) }

    spec var done = 0
    var in_both = @seen[word] & other.seen[word]
    while in_both != 0 {
      invariant if has_counts { has_joined(self, other, 64 * word + done, largest, log_sum) }
      invariant every k in 0..64 {
        has_bit(in_both, k) == (k >= done and is_shared(self, other, 64 * word + k))
      }

      decreases 64 - done

      proof clears_first_bit(in_both)
      proof skips_unshared(
        self,
        other,
        word,
        done,
        in_both,
        in_both.trailing_zeros(),
        largest,
        log_sum,
      )
      spec done = in_both.trailing_zeros() + 1
      (ours, theirs) = counts_of(u8(64 * word + in_both.trailing_zeros()))
      in_both &= in_both - 1
      largest = max(largest, ours + theirs)
      log_sum += weighted_log(ours + theirs) - weighted_log(ours) - weighted_log(theirs)
    }

    proof skips_unshared(self, other, word, done, in_both, 64, largest, log_sum)
  }

  proof joins_sums(@counts, other.counts, 256)
  together = Summary { total: @summary.total + other.summary.total, largest, log_sum }
  together.estimate() - @estimate - other.estimate
}

// A lower bound on a merge's cost, since their floor together is at least the sum of their floors.
// Many contexts that barely change merge for exactly 0, and a rough bound can't show that they tie.
pub inline fn Outline.least_cost(self, other: Outline) -> Int {
  claim result <= added_bits(self, other) by { joins_sums(@counts, other.counts, 256) }

  (@summary.floor() - @estimate) + (other.summary.floor() - other.estimate)
}

// A bit for the commonest byte, and two for each other.
inline fn Summary.floor(self) -> Int { (2 * @total - @largest) * units_per_bit }

fn Summary.estimate(self) -> Int {
  claim result == Sums { total: @total, largest: @largest, log_sum: @log_sum }.estimate()

  rest = @total - @largest
  ideal = if @largest <= rest {
    weighted_log(@total) - @log_sum
  } else {
    @total * units_per_bit + weighted_log(rest) - (@log_sum - weighted_log(@largest))
  }

  max(ideal, @floor())
}

type LogTable { units: List<Int> }
  claim every count, units in @units { units == log_units(count) }

// A broadcast's copies multiply its counts. Noise takes several times as long to cluster if its
// counts are beyond this table, since few of its merges can be ruled out by a bound.
fn LogTable.new() -> LogTable {
  LogTable { units: List.filled_by(1 << 16, count => compute_weighted_log(count)) }
}

const small_logs = LogTable.new()

// Returns count * log2(count), in units.
inline fn weighted_log(count: Size) -> Int {
  claim result == log_units(count)

  if count < small_logs.units.size { return small_logs.units[count] }
  compute_weighted_log(count)
}

fn compute_weighted_log(count: Size) -> Int {
  rounded_units(count) else panic("the samples fit in memory, so they're under 2^41 bytes")
}

fn rounded_units(count: Size) -> Int? {
  if count == 0 { return 0 }
  units = F64(count) * F64(count).log2() * F64(units_per_bit)
  (units + 0.5).to_int()
}
