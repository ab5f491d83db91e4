// Why a merge's cost only needs the counts of the bytes that both sides have seen.

part of histogram

// The proofs know nothing about logarithms, except that a count of 0 adds nothing.
spec fn log_units(count: Int) -> Int {
  if 0 < count <= Size.largest() { rounded_units(count) else 0 } else { 0 }
}

spec data Sums { total: Int, largest: Int, log_sum: Int }

// The summary of the first `end` counts.
spec fn sums_of(counts: [Int], end: Int) -> Sums {
  claim if end <= counts.size {
    every byte in 0..end { counts[byte] <= result.largest }
  }

  if end <= 0 or end > counts.size { return Sums { total: 0, largest: 0, log_sum: 0 } }
  (before, count) = (sums_of(counts, end - 1), counts[end - 1])
  Sums {
    total: before.total + count,
    largest: max(before.largest, count),
    log_sum: before.log_sum + log_units(count),
  }
}

spec fn sums_up(summary: Summary, counts: [Int], end: Int) -> Bool {
  sums_of(counts, end)
    == Sums { total: summary.total, largest: summary.largest, log_sum: summary.log_sum }
}

spec fn is_shared(a: Outline, b: Outline, byte: Int) -> Bool {
  0 <= byte < 256 and a.counts[byte] > 0 and b.counts[byte] > 0
}

// What merge_cost has found, once it has joined the counts before `end`.
spec fn has_joined(a: Outline, b: Outline, end: Int, largest: Int, log_sum: Int) -> Bool {
  both = sums_of(joined(a.counts, b.counts), end)
  apart = sums_of(a.counts, end).log_sum + sums_of(b.counts, end).log_sum
  largest == max(both.largest, max(a.summary.largest, b.summary.largest))
    and log_sum == a.summary.log_sum + b.summary.log_sum + both.log_sum - apart
}

proof fn skips_unshared(
  a: Outline,
  b: Outline,
  word: Int,
  from: Int,
  mask: u64,
  to: Int,
  largest: Int,
  log_sum: Int,
) {
  require 0 <= word < 4, 0 <= from <= to <= 64
  require every k in from..to { not has_bit(mask, k) and not is_shared(a, b, 64 * word + k) }
  decreases to
  claim if has_joined(a, b, 64 * word + from, largest, log_sum) {
    has_joined(a, b, 64 * word + to, largest, log_sum)
  }

  if from < to {
    skips_unshared(a, b, word, from, mask, to - 1, largest, log_sum)
  }
}

proof fn joins_sums(a: [Size], b: [Size], end: Int) {
  spec both = sums_of(joined(a, b), end)

  require a.size == 256, b.size == 256, 0 <= end <= 256

  claim both.total == sums_of(a, end).total + sums_of(b, end).total
  claim both.largest <= sums_of(a, end).largest + sums_of(b, end).largest
  claim both.largest >= max(sums_of(a, end).largest, sums_of(b, end).largest)

  if end > 0 { joins_sums(a, b, end - 1) }
}

pub proof fn order_is_ignored(a: Outline, b: Outline) { claim added_bits(a, b) == added_bits(b, a) }

pub proof fn total_is_sum(outline: Outline) {
  claim outline.summary.largest <= outline.summary.total
    and outline.summary.total == outline.counts.sum()

  sums_add_up(outline.counts, 256)
}

proof fn sums_add_up(counts: [Size], end: Int) {
  require 0 <= end <= counts.size
  claim sums_of(counts, end).total == counts[..end].sum()
  claim 0 <= sums_of(counts, end).largest <= sums_of(counts, end).total

  if end > 0 { sums_add_up(counts, end - 1) }
}

proof fn clears_first_bit(word: u64) {
  spec first = word.trailing_zeros()

  require word != 0

  claim has_bit(word, first)
  claim every k in 0..64 { k >= first or not has_bit(word, k) }
  claim every k in 0..64 {
    has_bit(word & (word - 1), k) == (has_bit(word, k) and k > first)
  }
}
