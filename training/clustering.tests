import random

import ../support/hard_cases
import ../support/histograms { merged, random_counts }

fn pool_of(histograms: [Histogram]) -> Pool {
  var all = Pool.new()
  for one in histograms { all.push(one) }
  all
}

fn merger_of(histograms: [Histogram]) -> Merger {
  all = pool_of(histograms)
  Merger.new(all, first_prospects(all))
}

fn histogram_of(first_counts: [u16]) -> Histogram {
  var counts: [Size; 256] = [0; 256]
  for byte, count in first_counts { counts[byte] = count }
  Histogram.of(counts)
}

// Merges all the way down, and compares each merge with every pair that it could have chosen.
fn expect_cheapest_merges(histograms: List<Histogram>) {
  var merger = merger_of(histograms)
  while merger.live.size > 1 {
    before = merger.clusters()
    merger.merge_cheapest()
    after = merger.clusters()
    expect after.histograms.size == before.histograms.size - 1

    var became = List.filled(before.histograms.size, 0)
    for member, number in before.cluster_of { became[number] = after.cluster_of[member] }

    var costs = List<Int>(), chosen = List<Int>()
    for i, a in before.histograms {
      for j, b in before.histograms[..i] {
        costs.push(a.merge_cost(b))
        if became[i] == became[j] { chosen.push(a.merge_cost(b)) }
      }
    }

    expect chosen.size == 1 and costs.min() == chosen[0]
  }
}

test "like histograms end up together" {
  (low, high) = (histogram_of([9, 9, 0, 0]), histogram_of([0, 0, 9, 9]))
  clusters = cluster(pool_of([low, high, histogram_of([8, 9, 1, 0]), high]), 2)
  expect clusters.cluster_of == [0, 1, 0, 1]
  expect clusters.histograms[0].counts[..4] == [17, 18, 1, 0]
}

type FewCounts = List<[u16; 4]> where it.size <= 24

test "each merge is the cheapest of all pairs" (counts: FewCounts) {
  expect_cheapest_merges(counts.map(row => histogram_of(row)))
}

test "each merge is the cheapest in a long run, with many ties or few" {
  spread = each(1, 3, 5000)
  var rng = random.new(spread)
  histograms = List.filled_by(60, _ => histogram_of(List.filled_by(5, _ => u16(rng.below(spread)))))
  expect_cheapest_merges(histograms)
}

test "merging stops at the limit, and loses no count" (counts: FewCounts, extra: u8) {
  limit = Int(extra) + 1
  clusters = cluster(pool_of(counts.map(row => histogram_of(row))), limit)
  expect clusters.histograms.size == min(counts.size, limit)

  var sums = List.filled(clusters.histograms.size, [0; 4])
  for member, row in counts {
    for byte, count in row { sums[clusters.cluster_of[member]][byte] += count }
  }

  for number, histogram in clusters.histograms { expect histogram.counts[..4] == sums[number] }
}

// `partner` is none if the cost is only a lower bound.
data Candidate { cost: Int = Int.min_value(), partner: Size? = none }

// Müllner's algorithm with every cost worked out exactly. It returns the pairs that it merges.
fn plain_merges(take histograms: List<Histogram>) -> List<(Size, Size)> {
  var candidates = List.filled(histograms.size, Candidate {}), merges = List<(Size, Size)>()
  var live: List<Size> = List.filled_by(histograms.size, index => index)
  while live.size > 1 {
    rank = live[..live.size - 1].find_min_by(index => candidates[index].cost) else never
    first = live[rank]
    second = candidates[first].partner else {
      later = live[rank + 1..].map(other => Candidate {
        cost: histograms[first].merge_cost(histograms[other]),
        partner: other,
      })

      candidates[first] = later.min_by(found => found.cost) else panic("there's a later cluster")
      continue
    }

    merges.push((first, second))
    histograms[second] = merged(histograms[second], histograms[first])
    live.retain(index => index != first)
    candidates[second] = Candidate {}
    for earlier in live.filter(index => index < second) {
      cost = histograms[second].merge_cost(histograms[earlier])
      edit candidate = candidates[earlier]
      if cost <= candidate.cost {
        candidate = Candidate { cost, partner: second }
      } else if candidate.partner == first or candidate.partner == second {
        candidate.partner = none
      }
    }
  }

  merges
}

// Few bits make many ties, and over 22 make some histograms too large for a tile.
fn expect_plain_merges(edit rng: random.Rng, count: Size, bits: Size) {
  expect_same_merges(List.filled_by(count, _ => Histogram.of(random_counts(edit rng, bits))))
}

fn expect_same_merges(histograms: List<Histogram>) {
  var merger = merger_of(histograms)
  for (first, second) in plain_merges(histograms) {
    merger.merge_cheapest()
    expect merger.merged_into[first] == second
  }
}

test "the merges are the plain version's, even where costs tie" (seed: u32) {
  var rng = random.new(seed)
  (count, bits) = (rng.between(1, 30), rng.between(1, 30))
  expect_plain_merges(edit rng, count, bits)
}

test "they still are once shortlists overflow and shelves have gaps" {
  bits = each(1, 2, 4, 8, 14, 27)
  var rng = random.new(bits)
  expect_plain_merges(edit rng, 250, bits)
}

test "near ties are merged in order, even as clusters outgrow their tiles" (seed: u32) {
  var rng = random.new(seed)
  histograms = hard_cases.family(edit rng, 12)
  expect_cheapest_merges(histograms)
  expect_same_merges(histograms)
}

test "what the proof assumes of the bounds holds before every merge" (seed: u32) {
  var rng = random.new(seed)
  var merger = merger_of(hard_cases.family(edit rng, 6))
  while merger.live.size > 1 {
    for index in merger.live {
      for other in merger.live.filter(one => one != index) {
        expect merger.pool.bounds_allow(index, other, merger.pool.merge_cost(index, other)) == true
      }
    }

    merger.merge_cheapest()
  }
}
