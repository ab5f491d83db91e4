import random

fn histogram_of(first_counts: [u16]) -> Histogram {
  var counts: [Size; 256] = [0; 256]
  for byte, count in first_counts { counts[byte] = count }
  Histogram.of(counts)
}

// Merges all the way down, and compares each merge with every pair that it could have chosen.
fn expect_cheapest_merges(histograms: List<Histogram>) {
  var merger = Merger.new(histograms)
  while merger.live.size > 1 {
    before = merger.clusters()
    merger.merge_cheapest()
    after = merger.clusters()
    expect after.histograms.size == before.histograms.size - 1

    var became = List.filled(before.histograms.size, 0)
    for member, number in before.cluster_of { became[number] = after.cluster_of[member] }

    var costs = List<Int>(), chosen = List<Int>()
    for i, a in before.histograms {
      for j, b in before.histograms[..i] {
        costs.push(a.merge_cost(b))
        if became[i] == became[j] { chosen.push(a.merge_cost(b)) }
      }
    }

    expect chosen.size == 1 and costs.min() == chosen[0]
  }
}

test "like histograms end up together" {
  (low, high) = (histogram_of([9, 9, 0, 0]), histogram_of([0, 0, 9, 9]))
  clusters = cluster([low, high, histogram_of([8, 9, 1, 0]), high], 2)
  expect clusters.cluster_of == [0, 1, 0, 1]
  expect clusters.histograms[0].counts[..4] == [17, 18, 1, 0]
}

type FewCounts = List<[u16; 4]> where it.size <= 24

test "each merge is the cheapest of all pairs" (counts: FewCounts) {
  expect_cheapest_merges(counts.map(row => histogram_of(row)))
}

test "each merge is the cheapest in a long run, with many ties or few" {
  spread = each(1, 3, 5000)
  var rng = random.new(spread)
  histograms = List.filled_by(60, _ => histogram_of(List.filled_by(5, _ => u16(rng.below(spread)))))
  expect_cheapest_merges(histograms)
}

test "merging stops at the limit, and loses no count" (counts: FewCounts, extra: u8) {
  limit = Int(extra) + 1
  clusters = cluster(counts.map(row => histogram_of(row)), limit)
  expect clusters.histograms.size == min(counts.size, limit)

  var sums = List.filled(clusters.histograms.size, [0; 4])
  for member, row in counts {
    for byte, count in row { sums[clusters.cluster_of[member]][byte] += count }
  }

  for number, histogram in clusters.histograms { expect histogram.counts[..4] == sums[number] }
}
