// Merges histograms two at a time, always the pair that adds the fewest estimated bits.
//
// A table of every pair's cost would be too large, so each cluster remembers only its cheapest
// merge with a later cluster. If that partner changes, the old cost is still a lower bound, and the
// search is put off until that bound is the lowest of all. This is Müllner's generic algorithm.

import parallel

import ./histogram { Histogram }

// cluster_of has an index into `histograms` for each of the original histograms.
pub data Clusters { histograms: List<Histogram>, cluster_of: List<Size> }

// Merges until at most `limit` clusters are left.
pub fn cluster(take histograms: List<Histogram>, limit: Size) -> Clusters {
  require limit >= 1
  claim result.histograms.size <= limit

  var merger = Merger.new(histograms)
  while merger.live.size > limit { merger.merge_cheapest() }
  merger.clusters()
}

// `partner` is none if the cost is only a lower bound.
data Candidate { cost: Int, partner: Size? }

// A cluster has the index of its last member.
type Merger {
  histograms: List<Histogram>,
  candidates: List<Candidate>,
  merged_into: List<Size?>,
  live: List<Size>,  // The clusters that haven't been merged into another, in order.
}

fn Merger.new(take histograms: List<Histogram>) -> Merger {
  count = histograms.size
  Merger {
    histograms,
    candidates: List.filled(count, Candidate { cost: Int.min_value(), partner: none }),
    merged_into: List.filled(count, none),
    live: List.filled_by(count, index => index),
  }
}

fn Merger.merge_cheapest(edit self) {
  require @live.size >= 2

  loop {
    // The last cluster has no later one to merge with.
    rank = @live[..@live.size - 1].find_min_by(index => @candidates[index].cost) else never
    first = @live[rank]
    if @candidates[first].partner is some(second) { return @merge(first, second) }
    @candidates[first] = @cheapest_partner(first, @live[rank + 1..])
  }
}

fn Merger.cheapest_partner(self, index: Size, others: [Size]) -> Candidate {
  costs = @merge_costs(index, others)
  cheapest = costs.find_min_by(cost => cost) else panic("there's a later cluster")
  Candidate { cost: costs[cheapest], partner: others[cheapest] }
}

fn Merger.merge_costs(self, index: Size, others: [Size]) -> List<Int> {
  parallel.map(others, other => @histograms[index].merge_cost(@histograms[other]))
}

fn Merger.merge(edit self, first: Size, second: Size) {
  @histograms[second] = @histograms[second].merged(@histograms[first])
  @merged_into[first] = second
  @live.retain(index => index != first)
  @candidates[second] = Candidate { cost: Int.min_value(), partner: none }

  earlier_count = @live.partition_point(index => index < second)
  for rank, cost in @merge_costs(second, @live[..earlier_count]) {
    edit candidate = @candidates[@live[rank]]
    if cost <= candidate.cost {
      candidate = Candidate { cost, partner: second }
    } else if candidate.partner == first or candidate.partner == second {
      candidate.partner = none
    }
  }
}

fn Merger.clusters(self) -> Clusters {
  var cluster_of: List<Size> = List.filled(@histograms.size, 0)
  for number, index in @live { cluster_of[index] = number }

  // A cluster is always merged into a later one, which this has already numbered.
  for index, target in reverse @merged_into {
    if target is some(later) { cluster_of[index] = cluster_of[later] }
  }

  Clusters { histograms: @live.map(index => @histograms[index]), cluster_of }
}
