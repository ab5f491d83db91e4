// Merges histograms two at a time, always the pair that adds the fewest estimated bits.
//
// A table of every pair's cost would be too large, so each cluster has as its candidate its
// cheapest merge with a later cluster. If that partner changes, the old cost is still a lower
// bound, and the search is put off until that bound is the lowest of all. This is Müllner's generic
// algorithm. Shortlists and the pool's bounds make its searches quicker, and don't change what they
// find.

import ./histogram { Histogram }
import ./pool { Pool }
import ./shelf { Section, section_count }
import ./shortlist { Entry, Shortlist }
import ./tournament { Tournament, no_merge }

// cluster_of has an index into `histograms` for each of the original histograms.
pub data Clusters { histograms: List<Histogram>, cluster_of: List<Size> }

// Merges until at most `limit` clusters are left.
pub fn cluster(take histograms: Pool, limit: Size) -> Clusters {
  require limit >= 1
  claim result.histograms.size <= limit

  var merger = Merger.new(histograms)
  merger.merge_down_to(limit)
}

// Time is counted in merges. What was found out about a partner holds until the partner changes.
type Prospects {
  partner: Size = 0,
  chosen_at: Size = 0,
  shortlists: [Shortlist; section_count],
  listed_at: [Size; section_count] = [0; section_count],
}

// A cluster has the index of its last member.
type Merger {
  pool: Pool,
  costs: Tournament,  // Each candidate's cost.
  prospects: List<Prospects>,
  changed_at: List<Size>,
  merged_into: List<Size?>,
  live: List<Size>,  // The clusters that haven't been merged into another, in order.
  now: Size = 0,
}
  claim every time in @changed_at { time <= @now }

fn Merger.new(take histograms: Pool) -> Merger {
  count = histograms.members.size
  var prospects = List.filled(count, Prospects { shortlists: [Shortlist.new(); section_count] })
  prospects.parallel_each((index, edit own) => { own.shortlists = search_all(histograms, index) })

  var merger = Merger {
    pool: histograms,
    costs: Tournament.new(u32(count)),
    prospects,
    changed_at: List.filled(count, 0),
    merged_into: List.filled(count, none),
    live: List.filled_by(count, index => index),
  }

  for index in 0..count - 1 { merger.choose_partner(index) }
  merger
}

fn search_all(histograms: Pool, index: Size) -> [Shortlist; section_count] {
  claim terminates

  [histograms.later_merges(index, 0), histograms.later_merges(index, 1)]
}

fn Merger.merge_down_to(edit self, limit: Size) -> Clusters {
  require limit >= 1
  claim result.histograms.size == min(old @live.size, limit)
  claim terminates

  while @live.size > limit { @merge_cheapest() }
  @clusters()
}

fn Merger.merge_cheapest(edit self) {
  require @live.size >= 2
  claim @live.size == old @live.size - 1

  loop {
    decreases @prospects.count(own => own.chosen_at < @now)

    first = @costs.winner()
    second = @prospects[first].partner
    if @changed_at[second] <= @prospects[first].chosen_at { return @merge(first, second) }
    @choose_partner(first)
  }
}

// Finds the candidate for a cluster that isn't the last.
fn Merger.choose_partner(edit self, index: Size) {
  claim @prospects.size == old @prospects.size
  claim every at, own in @prospects {
    own.chosen_at == if at == index { @now } else { (old @prospects)[at].chosen_at }
  }

  claim terminates

  for section in 0..section_count { @drop_changed_partners(index, section) }
  edit own = @prospects[index]
  loop {
    decreases own.shortlists[0].work_left() + own.shortlists[1].work_left()

    section = Int(own.shortlists[1].front().is_before(own.shortlists[0].front()))
    edit leading = own.shortlists[section]
    if leading.is_empty() {
      if leading.is_exhausted() { panic("a cluster that isn't the last has a partner") }
      leading = @pool.later_merges(index, section)
    } else if not leading.front().is_exact {
      leading.correct_front(@pool.merge_cost(index, leading.front().partner))
    } else {
      (own.partner, own.chosen_at) = (leading.front().partner, @now)
      @costs.set(index, leading.front().cost)
      break
    }
  }

  for section, list in own.shortlists { @pool.set_reach(index, section, list.limit.cost) }
}

fn Merger.drop_changed_partners(edit self, index: Size, section: Section) {
  edit own = @prospects[index]
  listed_at = replace(edit own.listed_at[section], @now)
  own.shortlists[section].retain(entry => @changed_at[entry.partner] <= listed_at)
}

fn Merger.merge(edit self, first: Size, second: Size) {
  @pool.merge(first, second)
  @merged_into[first] = second
  _ = @live.remove(@live.partition_point(index => index < first))
  @now += 1
  (@changed_at[first], @changed_at[second]) = (@now, @now)
  @costs.set(first, no_merge)

  section = @pool.members[second].section()
  for lead in @pool.earlier_leads(second) {
    @drop_changed_partners(lead.index, section)
    edit earlier = @prospects[lead.index]
    var entry = Entry { cost: lead.bound, partner: u32(second), is_exact: false }
    if entry.cost <= @costs.get(lead.index) {
      entry = entry.made_exact(@pool.merge_cost(second, lead.index))
    }

    if entry.cost <= @costs.get(lead.index) {
      (earlier.partner, earlier.chosen_at) = (second, @now)
      @costs.set(lead.index, entry.cost)
    }

    earlier.shortlists[section].add(entry)
    @pool.set_reach(lead.index, section, earlier.shortlists[section].limit.cost)
  }

  if second < @prospects.size - 1 {
    @prospects[second] = Prospects {
      shortlists: search_all(@pool, second),
      listed_at: [@now; section_count],
    }

    @choose_partner(second)
  }
}

fn Merger.clusters(self) -> Clusters {
  claim result.histograms.size == @live.size

  var cluster_of: List<Size> = List.filled(@merged_into.size, 0)
  for number, index in @live { cluster_of[index] = number }

  // A cluster is always merged into a later one, which this has already numbered.
  for index, target in reverse @merged_into {
    if target is some(later) { cluster_of[index] = cluster_of[later] }
  }

  Clusters { histograms: @live.map(index => Histogram.of(@pool.counts(index))), cluster_of }
}
