// Merges histograms two at a time, always the pair that adds the fewest estimated bits.
//
// A table of every pair's cost would be too large, so each cluster has as its candidate its
// cheapest merge with a later cluster. If that partner changes, the old cost is still a lower
// bound, and the search is put off until that bound is the lowest of all. This is Müllner's generic
// algorithm. Shortlists and the pool's bounds make its searches quicker, and don't change what they
// find.

part proofs/clustering

import ./counting { add_count }
import ./histogram { Histogram, Outline, Summary }
import ./pool { Lead, Member, Pool, cost_of, is_entry, is_live }
import ./shelf { Section, section_count }
import ./shortlist { Entry, Shortlist }
import ./tiles
import ./tournament { Tournament, no_merge }

// cluster_of has an index into `histograms` for each of the original histograms.
pub data Clusters { histograms: List<Histogram>, cluster_of: List<Size> }

pub spec fn Clusters.cover(self, count: Int) -> Bool {
  @cluster_of.size == count and every number in @cluster_of { number < @histograms.size }
}

// Merges until at most `limit` clusters are left.
pub fn cluster(take histograms: Pool, limit: Size) -> Clusters {
  proved require limit >= 1, histograms.is_unmerged()
  claim result.histograms.size == min(histograms.members.size, limit)
  claim result.cover(histograms.members.size)
  claim never uses Pool.merge except [Merger.merge]

  prospects = first_prospects(histograms)
  merge_down_to(limit, histograms, prospects)
}

fn merge_down_to(limit: Size, take histograms: Pool, take prospects: List<Prospects>) -> Clusters {
  spec count = (old histograms).members.size
  proved require limit >= 1, are_first_prospects(prospects, histograms)
  claim result.histograms.size == min(count, limit) and result.cover(count)
  claim never panics except [
    add_count,
    Histogram.of,
    Outline.merge_cost,
    Outline.least_cost,
    Summary.floor,
    Summary.estimate,
    histogram.compute_weighted_log,
    shortlist.bound_is_too_high,
  ]
  claim terminates

  var merger = Merger.new(histograms, prospects)
  while merger.live.size > limit { merger.merge_cheapest() }

  merger.clusters()
}

// Time is counted in merges. What was found out about a partner holds until the partner changes.
type Prospects {
  partner: Size = 0,
  chosen_at: Size = 0,
  shortlists: [Shortlist; section_count],
  listed_at: [Size; section_count] = [0; section_count],
}

// A cluster has the index of its last member.
type Merger {
  pool: Pool,
  costs: Tournament,  // Each candidate's cost.
  prospects: List<Prospects>,
  changed_at: List<Size>,
  merged_into: List<Size?>,
  live: List<Size>,  // The clusters that haven't been merged into another, in order.
  now: Size = 0,
  // Whether no search so far has had a float bound that was too high.
  bounds_held: ProofOnly<Bool>,
}

fn Merger.new(take histograms: Pool, take prospects: List<Prospects>) -> Merger {
  proved require are_first_prospects(prospects, histograms)
  claim result.is_valid()
  claim result.pool.members == histograms.members and result.live.size == histograms.members.size

  count = histograms.members.size
  spec members = histograms.members
  var merger = Merger {
    bounds_held: proof_only(every index in 0..count { histograms.bounds_hold(index) }),
    pool: histograms,
    costs: Tournament.new(u32(count)),
    prospects,
    changed_at: List.filled(count, 0),
    merged_into: List.filled(count, none),
    live: List.filled_by(count, index => index),
  }

  for index in 0..max(count - 1, 0) {
    invariant merger.has_shape() and merger.pool.members == members
    invariant every other in 0..count { merger.has_lists(other, -1) }
    invariant every other in 0..index { merger.has_candidate(other) }

    spec before = merger
    merger.choose_partner(index)
    proof others_stay_right(before, merger, index, -1)
  }

  merger
}

fn first_prospects(histograms: Pool) -> List<Prospects> {
  proved require histograms.is_unmerged()
  claim are_first_prospects(result, histograms)

  var prospects =
    List.filled(histograms.members.size, Prospects { shortlists: [Shortlist.new(); section_count] })
  prospects.parallel_each((index, edit own) => { own = Prospects.search(histograms, index, 0) })
  prospects
}

fn Prospects.search(histograms: Pool, index: Size, now: Size) -> Prospects {
  require is_live(histograms.members, index)
  claim result.is_searched(histograms, index, now)
  claim never panics except [
    Histogram.of,
    Outline.merge_cost,
    Outline.least_cost,
    Summary.floor,
    Summary.estimate,
    histogram.compute_weighted_log,
    shortlist.bound_is_too_high,
  ]
  claim terminates

  shortlists = [histograms.later_merges(index, 0), histograms.later_merges(index, 1)]
  Prospects { shortlists, listed_at: [now; section_count] }
}

fn Merger.merge_cheapest(edit self) {
  require @live.size >= 2
  proved require @is_valid()
  claim @is_valid() and @pool.members.size == old @pool.members.size
  claim @live.size == old @live.size - 1

  loop {
    invariant @is_valid() and @pool.members == old @pool.members
    decreases @prospects.count(own => own.chosen_at < @now)

    first = @costs.winner()
    prove @is_waiting(@live[0]) and @is_waiting(first)
    second = @prospects[first].partner
    if @changed_at[second] <= @prospects[first].chosen_at {
      proof candidates_are_bounds(self)
      return @merge(first, second)
    }

    @choose_partner(first)
  }
}

// Finds the candidate for a cluster that isn't the last.
fn Merger.choose_partner(edit self, index: Size) {
  proved require @has_shape(), @is_waiting(index), @has_lists(index, -1)
  claim @has_shape() and @has_lists(index, -1) and @has_candidate(index)
  claim @differs_only_at(old self, index) and @prospects[index].chosen_at == @now
  claim terminates

  edit own = @prospects[index]
  own.drop_changed(0, @changed_at, @now)
  own.drop_changed(1, @changed_at, @now)
  cheapest = own.find_cheapest(@pool, index)
  (own.partner, own.chosen_at) = (cheapest.partner, @now)
  @costs.set(index, cheapest.cost)
  @bounds_held = proof_only(@bounds_held and @pool.bounds_hold(index))
  @pool.set_reach(index, 0, own.shortlists[0].limit.cost)
  @pool.set_reach(index, 1, own.shortlists[1].limit.cost)
}

fn Prospects.find_cheapest(edit self, histograms: Pool, index: Size) -> Entry {
  spec members = histograms.members
  spec was_complete =
    histograms.bounds_hold(index) and are_complete(old @shortlists, members, index)
  proved require is_live(members, index), are_fresh(@shortlists, members, index)
  claim are_fresh(@shortlists, members, index)
  claim if was_complete { are_complete(@shortlists, members, index) }
  claim result.is_exact and is_entry(members, index, result)
  claim every list in @shortlists { result.cost <= list.front().cost }

  loop {
    invariant are_fresh(@shortlists, members, index)

    // Every later cluster keeps a bound, so an exact cost at the front is the cheapest.
    invariant if was_complete { are_complete(@shortlists, members, index) }
    decreases @shortlists[0].work_left() + @shortlists[1].work_left()

    section = Int(@shortlists[1].front().is_before(@shortlists[0].front()))
    edit leading = @shortlists[section]
    if leading.is_empty() {
      // There's always a later cluster.
      if leading.is_exhausted() { shortlist.bound_is_too_high() }
      leading = histograms.later_merges(index, section)
    } else if not leading.front().is_exact {
      leading.correct_front(histograms.merge_cost(index, leading.front().partner))
    } else {
      return leading.front()
    }
  }
}

fn Prospects.drop_changed(edit self, section: Section, changed_at: [Size], now: Size) {
  spec before = (old @shortlists)[section]
  proved require every entry in before.listed() { entry.partner < changed_at.size }
  claim @listed_at[section] == now and @listed_at[1 - section] == (old @listed_at)[1 - section]
  claim @shortlists[1 - section] == (old @shortlists)[1 - section]
  claim is_pruned(@shortlists[section], before, changed_at, (old @listed_at)[section])

  listed_at = replace(edit @listed_at[section], now)
  @shortlists[section].retain(
    entry => changed_at.get(entry.partner) is some(time) and time <= listed_at
  )
}

fn Merger.merge(edit self, first: Size, second: Size) {
  // Each merge joins the pair that adds the fewest estimated bits.
  proved require if @bounds_held { is_cheapest(@pool.members, first, second) }
  proved require @is_valid(),
    first < second,
    is_live(@pool.members, first),
    is_live(@pool.members, second)
  claim @is_valid() and @pool.members.size == old @pool.members.size
  claim @live.size == old @live.size - 1

  @join(first, second)
  @offer_to_earlier(second)
  if second < @prospects.size - 1 {
    spec before = self
    @prospects[second] = Prospects.search(@pool, second, @now)
    @bounds_held = proof_only(@bounds_held and @pool.bounds_hold(second))
    @choose_partner(second)
    proof others_stay_right(before, self, second, -1)
  }
}

spec fn is_cheapest(members: [Member], first: Int, second: Int) -> Bool {
  every later in 0..members.size {
    every earlier in 0..later {
      if is_live(members, earlier) and is_live(members, later) {
        cost_of(members, first, second) <= cost_of(members, earlier, later)
      }
    }
  }
}

fn Merger.join(edit self, first: Size, second: Size) {
  proved require @is_valid(),
    first < second,
    is_live(@pool.members, first),
    is_live(@pool.members, second)
  claim @is_valid_without(second) and is_live(@pool.members, second)
  claim @pool.members.size == old @pool.members.size and @live.size == old @live.size - 1

  @pool.merge(first, second)
  @merged_into[first] = second
  place = @live.partition_point(index => index < first)
  prove @live.get(place) == first
  _ = @live.remove(place)
  @now += 1
  (@changed_at[first], @changed_at[second]) = (@now, @now)
  @costs.set(first, no_merge)
}

// Tells the earlier clusters about one that has just changed.
fn Merger.offer_to_earlier(edit self, changed: Size) {
  proved require @is_valid_without(changed), is_live(@pool.members, changed)
  claim @is_valid_without(changed) and @pool.members == old @pool.members
  claim every index in 0..changed { @knows_of(index, changed) }

  leads = @pool.earlier_leads(changed)
  @bounds_held = proof_only(@bounds_held and @pool.bounds_hold(changed))
  proof out_of_reach(self, changed)
  for done, lead in leads {
    invariant @is_valid_without(changed) and @pool.members == old @pool.members
    invariant every index in 0..changed {
      @knows_of(index, changed) or any at in done..leads.size { leads[at].index == index }
    }

    spec before = self
    @offer(changed, lead)
    proof others_stay_right(before, self, lead.index, changed)
  }
}

fn Merger.offer(edit self, changed: Size, lead: Lead) {
  proved require @has_shape(), lead.index < changed, is_live(@pool.members, changed)
  proved require @is_waiting(lead.index),
    @has_lists(lead.index, changed),
    @has_candidate(lead.index)
  proved require if @bounds_held { lead.bound <= cost_of(@pool.members, changed, lead.index) }
  claim @has_shape() and @has_lists(lead.index, changed) and @has_candidate(lead.index)
  claim @knows_of(lead.index, changed) and @differs_only_at(old self, lead.index)

  proof histogram.order_is_ignored(
    @pool.members[changed].outline,
    @pool.members[lead.index].outline,
  )
  section = @pool.members[changed].section()
  edit earlier = @prospects[lead.index]
  earlier.drop_changed(section, @changed_at, @now)
  var entry = Entry { cost: lead.bound, partner: u32(changed), is_exact: false }
  if entry.cost <= @costs.get(lead.index) {
    entry = entry.made_exact(@pool.merge_cost(changed, lead.index))
  }

  if entry.cost <= @costs.get(lead.index) {
    (earlier.partner, earlier.chosen_at) = (changed, @now)
    @costs.set(lead.index, entry.cost)
  }

  earlier.shortlists[section].add(entry)
  @pool.set_reach(lead.index, section, earlier.shortlists[section].limit.cost)
}

fn Merger.clusters(self) -> Clusters {
  proved require @has_shape()
  claim result.histograms.size == @live.size and result.cover(@pool.members.size)

  var cluster_of: List<Size> = List.filled(@merged_into.size, 0)
  for number, index in @live { cluster_of[index] = number }

  // A cluster is always merged into a later one, which this has already numbered.
  for index, target in reverse @merged_into {
    invariant every found in cluster_of { found < @live.size }

    if target is some(later) { cluster_of[index] = cluster_of[later] }
  }

  Clusters { histograms: @live.map(index => Histogram.of(@pool.counts(index))), cluster_of }
}
