// What a Merger keeps true, and why that makes each merge the cheapest.

part of clustering

spec fn Merger.is_valid(self) -> Bool { @is_valid_without(-1) }

// The same, apart from what's known about a cluster that has just changed.
spec fn Merger.is_valid_without(self, changed: Int) -> Bool {
  @has_shape() and every index in 0..@prospects.size {
    if @is_waiting(index) and index != changed {
      @has_lists(index, changed) and @has_candidate(index)
    }
  }
}

// Whether a cluster could be merged into a later one.
spec fn Merger.is_waiting(self, index: Int) -> Bool {
  is_live(@pool.members, index) and index < @pool.members.size - 1
}

spec fn Merger.has_shape(self) -> Bool {
  count = @pool.members.size
  (@prospects.size == count and @changed_at.size == count and @merged_into.size == count)
    and (@costs.all().size == count and @now + @live.size == count)
    and (count == 0 or @live.size > 0)
    and (every time in @changed_at { time <= @now })
    and (every target in @merged_into { (target else 0) < count })
    and (every index, cost in @costs.all() { cost == no_merge or @is_waiting(index) })
    and (every index, member in @pool.members { not member.is_live or @live.has(index) })
    and every at, index in @live {
      is_live(@pool.members, index) and every earlier in 0..at { @live[earlier] < index }
    }
}

// Whether a cluster's shortlists are right about each partner that hasn't changed since.
spec fn Merger.has_lists(self, index: Int, changed: Int) -> Bool {
  own = @prospects.get(index) else return false
  (every section, list in own.shortlists {
    own.listed_at[section] <= @now and every entry in list.listed() {
      @changed_at.get(entry.partner) is some(time)
        and (time > own.listed_at[section] or is_entry(@pool.members, index, entry))
    }
  })
    and every later in index + 1..@pool.members.size { later == changed or @knows_of(index, later) }
}

// Whether a cluster's shortlists have a lower bound for its merge with a later one.
spec fn Merger.knows_of(self, index: Int, later: Int) -> Bool {
  if not (@bounds_held and is_live(@pool.members, index) and is_live(@pool.members, later)) {
    return true
  }

  own = @prospects.get(index) else return false
  time = @changed_at.get(later) else return false
  (section, cost) = (@pool.members[later].section(), cost_of(@pool.members, index, later))
  own.shortlists[section].limit.cost <= cost
    or (time <= own.listed_at[section] and own.shortlists[section].bound_for(later) <= cost)
}

// Whether a cluster's cost is no more than any that's listed, and is exact unless its partner has
// changed.
spec fn Merger.has_candidate(self, index: Int) -> Bool {
  own = @prospects.get(index) else return false
  cost = @costs.all().get(index) else return false
  time = @changed_at.get(own.partner) else return false
  (cost < no_merge and own.chosen_at <= @now and index < own.partner)
    and (every section, list in own.shortlists {
      cost <= list.front().cost and @pool.reaches(index, section, list.limit.cost)
    })
    and if time <= own.chosen_at {
      is_live(@pool.members, own.partner) and cost == cost_of(@pool.members, index, own.partner)
    }
}

spec fn Merger.differs_only_at(self, before: Merger, index: Int) -> Bool {
  (@pool.members == before.pool.members and @pool.differs_only_at(before.pool, index, index))
    and (before.bounds_held or not @bounds_held)
    and every other in 0..@pool.members.size {
      if other != index {
        @prospects.get(other) == before.prospects.get(other)
          and @costs.all().get(other) == before.costs.all().get(other)
      }
    }
}

spec fn are_first_prospects(prospects: [Prospects], histograms: Pool) -> Bool {
  (histograms.is_unmerged() and prospects.size == histograms.members.size)
    and every index, own in prospects { own.is_searched(histograms, index, 0) }
}

spec fn Prospects.is_searched(self, histograms: Pool, index: Size, now: Size) -> Bool {
  (@listed_at[0] == now and @listed_at[1] == now)
    and are_fresh(@shortlists, histograms.members, index)
    and if histograms.bounds_hold(index) { are_complete(@shortlists, histograms.members, index) }
}

spec fn are_fresh(lists: [Shortlist; section_count], members: [Member], index: Int) -> Bool {
  every list in lists {
    every entry in list.listed() { is_entry(members, index, entry) }
  }
}

spec fn are_complete(lists: [Shortlist; section_count], members: [Member], index: Int) -> Bool {
  every later, member in members {
    if later > index and member.is_live {
      lists[member.section()].bound_for(later) <= cost_of(members, index, later)
    }
  }
}

// Whether a list has lost just the partners that changed after a time.
spec fn is_pruned(list: Shortlist, before: Shortlist, changed_at: [Size], listed_at: Int) -> Bool {
  (list.limit == before.limit and list.front().cost >= before.front().cost)
    and (every entry in list.listed() {
      before.listed().has(entry)
        and changed_at.get(entry.partner) is some(time)
        and time <= listed_at
    })
    and every partner, time in changed_at {
      time > listed_at or list.bound_for(partner) <= before.bound_for(partner)
    }
}

proof fn candidates_are_bounds(merger: Merger) {
  spec members = merger.pool.members

  require merger.is_valid()

  claim every later in 0..members.size {
    every earlier in 0..later {
      if merger.bounds_held and is_live(members, earlier) and is_live(members, later) {
        merger.knows_of(earlier, later)
          and merger.costs.all()[earlier] <= cost_of(members, earlier, later)
      }
    }
  }
}

// A merge that's out of a cluster's reach costs more than its shortlist's limit.
proof fn out_of_reach(merger: Merger, changed: Size) {
  spec members = merger.pool.members

  require merger.is_valid_without(changed), is_live(members, changed)
  require if merger.bounds_held { merger.pool.bounds_hold(changed) }

  claim every index in 0..changed {
    merger.knows_of(index, changed) or merger.pool.is_wanted_by(changed, index)
  } by {
    limit = merger.prospects[index].shortlists[members[changed].section()].limit.cost
    histogram.order_is_ignored(members[index].outline, members[changed].outline)
    tiles.in_bits_keeps_order(cost_of(members, changed, index), limit)
  }
}

proof fn others_stay_right(before: Merger, after: Merger, index: Int, changed: Int) {
  require after.differs_only_at(before, index),
    after.changed_at == before.changed_at,
    after.now == before.now
  claim every other in 0..after.pool.members.size {
    if other != index and before.has_candidate(other) { after.has_candidate(other) }
  }

  claim every other in 0..after.pool.members.size {
    if other != index and before.has_lists(other, changed) { after.has_lists(other, changed) }
  }

  claim every other in 0..after.pool.members.size {
    if other != index and before.knows_of(other, changed) { after.knows_of(other, changed) }
  }
}
