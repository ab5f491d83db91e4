// Holds the histograms that are being clustered, and finds those that may be cheap to merge with
// one.
//
// A histogram's reach in a section is the most that its merge with a later one there can cost, and
// still be of interest.

part proofs/pool

import masks

import ./counting { add_count }
import ./histogram { Cost, Histogram, Outline, added_bits, joined }
import ./shelf { Held, Rack, Section, Shelf, ShelfNumber, Spot, section_size, shelf_count }
import ./shortlist { Entry, Shortlist }
import ./tiles { Probe, in_bits, in_units, lane_count }

// It's live until it's merged into another.
pub data Member { outline: Outline, shelf: ShelfNumber, is_live: Bool }

pub fn Member.section(self) -> Section { @shelf / section_size }

pub type Pool {
  shelves: List<Shelf>,
  pub readonly members: List<Member> = [],
  spots: List<Spot> = [],
  oversized: Map<Size, Histogram> = Map(),  // Those whose counts don't fit in a tile, by index.
}
  claim @shelves.size == shelf_count and @spots.size == @members.size <= u32.max_value()
  // Each live member is on its own shelf, with its counts, and nothing else is on any.
  claim every number, own in @shelves {
    own.is_indexed_by(@spots) and every index, member in @members {
      (own.find(@spots, index) is not none) == (member.is_live and member.shelf == number)
    }
  }
  claim every index, member in @members {
    if @shelves[member.shelf].find(@spots, index) is some(held) {
      if @oversized.get(index) is some(whole) {
        not tiles.fits(member.outline) and whole.counts == member.outline.counts
      } else {
        tiles.fits(member.outline) and held.counts == member.outline.counts
      }
    }
  }

pub inline fn is_live(members: [Member], index: Int) -> Bool {
  0 <= index < members.size and members[index].is_live
}

pub spec fn Pool.is_unmerged(self) -> Bool {
  every member in @members { member.is_live }
}

// The estimated bits that merging two members adds.
pub spec fn cost_of(members: [Member], first: Int, second: Int) -> Int {
  if 0 <= first < members.size and 0 <= second < members.size {
    added_bits(members[first].outline, members[second].outline)
  } else {
    0
  }
}

pub spec fn Pool.held(self, index: Int) -> Held? {
  @shelves[(try @members.get(index)).shelf].find(@spots, index)
}

pub spec fn Pool.differs_only_at(self, before: Pool, first: Int, second: Int) -> Bool {
  @members.size == before.members.size and every index, member in @members {
    if index != first and index != second {
      member == before.members[index] and identical(@held(index), before.held(index))
    }
  }
}

// Another histogram, and a lower bound on the cost of merging with it.
pub data Lead { index: Size, bound: Int }

pub fn Pool.new() -> Pool { Pool { shelves: List.filled(shelf_count, Shelf.new()) } }

// Adds a histogram, with the next index.
pub fn Pool.push(edit self, added: Histogram) {
  require @members.size < u32.max_value()
  claim @members.size == old @members.size + 1 and @members[..old @members.size] == old @members
  claim @members.last() is some(last) and last.is_live and last.outline.counts == added.counts
  claim never panics
  claim terminates

  @members.push(Member { outline: added.outline, shelf: 0, is_live: false })
  @spots.push(Spot { rack: 0, lane: 0 })
  @store(@members.size - 1, added)
}

// Adds the first histogram to the second, and removes it.
pub fn Pool.merge(edit self, first: Size, second: Size) {
  require is_live(@members, first), is_live(@members, second), first != second
  claim @differs_only_at(old self, first, second)
  claim not is_live(@members, first) and is_live(@members, second)
  claim @members[second].outline.counts
    == joined((old @members)[first].outline.counts, (old @members)[second].outline.counts)

  var counts = @counts(second)
  for byte, count in @counts(first) { add_count(edit counts[byte], count) }
  merged = Histogram.of(counts)
  @free_spot(first)
  if shelf.shelf_for(merged.outline) != @members[second].shelf { @free_spot(second) }
  @store(second, merged)
}

// It goes in the member's spot, or in a new one if the member has none.
fn Pool.store(edit self, index: Size, stored: Histogram) {
  proved require index < @members.size
  claim @differs_only_at(old self, index, index)
  claim is_live(@members, index) and @members[index].outline == stored.outline
  claim never panics

  var number = @members[index].shelf
  if not @members[index].is_live {
    number = shelf.shelf_for(stored.outline)
    @spots[index] = @shelves[number].take_spot(u32(index))
  }

  @members[index] = Member { outline: stored.outline, shelf: number, is_live: true }
  @shelves[number].store(@spots[index], stored)
  if tiles.fits(stored.outline) {
    _ = @oversized.swap_remove(index)
  } else {
    @oversized[index] = stored
  }
}

fn Pool.free_spot(edit self, index: Size) {
  proved require is_live(@members, index)
  claim @differs_only_at(old self, index, index) and not is_live(@members, index)
  claim never panics

  number = @members[index].shelf
  @members[index].is_live = false
  @shelves[number].free_spot(@spots[index])
  @shelves[number].close_gaps(edit @spots)
}

inline fn Pool.rack(self, index: Size) -> read Rack {
  proved require is_live(@members, index)
  claim never panics

  @shelves[@members[index].shelf].racks[@spots[index].rack]
}

pub fn Pool.counts(self, index: Size) -> [Size; 256] {
  require is_live(@members, index)
  claim result == @members[index].outline.counts
  claim never panics

  if @oversized.get(index) is some(whole) { return whole.counts }
  var counts: [Size; 256] = [0; 256]
  tile = @rack(index).tile
  for byte in 0..256 { counts[byte] = tile.count(@spots[index].lane, u8(byte)) }
  counts
}

pub fn Pool.merge_cost(self, first: Size, second: Size) -> Cost {
  require is_live(@members, first), is_live(@members, second)
  claim result == cost_of(@members, first, second)

  one = @members[first].outline
  other = @members[second].outline
  if not tiles.fits(one) or not tiles.fits(other) {
    return Histogram.of(@counts(first)).merge_cost(Histogram.of(@counts(second)))
  }

  tile = @rack(first).tile
  other_tile = @rack(second).tile
  (lane, other_lane) = (@spots[first].lane, @spots[second].lane)
  one.merge_cost(other, byte => (tile.count(lane, byte), other_tile.count(other_lane, byte)))
}

pub fn Pool.set_reach(edit self, index: Size, section: Section, cost: Int) {
  require is_live(@members, index)
  claim @members == old @members and @differs_only_at(old self, index, index)
  claim @reaches(index, section, cost) by { tiles.in_bits_keeps_order(cost, cost) }
  claim @held(index) is some(held)
    and (old self).held(index) is some(before)
    and identical(held.reaches[1 - section], before.reaches[1 - section])
  claim never panics

  @shelves[@members[index].shelf].set_reach(@spots[index], section, in_bits(cost))
}

// All that the proofs assume of the floats: no bound between a member and another is above their
// cost. One that isn't live has no bounds, so naming it by mistake can't void the proofs' premise.
pub spec fn Pool.bounds_hold(self, index: Size) -> Bool {
  every other, member in @members {
    cost = cost_of(@members, index, other)
    if is_live(@members, index) and member.is_live and other != index {
      Int.min_value() <= cost <= Int.max_value() and @bounds_allow(index, other, cost) == true
    }
  }
}

// Returns none unless both are live. Only proofs and tests call this.
pub fn Pool.bounds_allow(self, index: Size, other: Size, cost: Int) -> Bool? {
  if not is_live(@members, index) or not is_live(@members, other) { return none }
  rack = @rack(other)
  (probe, lane) = (@probe(index), @spots[other].lane)
  (loose, close) = (rack.tile.loose_bounds(probe)[lane], rack.tile.close_bounds(probe)[lane])
  loose <= in_bits(cost) and close <= in_bits(cost) and in_units(close) <= cost
}

pub spec fn Pool.reaches(self, index: Int, section: Section, cost: Int) -> Bool {
  is_in_reach(@held(index), section, cost)
}

spec fn is_in_reach(entry: Held?, section: Section, cost: Int) -> Bool {
  opaque

  Int.min_value() <= cost <= Int.max_value()
    and entry is some(held)
    and in_bits(cost) <= held.reaches[section]
}

fn Pool.probe(self, index: Size) -> Probe {
  require is_live(@members, index)
  claim never panics

  @rack(index).tile.probe(@spots[index].lane)
}

// For a histogram that has just changed. The leads include each earlier one that has it in reach.
pub simd fn Pool.earlier_leads(self, index: Size) -> List<Lead> {
  require is_live(@members, index)
  claim every lead in result { lead.index < index and @is_lead(index, lead) }
  claim every other in 0..index {
    if @is_wanted_by(index, other) { result.any(lead => lead.index == other) }
  }

  var leads = List<Lead>()
  (probe, own_index, section) = (@probe(index), u32(index), @members[index].section())
  for number, searched in @shelves {
    invariant @has_leads(index, leads, Place { shelf: number, rack: 0, lane: 0 })

    for at, rack in searched.racks {
      invariant @has_leads(index, leads, Place { shelf: number, rack: at, lane: 0 })

      proof rack_holds_members(self, number, at)
      wanted = rack.lanes_before(own_index)
      if wanted == 0 { continue }
      (bounds, found) = rack.search(probe, wanted, rack.reaches[section])

      // The lanes that the loop below skips have nothing in reach.
      prove every lane in 0..lane_count {
        if has_bit(wanted, lane) and @is_wanted_by(index, rack.indexes[lane]) {
          has_bit(found, lane)
        }
      }

      var left = u64(found)
      while left != 0 {
        invariant every lane in 0..64 {
          has_bit(left, lane) == (has_bit(found, lane) and lane >= masks.first_set_bit(left))
        }

        invariant @has_leads(index, leads, Place {
          shelf: number,
          rack: at,
          lane: masks.first_set_bit(left),
        })

        lane = masks.first_set_bit(left)
        left = masks.clear_first_set_bit(left)
        lead = @lead(index, rack.indexes[lane], bounds[lane])
        proof push_keeps_leads(leads, lead)
        leads.push(lead)
      }
    }
  }

  leads
}

// Lists a histogram's cheapest merges with a section's later ones. The first entry's cost is exact.
pub simd fn Pool.later_merges(self, index: Size, section: Section) -> Shortlist {
  require is_live(@members, index)
  claim result.work_left() == 0
  claim every entry in result.listed() { is_entry(@members, index, entry) }
  claim every other, member in @members {
    if @bounds_hold(index) and other > index and member.is_live and member.section() == section {
      result.bound_for(other) <= cost_of(@members, index, other)
    }
  }

  var list = Shortlist.new(), reach = in_bits(list.limit.cost)
  (probe, own_index) = (@probe(index), u32(index))
  for number in section * section_size..(section + 1) * section_size {
    invariant identical(reach, in_bits(list.limit.cost))
    invariant @has_listed(index, section, list, Place { shelf: number, rack: 0, lane: 0 })

    for at, rack in @shelves[number].racks {
      invariant identical(reach, in_bits(list.limit.cost))
      invariant @has_listed(index, section, list, Place { shelf: number, rack: at, lane: 0 })

      proof rack_holds_members(self, number, at)
      wanted = rack.lanes_after(own_index)
      if wanted == 0 { continue }
      (bounds, found) = rack.search(probe, wanted, [reach; lane_count])
      spec limit = list.limit.cost
      prove every lane in 0..lane_count {
        if @bounds_hold(index) and has_bit(wanted, lane) and not has_bit(found, lane) {
          limit < cost_of(@members, index, rack.indexes[lane])
        }
      } by {
        if cost_of(@members, index, rack.indexes[lane]) <= limit {
          tiles.in_bits_keeps_order(cost_of(@members, index, rack.indexes[lane]), limit)
        }
      }

      var left = u64(found)
      while left != 0 {
        invariant identical(reach, in_bits(list.limit.cost)) and list.limit.cost <= limit
        invariant every lane in 0..64 {
          has_bit(left, lane) == (has_bit(found, lane) and lane >= masks.first_set_bit(left))
        }

        invariant @has_listed(index, section, list, Place {
          shelf: number,
          rack: at,
          lane: masks.first_set_bit(left),
        })

        lane = masks.first_set_bit(left)
        left = masks.clear_first_set_bit(left)
        lead = @lead(index, rack.indexes[lane], bounds[lane])
        var entry = Entry { cost: lead.bound, partner: rack.indexes[lane], is_exact: false }
        if list.is_beaten_by(entry) { entry = entry.made_exact(@merge_cost(index, lead.index)) }
        list.add(entry)
        reach = in_bits(list.limit.cost)
      }
    }
  }

  list
}

inline fn Pool.lead(self, index: Size, other: Size, bound: F32) -> Lead {
  proved require is_live(@members, index), is_live(@members, other), other != index
  proved require identical(bound, @rack(other).tile.close_bounds(@probe(index))[@spots[other].lane])
  claim result.index == other and @is_lead(index, result)

  least = @members[index].outline.least_cost(@members[other].outline)
  Lead { index: other, bound: max(in_units(bound), least) }
}
