// Holds the histograms that are being clustered, and finds those that may be cheap to merge with
// one.
//
// A histogram's reach in a section is the most that its merge with a later one there can cost, and
// still be of interest.

import masks

import ./histogram { Histogram, Outline }
import ./shelf { Rack, Section, Shelf, ShelfNumber, Spot, section_size, shelf_count }
import ./tiles { Lanes, Probe, in_bits, in_units, lane_count }

data Member { outline: Outline, shelf: ShelfNumber, spot: Spot }

pub type Pool {
  shelves: List<Shelf>,
  members: List<Member> = [],
  oversized: Map<Size, Histogram> = Map(),  // Those whose counts don't fit in a tile, by index.
  pub readonly count: Size = 0,
}

// Another histogram, and a lower bound on the cost of merging with it.
pub data Lead { index: Size, bound: Int }

pub fn Pool.new() -> Pool { Pool { shelves: List.filled(shelf_count, Shelf.new()) } }

// Adds a histogram, with the next index.
pub fn Pool.push(edit self, added: Histogram) {
  claim terminates

  (index, number) = (@members.size, shelf.shelf_for(added.outline))
  spot = @shelves[number].take_spot(index)
  @members.push(Member { outline: added.outline, shelf: number, spot })
  @count += 1
  @store(index, added)
}

// Adds the first histogram to the second, and removes it.
pub fn Pool.merge(edit self, first: Size, second: Size) {
  var counts = @counts(second)
  for byte, count in @counts(first) { counts[byte] += count }
  merged = Histogram.of(counts)
  @free_spot(first)
  @count -= 1

  number = shelf.shelf_for(merged.outline)
  if number != @members[second].shelf {
    @free_spot(second)
    (@members[second].shelf, @members[second].spot) = (number, @shelves[number].take_spot(second))
  }

  @members[second].outline = merged.outline
  @store(second, merged)
}

fn Pool.store(edit self, index: Size, stored: Histogram) {
  lane = @members[index].spot.lane
  @rack(index).tile.store(lane, stored)
  if not tiles.fits(stored.outline) { @oversized[index] = stored }
}

fn Pool.free_spot(edit self, index: Size) {
  Member { shelf: number, spot, .. } = @members[index]
  edit members = @members
  @shelves[number].free_spot(spot, (moved, to) => { members[moved].spot = to })
}

inline fn Pool.rack(self, index: Size) -> edit Rack {
  @shelves[@members[index].shelf].racks[@members[index].spot.rack]
}

pub fn Pool.counts(self, index: Size) -> [Size; 256] {
  if @oversized.get(index) is some(whole) { return whole.counts }
  var counts: [Size; 256] = [0; 256]
  tile = @rack(index).tile
  for byte in 0..256 {
    counts[byte] = tile.count(@members[index].spot.lane, u8(byte))
  }

  counts
}

pub fn Pool.merge_cost(self, first: Size, second: Size) -> Int {
  one = @members[first]
  other = @members[second]
  if not tiles.fits(one.outline) or not tiles.fits(other.outline) {
    return Histogram.of(@counts(first)).merge_cost(Histogram.of(@counts(second)))
  }

  tile = @rack(first).tile
  other_tile = @rack(second).tile
  one.outline.merge_cost(
    other.outline,
    byte => (tile.count(one.spot.lane, byte), other_tile.count(other.spot.lane, byte)),
  )
}

pub fn Pool.section(self, index: Size) -> Section { @members[index].shelf / section_size }

pub fn Pool.set_reach(edit self, index: Size, section: Section, cost: Int) {
  lane = @members[index].spot.lane
  @rack(index).reaches[section][lane] = in_bits(cost)
}

// For a histogram that has just changed. The leads include each earlier one that has it in reach.
pub simd fn Pool.earlier_leads(edit self, index: Size) -> List<Lead> {
  var leads = List<Lead>()
  probe = @rack(index).tile.probe(@members[index].spot.lane)
  (own_index, section) = (u32(index), @section(index))
  for edit searched in @shelves {
    for edit rack in searched.racks {
      wanted = rack.occupied & masks.bitmask_x16(k => rack.indexes[k] < own_index)
      if wanted == 0 { continue }
      (bounds, found) = rack.search(probe, wanted, rack.reaches[section])
      visit_lanes(@members, index, rack, found, bounds, lead => leads.push(lead))
    }
  }

  leads
}

// Visits at least a section's later histograms that are in reach. Each visit returns the new reach.
pub simd fn Pool.visit_later(self, index: Size, section: Section, visit: fn(Lead) -> Int) {
  var reach = F32.infinity()
  own_index = u32(index)
  probe = @rack(index).tile.probe(@members[index].spot.lane)
  for searched in @shelves.chunk(section, section_size) {
    for rack in searched.racks {
      wanted = rack.occupied & masks.bitmask_x16(k => rack.indexes[k] > own_index)
      if wanted == 0 { continue }
      (bounds, found) = rack.search(probe, wanted, [reach; lane_count])
      visit_lanes(@members, index, rack, found, bounds, lead => { reach = in_bits(visit(lead)) })
    }
  }
}

inline fn visit_lanes(
  members: [Member],
  index: Size,
  rack: Rack,
  lanes: u16,
  bounds: Lanes,
  visit: fn(Lead),
) {
  var left = u64(lanes)
  while left != 0 {
    lane = masks.first_set_bit(left)
    left = masks.clear_first_set_bit(left)
    least = members[index].outline.least_cost(members[rack.indexes[lane]].outline)
    visit(Lead { index: rack.indexes[lane], bound: max(in_units(bounds[lane]), least) })
  }
}
