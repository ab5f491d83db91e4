// A run of tiles that hold similar histograms, with what a search needs to know about each one.

part proofs/shelf

import masks

import ./histogram { Histogram, Outline, units_per_bit }
import ./tiles { Lane, Lanes, Probe, Tile, lane_count }

// Shelves come in two sections, which are searched separately. The first has the small histograms.
// Those are cheap to merge with anything and are soon gone, so they're searched again and again.
pub const section_count = 2
pub const section_size = 4
pub const shelf_count = section_count * section_size

pub type Section = Int where 0 <= it < section_count
pub type ShelfNumber = Int where 0 <= it < shelf_count

// Any choice here gives the same clusters. But a tile can only be passed over if all its lanes can,
// so small histograms are shelved by their size, and the rest by their bits for each byte.
pub fn shelf_for(outline: Outline) -> ShelfNumber {
  total = outline.summary.total
  if total < 512 { return max(u64(total).bit_width() - 2, 0) / 2 }
  match outline.estimate / units_per_bit / total {
    0..=1 => 4
    2..=4 => 5
    5..=6 => 6
    else => 7
  }
}

// `occupied` has a bit for each lane that's in use. pool.stet explains reaches.
pub data Rack {
  tile: Box<Tile> = Box.of(Tile.new()),
  occupied: u16 = 0,
  indexes: [u32; lane_count] = [0; lane_count],
  reaches: [Lanes; section_count] = [[0.0; lane_count]; section_count],
}

pub inline fn Rack.lanes_before(self, index: u32) -> u16 {
  claim every lane in 0..lane_count {
    has_bit(result, lane) == (has_bit(@occupied, lane) and @indexes[lane] < index)
  }

  @occupied & masks.bitmask_x16(k => @indexes[k] < index)
}

pub inline fn Rack.lanes_after(self, index: u32) -> u16 {
  claim every lane in 0..lane_count {
    has_bit(result, lane) == (has_bit(@occupied, lane) and @indexes[lane] > index)
  }

  @occupied & masks.bitmask_x16(k => @indexes[k] > index)
}

pub spec fn Rack.is_within(self, probe: Probe, lane: Lane, reach: F32) -> Bool {
  @tile.loose_bounds(probe)[lane] <= reach and @tile.close_bounds(probe)[lane] <= reach
}

// Returns a lower bound on the cost of merging with each lane, and those of the wanted lanes whose
// bounds are within reach.
pub inline fn Rack.search(self, probe: Probe, wanted: u16, reaches: Lanes) -> (Lanes, u16) {
  claim every lane in 0..64 {
    if has_bit(result.1, lane) {
      lane < lane_count
        and has_bit(wanted, lane)
        and identical(result.0[lane], @tile.close_bounds(probe)[lane])
    }
  }

  claim every lane in 0..lane_count {
    if has_bit(wanted, lane) and @is_within(probe, lane, reaches[lane]) { has_bit(result.1, lane) }
  }

  claim never panics

  // A close bound is as quick as a loose one if the probe has few bytes.
  if probe.seen_count > 12 {
    loose = @tile.loose_bounds(probe)
    if lanes_within(wanted, loose, reaches) == 0 { return (loose, 0) }
  }

  bounds = @tile.close_bounds(probe)
  (bounds, lanes_within(wanted, bounds, reaches))
}

inline fn lanes_within(wanted: u16, bounds: Lanes, reaches: Lanes) -> u16 {
  claim every lane in 0..64 {
    has_bit(result, lane)
      == (lane < lane_count and has_bit(wanted, lane) and bounds[lane] <= reaches[lane])
  }

  wanted & masks.bitmask_x16(k => bounds[k] <= reaches[k])
}

// `end` counts the lanes that have been filled, and `count` those that still are.
pub type Shelf { pub readonly racks: List<Rack> = [], end: Size = 0, count: Size = 0 }
  claim @racks.size == (@end + lane_count - 1) / lane_count
  claim @end % lane_count == 0 or @racks[@end / lane_count].occupied >> (@end % lane_count) == 0
  claim @count == @racks.sum(rack => rack.occupied.count_ones()) and @count <= @end

pub fn Shelf.new() -> Shelf { Shelf {} }

// A rack's number, and a lane of it.
pub data Spot { rack: Size, lane: Lane }

// What's in a spot.
pub spec data Held { index: Int, counts: List<Size>, reaches: [F32; section_count] }

pub spec fn Shelf.at(self, spot: Spot) -> Held? {
  rack = try @racks.get(spot.rack)
  if not has_bit(rack.occupied, spot.lane) { return none }
  reaches = [rack.reaches[0][spot.lane], rack.reaches[1][spot.lane]]
  Held { index: rack.indexes[spot.lane], counts: rack.tile.column(spot.lane), reaches }
}

// A histogram's entry, if it's on this shelf. `spots` has each one's spot, by its index.
pub spec fn Shelf.find(self, spots: [Spot], index: Int) -> Held? {
  held = try @at(try spots.get(index))
  if held.index == index { held } else { none }
}

// Whether all that's on the shelf can be found.
pub spec fn Shelf.is_indexed_by(self, spots: [Spot]) -> Bool {
  every spot: Spot {
    if @at(spot) is some(held) { spots.get(held.index) == spot }
  }
}

pub spec fn Shelf.differs_only_at(self, before: Shelf, spot: Spot) -> Bool {
  every other: Spot { other == spot or identical(@at(other), before.at(other)) }
}

pub fn Shelf.take_spot(edit self, index: u32) -> Spot {
  claim (old self).at(result) is none and @at(result) is some(held) and held.index == index
  claim @differs_only_at(old self, result)
  claim never panics

  spot = Spot { rack: @end / lane_count, lane: @end % lane_count }
  if spot.lane == 0 { @racks.push(Rack {}) }
  proof fills_lane(@racks[spot.rack].occupied, spot.lane)
  @racks[spot.rack].occupied |= u16(1) << spot.lane
  @racks[spot.rack].indexes[spot.lane] = index
  @end += 1
  @count += 1
  spot
}

pub fn Shelf.store(edit self, spot: Spot, stored: Histogram) {
  proved require @at(spot) is not none
  claim @at(spot) is some(held)
    and (old self).at(spot) is some(before)
    and held.index == before.index
    and if tiles.fits(stored.outline) { held.counts == stored.counts }
  claim @differs_only_at(old self, spot)

  @racks[spot.rack].tile.store(spot.lane, stored)
}

pub fn Shelf.set_reach(edit self, spot: Spot, section: Section, reach: F32) {
  proved require @at(spot) is not none
  claim @at(spot) is some(held)
    and (old self).at(spot) is some(before)
    and (held.index == before.index and held.counts == before.counts)
    and identical(held.reaches[section], reach)
    and identical(held.reaches[1 - section], before.reaches[1 - section])
  claim @differs_only_at(old self, spot)

  @racks[spot.rack].reaches[section][spot.lane] = reach
}

pub fn Shelf.free_spot(edit self, spot: Spot) {
  proved require @at(spot) is not none
  claim @at(spot) is none and @differs_only_at(old self, spot)
  claim never panics

  proof frees_lane(@racks[spot.rack].occupied, spot.lane, @end % lane_count)
  @racks[spot.rack].occupied &= ~(u16(1) << spot.lane)
  @count -= 1
}

// Once enough spots are free, this moves the histograms together.
pub fn Shelf.close_gaps(edit self, edit spots: [Spot]) {
  proved require @is_indexed_by(spots)
  claim @is_indexed_by(spots)
  claim every index in 0..spots.size {
    identical(@find(spots, index), (old self).find(old spots, index))
      and (@find(spots, index) is not none or spots[index] == (old spots)[index])
  }

  claim never panics

  if @end - @count < max(@end / 8, lane_count) { return }

  old_shelf = replace(edit self, Shelf.new())
  for number, source in take old_shelf.racks {
    invariant has_moved(old self, old spots, self, spots, number * lane_count)

    for lane, index in source.indexes {
      invariant has_moved(old self, old spots, self, spots, number * lane_count + lane)

      spec from = Spot { rack: number, lane }
      prove ((old self).at(from) is none) == ((source.occupied >> lane) & 1 == 0)
      if (source.occupied >> lane) & 1 == 0 { continue }
      prove (old spots)[index] == from and @find(spots, index) is none
      spots[index] = @copy_in(source, lane)
    }
  }
}

fn Shelf.copy_in(edit self, source: Rack, lane: Lane) -> Spot {
  claim (old self).at(result) is none and @differs_only_at(old self, result)
  claim @at(result) is some(held)
    and (held.index == source.indexes[lane] and held.counts == source.tile.column(lane))
    and identical(held.reaches, [source.reaches[0][lane], source.reaches[1][lane]])

  to = @take_spot(source.indexes[lane])
  @racks[to.rack].tile.copy_lane(to.lane, source.tile, lane)
  @set_reach(to, 0, source.reaches[0][lane])
  @set_reach(to, 1, source.reaches[1][lane])
  to
}
