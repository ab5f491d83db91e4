// A run of tiles that hold similar histograms, with what a search needs to know about each one.

import masks

import ./histogram { Outline, units_per_bit }
import ./tiles { Lane, Lanes, Probe, Tile, lane_count }

// Shelves come in two sections, which are searched separately. The first has the small histograms.
// Those are cheap to merge with anything and are soon gone, so they're searched again and again.
pub const section_count = 2
pub const section_size = 4
pub const shelf_count = section_count * section_size

pub type Section = Int where 0 <= it < section_count
pub type ShelfNumber = Int where 0 <= it < shelf_count

// Any choice here gives the same clusters. But a tile can only be passed over if all its lanes can,
// so small histograms are shelved by their size, and the rest by their bits for each byte.
pub fn shelf_for(outline: Outline) -> ShelfNumber {
  total = outline.summary.total
  if total < 512 { return max(u64(total).bit_width() - 2, 0) / 2 }
  match outline.estimate / (total * units_per_bit) {
    0..=1 => 4
    2..=4 => 5
    5..=6 => 6
    else => 7
  }
}

// `occupied` has a bit for each lane that's in use. pool.stet explains reaches.
pub data Rack {
  tile: Box<Tile> = Box.of(Tile.new()),
  occupied: u16 = 0,
  indexes: [u32; lane_count] = [0; lane_count],
  reaches: [Lanes; section_count] = [[0.0; lane_count]; section_count],
}

// Returns a lower bound on the cost of merging with each lane, and those of the wanted lanes whose
// bounds are within reach.
pub inline fn Rack.search(self, probe: Probe, wanted: u16, reaches: Lanes) -> (Lanes, u16) {
  // A close bound is as quick as a loose one if the probe has few bytes.
  if probe.seen_count > 12 {
    loose = @tile.loose_bounds(probe)
    if wanted & masks.bitmask_x16(k => loose[k] <= reaches[k]) == 0 { return (loose, 0) }
  }

  bounds = @tile.close_bounds(probe)
  (bounds, wanted & masks.bitmask_x16(k => bounds[k] <= reaches[k]))
}

// `end` counts the lanes that have been filled, and `count` those that still are.
pub type Shelf { pub racks: List<Rack> = [], end: Size = 0, count: Size = 0 }

pub fn Shelf.new() -> Shelf { Shelf {} }

// A rack's number, and a lane of it.
pub data Spot { rack: Size, lane: Lane }

pub fn Shelf.take_spot(edit self, index: Size) -> Spot {
  spot = Spot { rack: @end / lane_count, lane: @end % lane_count }
  if spot.lane == 0 { @racks.push(Rack {}) }
  @racks[spot.rack].occupied |= u16(1) << spot.lane
  @racks[spot.rack].indexes[spot.lane] = u32(index)
  @end += 1
  @count += 1
  spot
}

// Once enough spots are free, this closes the gaps, and reports each histogram's new spot.
pub fn Shelf.free_spot(edit self, spot: Spot, moved: fn(Size, Spot)) {
  @racks[spot.rack].occupied &= ~(u16(1) << spot.lane)
  @count -= 1
  if @end - @count < max(@end / 8, lane_count) { return }

  old_shelf = replace(edit self, Shelf.new())
  for source in take old_shelf.racks {
    for lane, index in source.indexes {
      if (source.occupied >> lane) & 1 == 0 { continue }
      to = @take_spot(index)
      edit rack = @racks[to.rack]
      rack.tile.copy_lane(to.lane, source.tile, lane)
      for section, reaches in source.reaches { rack.reaches[section][to.lane] = reaches[lane] }
      moved(index, to)
    }
  }
}
