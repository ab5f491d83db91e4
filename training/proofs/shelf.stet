// Why closing a shelf's gaps loses nothing.

part of shelf

// Whether the new shelf has just what was in the first lanes of the old one.
spec fn has_moved(before: Shelf, old_spots: [Spot], now: Shelf, spots: [Spot], lanes: Int) -> Bool {
  now.is_indexed_by(spots) and spots.size == old_spots.size and every index, spot in old_spots {
    if before.find(old_spots, index) is not none and spot.rack * lane_count + spot.lane < lanes {
      identical(now.find(spots, index), before.find(old_spots, index))
    } else {
      now.find(spots, index) is none and spots[index] == spot
    }
  }
}

proof fn fills_lane(occupied: u16, lane: Lane) {
  spec filled = occupied | (u16(1) << lane)

  require occupied >> lane == 0

  claim not has_bit(occupied, lane) and u32(filled) >> (lane + 1) == 0
  claim filled.count_ones() == occupied.count_ones() + 1
  claim every k in 0..16 { has_bit(filled, k) == (has_bit(occupied, k) or k == lane) }
}

proof fn frees_lane(occupied: u16, lane: Lane, end: Lane) {
  spec freed = occupied & ~(u16(1) << lane)

  require has_bit(occupied, lane)

  claim if occupied >> end == 0 { freed >> end == 0 }
  claim freed.count_ones() == occupied.count_ones() - 1
  claim every k in 0..16 { has_bit(freed, k) == (has_bit(occupied, k) and k != lane) }
}
