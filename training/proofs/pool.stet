// What a search has found, once it has passed some of the shelves.

part of pool

pub spec fn Pool.is_lead(self, index: Size, lead: Lead) -> Bool {
  is_live(@members, lead.index)
    and if @bounds_hold(index) { lead.bound <= cost_of(@members, index, lead.index) }
}

pub spec fn Pool.is_wanted_by(self, index: Size, other: Int) -> Bool {
  @bounds_hold(index)
    and @reaches(other, @members[index].section(), cost_of(@members, index, other))
}

pub spec fn is_entry(members: [Member], index: Int, entry: Entry) -> Bool {
  (entry.partner > index and is_live(members, entry.partner))
    and if entry.is_exact {
      entry.cost == cost_of(members, index, entry.partner) and entry.cost < Int.max_value()
    }
}

spec data Place { shelf: Int, rack: Int, lane: Int }

spec fn Pool.is_passed(self, other: Int, place: Place) -> Bool {
  if other < 0 or other >= @members.size or not @members[other].is_live { return false }
  (number, spot) = (@members[other].shelf, @spots[other])
  number < place.shelf
    or (number == place.shelf
      and (spot.rack < place.rack or (spot.rack == place.rack and spot.lane < place.lane)))
}

spec fn Pool.has_leads(self, index: Size, leads: [Lead], place: Place) -> Bool {
  (every lead in leads { lead.index < index and @is_lead(index, lead) })
    and every other in 0..index {
      if @is_passed(other, place) and @is_wanted_by(index, other) {
        leads.any(lead => lead.index == other)
      }
    }
}

spec fn Pool.has_listed(
  self,
  index: Size,
  section: Section,
  list: Shortlist,
  place: Place,
) -> Bool {
  list.work_left() == 0
    and (every entry in list.listed() { is_entry(@members, index, entry) })
    and every other, member in @members {
      if @bounds_hold(index)
          and other > index
          and @is_passed(other, place)
          and member.section() == section {
        list.bound_for(other) <= cost_of(@members, index, other)
      }
    }
}

proof fn rack_holds_members(all: Pool, number: ShelfNumber, at: Size) {
  spec rack = all.shelves[number].racks[at]

  require at < all.shelves[number].racks.size

  claim every lane, index in rack.indexes {
    if has_bit(rack.occupied, lane) {
      is_live(all.members, index)
        and all.members[index].shelf == number
        and all.spots[index] == Spot { rack: at, lane }
    }
  } by {
    prove all.shelves[number].at(Spot { rack: at, lane }) is not none
  }

  claim every index, member in all.members {
    if member.is_live and member.shelf == number and all.spots[index].rack == at {
      has_bit(rack.occupied, all.spots[index].lane) and rack.indexes[all.spots[index].lane] == index
    }
  }
}

proof fn push_keeps_leads(leads: [Lead], added: Lead) {
  claim every other: Size {
    (leads + [added]).any(lead => lead.index == other)
      == (added.index == other or leads.any(lead => lead.index == other))
  }
}
