// Counts the samples' bytes that a slot codes.

import ./copies { SlotCounts }
import ./counting { add_count }
import ./layout { Layout }
import ./pairs { Tally }
import ./sifting { Sifted }

// Counts a slot's bytes, by kind, then by position and then by sample. The order of the counts
// decides how sums of floats are rounded, so another order could give another model.
pub fn count(sifted: Sifted, layout: Layout, slot: Size, edit tally: Tally) -> SlotCounts {
  require layout.kind_offset == sifted.all.kind_offset, slot < layout.slots.size
  claim never panics except [add_count]
  claim terminates

  match layout.slots[slot] {
    :header(position) => {
      for pair in sifted.all.header[position] { tally.add(pair) }
    }
    :kinds_without_rows => {
      for kind, row in layout.rows {
        if row.first == slot { tally_columns_from(sifted, u8(kind), 0, edit tally) }
      }
    }
    :column(kind, position) => sifted.originals(kind).tally_column(position, edit tally)
    :columns_from(kind, position) => tally_columns_from(sifted, kind, position, edit tally)
    :sizes => {
      for kind, usual_size in layout.usual_sizes {
        sifted.all.kinds[kind].tally_sizes(usual_size, edit tally)
      }
    }
  }

  originals = tally.drain()
  tally_copies(sifted, layout, slot, edit tally)
  SlotCounts.of(originals, found: tally.drain(), known_clients: sifted.known_clients())
}

fn tally_copies(sifted: Sifted, layout: Layout, slot: Size, edit tally: Tally) {
  for kind, row in layout.rows {
    if row.first <= slot <= row.last and sifted.thinned(u8(kind)) is some(found) {
      position = slot - row.first
      reach = if slot == row.last { sifted.reach(u8(kind)) } else { position + 1 }
      found.tally_copies(position, reach, edit tally)
    }
  }
}

fn tally_columns_from(sifted: Sifted, kind: u8, first: Size, edit tally: Tally) {
  sifted.originals(kind).tally_columns(first, sifted.reach(kind), edit tally)
}
