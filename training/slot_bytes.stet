// Counts the samples' bytes that a slot codes.

import ./copies { SlotCounts }
import ./counting { add_count }
import ./layout { Extent, Layout }
import ./pairs { Tally }
import ./sifting { Sifted }

// Counts a slot's bytes, by kind, then by position and then by sample. The order of the counts
// decides how sums of floats are rounded, so another order could give another model.
pub fn count(sifted: Sifted, layout: Layout, slot: Size, edit tally: Tally) -> SlotCounts {
  require layout.kind_offset == sifted.all.kind_offset, slot < layout.slots.size
  claim never panics except [add_count]
  claim terminates

  extent = layout.slots[slot]
  tally_originals(sifted, layout, extent, edit tally)
  originals = tally.drain()
  tally_copies(sifted, extent, edit tally)
  SlotCounts.of(originals, found: tally.drain(), known_clients: sifted.known_clients())
}

fn tally_originals(sifted: Sifted, layout: Layout, extent: Extent, edit tally: Tally) {
  match extent {
    :header(position) => {
      for pair in sifted.all.header[position] { tally.add(pair) }
    }
    :bodies(spans) => {
      for span in spans {
        sifted.originals(span.kind).tally_columns(span.first, span.end, edit tally)
      }
    }
    :sizes => {
      for kind, usual_size in layout.usual_sizes {
        sifted.all.kinds[kind].tally_sizes(usual_size, edit tally)
      }
    }
  }
}

// Only bodies are ever found to be copies.
fn tally_copies(sifted: Sifted, extent: Extent, edit tally: Tally) {
  :bodies(spans) = extent else return
  for span in spans {
    if sifted.thinned(span.kind) is some(found) {
      found.tally_copies(span.first, span.end, edit tally)
    }
  }
}
