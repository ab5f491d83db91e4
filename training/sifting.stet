// Decides what's to be learned from each kind of sample, by setting apart its copies and cutting
// short its strays.

import parallel

import ./bodies { Bodies }
import ./copies { Clients, Thinned }
import ./counting { add_count }
import ./samples { Samples }
import ./strays

pub type Sifted { pub readonly all: read Samples, kinds: List<Lesson> } where kinds.size == 256

type Lesson { thinned: Thinned?, reach: Size }

pub fn Sifted.of(all: Samples) -> Sifted {
  claim result.all.kind_offset == all.kind_offset

  Sifted { all, kinds: parallel.filled_by(256, kind => lesson_for(all, u8(kind))) }
}

fn lesson_for(all: Samples, kind: u8) -> Lesson {
  claim never panics except [add_count]
  claim terminates

  Lesson {
    thinned: copies.find(all.kinds[kind], all.message_count()),
    reach: strays.reach(all.kinds[kind], all.packet_count()),
  }
}

// Only strays have bytes from this position on.
pub fn Sifted.reach(self, kind: u8) -> Size { @kinds[kind].reach }

// This is none unless the kind has copies.
pub fn Sifted.thinned(self, kind: u8) -> read Thinned? { @kinds[kind].thinned }

pub fn Sifted.originals(self, kind: u8) -> read Bodies {
  if @thinned(kind) is some(found) { found.originals } else { @all.kinds[kind] }
}

// The median number of clients of each kind that has copies.
pub fn Sifted.known_clients(self) -> List<Clients> {
  @kinds.filter_map(lesson => lesson.thinned?.median_clients)
}
