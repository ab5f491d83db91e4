// Decides which positions of which kinds get their own slots.

import ../coding/context_map { Row, UsualSizes, max_slots, usual_sizes_size }
import ./sifting { Sifted }

// The bytes that a slot codes.
pub type Extent = header(Size) | bodies(List<Span>) | sizes

// The positions of a kind's bodies from `first` up to `end`.
pub data Span { kind: u8, first: Size, end: Size }

pub type Layout {
  pub readonly kind_offset: u8,
  pub readonly rows: [Row; 256],
  pub readonly slots: List<Extent>,
  pub readonly usual_sizes: UsualSizes,
}
  claim is_complete(@kind_offset, @rows, @slots)

// Whether every slot and header position that's referred to exists.
spec fn is_complete(kind_offset: u8, rows: [Row; 256], slots: [Extent]) -> Bool {
  kind_offset < slots.size
    and (every row in rows { row.first <= row.last < slots.size })
    and every slot in slots {
      if slot is :header(position) { position <= kind_offset }
    }
}

// One for each position of the header, and one that's shared by the kinds that have none. A model
// that makes use of starts needs another, for sizes.
pub fn fewest_slots(kind_offset: u8, uses_starts: Bool = false) -> Size {
  Int(kind_offset) + 2 + Int(uses_starts)
}

pub fn Layout.of(sifted: Sifted, slot_limit: Size, uses_starts: Bool = false) -> Layout {
  require fewest_slots(sifted.all.kind_offset, uses_starts) <= slot_limit <= max_slots
  claim result.kind_offset == sifted.all.kind_offset
  claim result.usual_sizes.size == if uses_starts { usual_sizes_size } else { 0 }
  claim fewest_slots(sifted.all.kind_offset, uses_starts) <= result.slots.size <= slot_limit
  claim never panics
  claim terminates

  var slots = List.filled_by(sifted.all.header.size, position => Extent.header(position))
  var rows = [Row { first: u16(slots.size), last: u16(slots.size) }; 256]
  sizes = row_sizes(sifted, slot_limit - fewest_slots(sifted.all.kind_offset, uses_starts))
  slots.push(:bodies(spans_without_rows(sifted, sizes)))
  for kind, row_size in sizes {
    invariant slots.size == fewest_slots(sifted.all.kind_offset) + sizes[..kind].sum()

    if row_size == 0 { continue }
    rows[kind] = Row { first: u16(slots.size), last: u16(slots.size + row_size - 1) }
    for first in 0..row_size {
      // A row's last slot has all the positions that are left.
      end = if first == row_size - 1 { sifted.reach(u8(kind)) } else { first + 1 }
      slots.push(:bodies([Span { kind: u8(kind), first, end }]))
    }
  }

  if uses_starts { slots.push(:sizes) }
  usual_sizes: List<u8> = if uses_starts {
    sifted.all.kinds.map(kind => kind.usual_size())
  } else {
    []
  }

  Layout { kind_offset: sifted.all.kind_offset, rows, slots, usual_sizes }
}

// The kinds that have no row share one slot, for all of their positions.
fn spans_without_rows(sifted: Sifted, sizes: [Size; 256]) -> List<Span> {
  var spans = List<Span>()
  for kind, row_size in sizes {
    end = sifted.reach(u8(kind))
    if row_size == 0 and end > 0 { spans.push(Span { kind: u8(kind), first: 0, end }) }
  }

  spans
}

// Shares out slots among the kinds, by how many samples reach each position. Early positions count
// for more, or one busy kind of long packet could take every slot.
fn row_sizes(sifted: Sifted, slot_count: Size) -> [Size; 256] {
  claim result.sum() <= slot_count
  claim never panics

  columns = List.filled_by(256, kind => {
    sifted.all.kinds[kind].column_sizes(min(slot_count, sifted.reach(u8(kind))))
  })

  var sizes: [Size; 256] = [0; 256]
  var bids = columns.map(own => bid(own, 0))
  for given in 0..min(slot_count, columns.sum(own => own.size)) {
    invariant sizes.sum() == given and bids.size == 256
    invariant every kind, own in columns {
      sizes[kind] <= own.size
        and bids[kind] >= 0.0
        and (bids[kind] > 0.0) == (sizes[kind] < own.size)
    }

    prove any other in 0..256 { sizes[other] < columns[other].size }
    kind = bids.find_min_by(amount => -amount) else panic("every kind has a bid")
    sizes[kind] += 1
    bids[kind] = bid(columns[kind], sizes[kind])
  }

  sizes
}

fn bid(column_sizes: [Size], position: Size) -> F64 {
  proved require position <= column_sizes.size, every size in column_sizes { size > 0 }
  claim result >= 0.0 and (result > 0.0) == (position < column_sizes.size)

  if position == column_sizes.size { return 0.0 }
  F64(column_sizes[position]) / F64(position + 1)
}
