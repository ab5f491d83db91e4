// Keeps the samples' bytes by kind and position, and decides which positions get their own slots.

import ../coding/context_map { Row, max_slots }
import ./pairs { Pair, PairCount, Tally }

// The bytes that were seen at one position.
type Column = List<Pair>

// `header` has the columns up to and including the kind, and `bodies` each kind's later columns.
pub type Samples { pub readonly kind_offset: u8, header: List<Column>, bodies: List<List<Column>> }
  where header.size == Int(kind_offset) + 1 and bodies.size == 256

pub fn Samples.new(kind_offset: u8) -> Samples {
  Samples {
    kind_offset,
    header: List.filled(Int(kind_offset) + 1, []),
    bodies: List.filled(256, []),
  }
}

pub fn Samples.add(edit self, packet: [u8]) {
  var previous = u8(0)
  for position, byte in packet.first_items(@header.size) {
    @header[position].push(Pair { previous, byte })
    previous = byte
  }

  if packet.size <= @header.size { return }
  body = packet[@header.size..]
  edit columns = @bodies[packet[@kind_offset]]
  if columns.size < body.size { columns.grow_to(body.size, []) }
  for position, byte in body {
    columns[position].push(Pair { previous, byte })
    previous = byte
  }
}

// One for each position of the header, and one that's shared by the kinds that have none.
pub fn Samples.fewest_slots(self) -> Size { @header.size + 1 }

// Each kind's row, and the counts for each slot.
pub data Layout { kind_offset: u8, rows: [Row; 256], slots: List<List<PairCount>> }

pub fn Samples.lay_out(self, slot_limit: Size) -> Layout {
  require @fewest_slots() <= slot_limit <= max_slots

  row_sizes = @row_sizes(slot_limit - @fewest_slots())
  var tally = Tally.new(), slots = List<List<PairCount>>()
  for column in @header {
    for pair in column { tally.add(pair) }
    slots.push(tally.drain())
  }

  var rows = [Row { first: u16(slots.size), last: u16(slots.size) }; 256]
  for kind, columns in @bodies {
    if row_sizes[kind] > 0 { continue }
    for column in columns {
      for pair in column { tally.add(pair) }
    }
  }

  slots.push(tally.drain())

  for kind, columns in @bodies {
    if row_sizes[kind] == 0 { continue }
    rows[kind] = Row { first: u16(slots.size), last: u16(slots.size + row_sizes[kind] - 1) }
    for position, column in columns {
      for pair in column { tally.add(pair) }
      if position < row_sizes[kind] - 1 { slots.push(tally.drain()) }
    }

    // The row's last slot has all the columns that were left.
    slots.push(tally.drain())
  }

  Layout { kind_offset: @kind_offset, rows, slots }
}

// Shares out slots among the kinds, by how many samples reach each position. Early positions count
// for more, or one busy kind of long packet could take every slot.
fn Samples.row_sizes(self, slot_count: Size) -> [Size; 256] {
  var bids = List<(Size, F64)>()
  for kind, columns in @bodies {
    for position, column in columns { bids.push((kind, F64(column.size) / F64(position + 1))) }
  }

  bids.sort_by(((_, bid)) => -bid)
  var sizes: [Size; 256] = [0; 256]
  for (kind, _) in bids.first_items(slot_count) { sizes[kind] += 1 }
  sizes
}
