// Keeps the samples' bytes by kind, and decides which positions get their own slots.

import parallel

import ../coding/context_map { Row, UsualSizes, max_slots, usual_sizes_size }
import ../coding/starts { are_valid, message_at }
import ./bodies { Bodies }
import ./copies { Clients, SlotCounts, Thinned }
import ./counting { add_count }
import ./pairs { Pair, Tally }
import ./strays

// `header` has the bytes at each position up to and including the kind. A bundle's later kinds are
// there too, as if each had followed the header.
pub type Samples {
  pub readonly kind_offset: u8,
  header: List<List<Pair>>,
  kinds: List<Bodies>,
  start_count: Size = 0,
} where header.size == Int(kind_offset) + 1 and kinds.size == 256
  // Every message's kind has a place in the header, so counting the messages can't overflow.
  claim every kind in @kinds { kind.count() <= @header[@kind_offset].size }
  claim @start_count <= @header[@kind_offset].size

pub fn Samples.new(kind_offset: u8) -> Samples {
  Samples {
    kind_offset,
    header: List.filled(Int(kind_offset) + 1, []),
    kinds: List.filled_by(256, kind => Bodies.new(u8(kind))),
  }
}

pub fn Samples.add(edit self, packet: [u8]) {
  var previous = u8(0)
  for position, byte in packet.first_items(@header.size) {
    invariant @header[@kind_offset].size
      == old @header[@kind_offset].size + Int(position > @kind_offset)

    @header[position].push(Pair { previous, byte })
    previous = byte
  }

  if packet.size >= @header.size { @kinds[previous].add(packet[@header.size..]) }
}

pub fn Samples.add_bundle(edit self, packet: [u8], starts: [Int]) {
  proved require are_valid(starts, @kind_offset, packet.size)

  @add(packet[..starts.first() else packet.size])
  for number in 1..starts.size + 1 {
    message = message_at(packet, starts, @kind_offset, number)
    before_kind = packet[..@kind_offset].last() else 0
    @header[@kind_offset].push(Pair { previous: before_kind, byte: message[0] })
    @kinds[message[0]].add(message[1..])
    @start_count += 1
  }
}

pub fn Samples.has_starts(self) -> Bool { @start_count > 0 }

// One for each position of the header, and one that's shared by the kinds that have none. A model
// that makes use of starts needs another, for sizes.
pub fn Samples.fewest_slots(self, uses_starts: Bool = false) -> Size {
  @header.size + 1 + Int(uses_starts)
}

// The samples, and what's to be learned from each kind of them.
pub type Sifted { pub readonly all: read Samples, kinds: List<Lesson> } where kinds.size == 256

// `thinned` is none unless the kind has copies. Only strays have bytes from `reach` on.
type Lesson { thinned: Thinned?, reach: Size }

pub fn Samples.sift(self) -> Sifted {
  claim result.all.kind_offset == @kind_offset

  Sifted { all: self, kinds: parallel.filled_by(256, kind => @lesson(u8(kind))) }
}

fn Samples.lesson(self, kind: u8) -> Lesson {
  claim never panics except [add_count]
  claim terminates

  message_count = @header[@kind_offset].size
  Lesson {
    thinned: copies.find(@kinds[kind], message_count),
    reach: strays.reach(@kinds[kind], sample_count: message_count - @start_count),
  }
}

// The median number of clients of each kind that has copies.
fn Sifted.known_clients(self) -> List<Clients> {
  @kinds.filter_map(lesson => lesson.thinned?.median_clients)
}

fn Sifted.originals(self, kind: u8) -> read Bodies {
  if @kinds[kind].thinned is some(found) { found.originals } else { @all.kinds[kind] }
}

// The bytes that a slot codes. A row's last slot has all the columns that are left.
pub type Extent =
  | header(Size)
  | kinds_without_rows
  | column(u8, Size)
  | columns_from(u8, Size)
  | sizes

pub type Layout {
  pub readonly kind_offset: u8,
  pub readonly rows: [Row; 256],
  pub readonly slots: List<Extent>,
  pub readonly usual_sizes: UsualSizes,
}
  claim is_complete(@kind_offset, @rows, @slots)

// Whether every slot and header position that's referred to exists.
spec fn is_complete(kind_offset: u8, rows: [Row; 256], slots: [Extent]) -> Bool {
  kind_offset < slots.size
    and (every row in rows { row.first <= row.last < slots.size })
    and every slot in slots {
      if slot is :header(position) { position <= kind_offset }
    }
}

pub fn Sifted.lay_out(self, slot_limit: Size, uses_starts: Bool = false) -> Layout {
  require @all.fewest_slots(uses_starts) <= slot_limit <= max_slots
  claim result.kind_offset == @all.kind_offset
  claim result.usual_sizes.size == if uses_starts { usual_sizes_size } else { 0 }
  claim @all.fewest_slots(uses_starts) <= result.slots.size <= slot_limit
  claim never panics
  claim terminates

  var slots = List.filled_by(@all.header.size, position => Extent.header(position))
  var rows = [Row { first: u16(slots.size), last: u16(slots.size) }; 256]
  slots.push(:kinds_without_rows)
  sizes = @row_sizes(slot_limit - @all.fewest_slots(uses_starts))
  for kind, row_size in sizes {
    invariant slots.size == @all.fewest_slots() + sizes[..kind].sum()

    if row_size == 0 { continue }
    rows[kind] = Row { first: u16(slots.size), last: u16(slots.size + row_size - 1) }
    for position in 0..row_size - 1 { slots.push(:column(u8(kind), position)) }
    slots.push(:columns_from(u8(kind), row_size - 1))
  }

  if uses_starts { slots.push(:sizes) }
  usual_sizes: List<u8> = if uses_starts { @all.kinds.map(kind => kind.usual_size()) } else { [] }
  Layout { kind_offset: @all.kind_offset, rows, slots, usual_sizes }
}

// Counts a slot's bytes, by kind, then by position and then by sample. The order of the counts
// decides how sums of floats are rounded, so another order could give another model.
pub fn Sifted.count(self, layout: Layout, slot: Size, edit tally: Tally) -> SlotCounts {
  require layout.kind_offset == @all.kind_offset, slot < layout.slots.size
  claim never panics except [add_count]
  claim terminates

  match layout.slots[slot] {
    :header(position) => {
      for pair in @all.header[position] { tally.add(pair) }
    }
    :kinds_without_rows => {
      for kind, row in layout.rows {
        if row.first == slot { @tally_columns_from(u8(kind), 0, edit tally) }
      }
    }
    :column(kind, position) => @originals(kind).tally_column(position, edit tally)
    :columns_from(kind, position) => @tally_columns_from(kind, position, edit tally)
    :sizes => {
      for kind, usual_size in layout.usual_sizes {
        @all.kinds[kind].tally_sizes(usual_size, edit tally)
      }
    }
  }

  originals = tally.drain()
  @tally_copies(layout, slot, edit tally)
  SlotCounts.of(originals, found: tally.drain(), known_clients: @known_clients())
}

fn Sifted.tally_copies(self, layout: Layout, slot: Size, edit tally: Tally) {
  for kind, row in layout.rows {
    if row.first <= slot <= row.last and @kinds[kind].thinned is some(found) {
      position = slot - row.first
      reach = if slot == row.last { @kinds[kind].reach } else { position + 1 }
      found.tally_copies(position, reach, edit tally)
    }
  }
}

fn Sifted.tally_columns_from(self, kind: u8, first: Size, edit tally: Tally) {
  @originals(kind).tally_columns(first, @kinds[kind].reach, edit tally)
}

// Shares out slots among the kinds, by how many samples reach each position. Early positions count
// for more, or one busy kind of long packet could take every slot.
fn Sifted.row_sizes(self, slot_count: Size) -> [Size; 256] {
  claim result.sum() <= slot_count
  claim never panics

  columns =
    List.filled_by(256, kind => @all.kinds[kind].column_sizes(min(slot_count, @kinds[kind].reach)))
  var sizes: [Size; 256] = [0; 256]
  var bids = columns.map(own => bid(own, 0))
  for given in 0..min(slot_count, columns.sum(own => own.size)) {
    invariant sizes.sum() == given and bids.size == 256
    invariant every kind, own in columns {
      sizes[kind] <= own.size
        and bids[kind] >= 0.0
        and (bids[kind] > 0.0) == (sizes[kind] < own.size)
    }

    prove any other in 0..256 { sizes[other] < columns[other].size }
    kind = bids.find_min_by(amount => -amount) else panic("every kind has a bid")
    sizes[kind] += 1
    bids[kind] = bid(columns[kind], sizes[kind])
  }

  sizes
}

fn bid(column_sizes: [Size], position: Size) -> F64 {
  proved require position <= column_sizes.size, every size in column_sizes { size > 0 }
  claim result >= 0.0 and (result > 0.0) == (position < column_sizes.size)

  if position == column_sizes.size { return 0.0 }
  F64(column_sizes[position]) / F64(position + 1)
}
