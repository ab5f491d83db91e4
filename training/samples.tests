import random
import sim

import ../tests/helpers { measured_size }
import ./pairs { PairCount }

fn samples_of(kind_offset: u8, packets: [List<u8>]) -> Samples {
  var samples = Samples.new(kind_offset)
  for packet in packets { samples.add(packet) }
  samples
}

// Has every byte be learned from.
fn Samples.unsifted(self) -> Sifted {
  Sifted { all: self, kinds: List.filled(256, Lesson { thinned: none, reach: Size.largest() }) }
}

test "with room, every position of every kind has its own slot" {
  samples = samples_of(0, [[7, 1, 2], [9, 3], [7, 1]])
  layout = samples.sift().lay_out(100)
  expect layout.slots.size == 5
  expect layout.rows[7] == Row { first: 2, last: 3 } and layout.rows[9] == Row { first: 4, last: 4 }
  expect layout.rows[8] == Row { first: 1, last: 1 }

  var tally = Tally.new()
  expect samples.sift().count(layout, 2, edit tally).originals
    == [PairCount { pair: Pair { previous: 7, byte: 1 }, count: 2 }]
}

test "a busy kind of long packet leaves slots for a rarer short one" {
  long = List.filled(1000, u8(1))
  layout = samples_of(0, [long, long, long, [2, 0, 0, 0, 0]]).sift().lay_out(30)
  expect layout.rows[2].last - layout.rows[2].first == 3
}

test "a stray's late bytes get no slots, and aren't counted in any" {
  kind: u8 = each(7, 9)
  samples = samples_of(0, List.filled(2500, [7, 1, 2]) + [List.filled(100, kind)])
  sifted = samples.sift()
  layout = sifted.lay_out(each(2, 3, 100))
  expect layout.slots.size <= 4

  var tally = Tally.new(), counted = 0
  for slot in 1..layout.slots.size {
    counted += sifted.count(layout, slot, edit tally).originals.sum(entry => entry.count)
  }

  expect counted == if kind == 7 { 5002 } else { 5000 }
}

test "a short kind is allowed for as a broadcast only if it repeats as often as one that's found" {
  (clients, times) = (each(1, 5), each(1, 3, 5))
  var rng = random.new(1), packets = List<List<u8>>(), tally = Tally.new()
  for _ in 0..100 {
    packets.grow_by(times, concat([[7], rng.bytes(1)]))
    packets.grow_by(clients, concat([[9], rng.bytes(20)]))
  }

  // A capture may end partway through a broadcast.
  samples = samples_of(0, packets + [[7, 0]])
  sifted = samples.sift()
  layout = sifted.lay_out(100)
  slot = sifted.count(layout, layout.rows[7].first, edit tally)
  expect slot.copies.sum(entry => entry.count)
    == if times == clients { 100 * (times - 1) } else { 0 }
  expect (slot.originals + slot.copies).sum(entry => entry.count) == 100 * times + 1
}

type Offset = u8 where it <= 3

fn expect_counted_plainly(packets: [List<u8>], kind_offset: u8, extra_slots: Size) {
  samples = samples_of(kind_offset, packets)
  slot_limit = samples.fewest_slots() + extra_slots
  sifted = samples.unsifted()
  layout = sifted.lay_out(slot_limit)
  expect layout.slots.size <= slot_limit

  // The order matters too: the header by position, and the rest by kind and then by position.
  var bytes = List<(Int, Int, Pair)>()
  for packet in packets {
    for position, byte in packet {
      kind = if position > kind_offset { Int(packet[kind_offset]) } else { -1 }
      bytes.push((kind, position, Pair { previous: packet[..position].last() else 0, byte }))
    }
  }

  var expected = List.filled(layout.slots.size, Map<Pair, Int>()), tally = Tally.new()
  for (kind, position, pair) in bytes.sorted_by(entry => (entry.0, entry.1)) {
    var slot = position
    if position > kind_offset {
      row = layout.rows[kind]
      slot = min(row.first + (position - kind_offset - 1), Int(row.last))
    }

    expected[slot].increment(pair)
  }

  for slot, counts in expected {
    expect sifted.count(layout, slot, edit tally)
      == SlotCounts { originals: counts.map((pair, count) => PairCount { pair, count }) }
  }
}

test "each byte is counted in the slot that will code it" (
  packets: List<List<u8>>,
  kind_offset: Offset,
  extra_slots: u8,
) {
  expect_counted_plainly(packets, kind_offset, extra_slots)
}

test "that holds for bodies that fill a block exactly, overflow it or need their own" {
  var rng = random.new(1)
  sizes = [32_769, 1, 32_767, 1, 2, 32_768, 7, 66_000, 3] + List.filled_by(99, _ => rng.below(700))
  expect_counted_plainly(sizes.map(size => concat([[5], rng.bytes(size)])), 0, each(0, 20))
}

type Short = List<u8> where it.size <= 20
type Message = Short where not it.is_empty()
type Bundle { header: [u8; 3], first: Message, later: List<Message> }

fn add_whole(edit samples: Samples, bundle: Bundle) {
  var packet = concat([bundle.header[..samples.kind_offset], bundle.first]), starts = List<Int>()
  for message in bundle.later {
    starts.push(packet.size)
    packet.extend(message)
  }

  samples.add_bundle(packet, starts)
}

test "a bundle's messages are kept as if each came alone after the header, which is kept once" (
  bundles: List<Bundle>,
  kind_offset: Offset,
) {
  var whole = Samples.new(kind_offset), singly = Samples.new(kind_offset)
  var firsts = Samples.new(kind_offset)
  for bundle in bundles {
    add_whole(edit whole, bundle)
    header = bundle.header[..kind_offset]
    firsts.add(concat([header, bundle.first]))
    for message in [bundle.first] + bundle.later { singly.add(concat([header, message])) }
  }

  expect whole.kinds == singly.kinds
  expect whole.header == firsts.header[..kind_offset] + [singly.header[kind_offset]]
  expect whole.has_starts() == bundles.any(bundle => not bundle.later.is_empty())
}

test "the last slot counts each size's parts, less the kind's commonest" {
  sizes: List<(u8, Size)> = [
    (7, 3),
    (7, 5),
    (7, 0),
    (7, 5),
    (8, 0),
    (8, 0),
    (8, 255),
    (9, 40_000),
    (9, 254),
    (9, 300),
  ]
  samples = samples_of(0, sizes.map(((kind, size)) => List.filled(1 + size, kind)))
  layout = samples.sift().lay_out(each(3, 100), uses_starts: true)
  expect layout.usual_sizes[6..10] == [0, 5, 0, 255]

  var tally = Tally.new()
  counts = samples.sift().count(layout, layout.slots.size - 1, edit tally).originals
  expect counts
      .map(entry => (Int(entry.pair.previous), Int(entry.pair.byte), Int(entry.count)))
      .sorted()
    == [
      (7, 0, 2),
      (7, 251, 1),
      (7, 254, 1),
      (8, 0, 3),
      (8, 255, 1),
      (9, 0, 157),
      (9, 46, 1),
      (9, 221, 1),
      (9, 255, 1),
    ]
}

test "a long sample takes little more than its own size, to keep or to lay out" {
  long = List.filled(1 << 20, u8(1))
  var samples = Samples.new(0)
  allocated = sim.bytes_allocated(() => {
    samples.add(long)
    samples.add([1, 2])
    expect samples.sift().lay_out(100).slots.size == 100
  })

  expect allocated < long.size + long.size / 10
}

const kind_count = 3

// What a kind's newest block can ask for as its lists grow.
const growth_room = 256 * 1024

test "samples of any sizes take what the README says, and a layout only grows with its slots" (
  seed: u32,
  kind_offset: Offset,
  extra_slots: u8,
) {
  var rng = random.new(seed), samples = Samples.new(kind_offset)
  packets = List.filled_by(rng.below(30), _ => {
    List.filled(rng.below(1 << rng.below(21)), u8(rng.below(kind_count)))
  })

  promised = packets.sum(packet => packet.size + 3 + kind_offset)
  with_headers = promised + promised / 100 + 64 * kind_count
  empty = measured_size(samples)
  adding = sim.bytes_allocated(() => {
    for packet in packets { samples.add(packet) }
  })

  expect measured_size(samples) - empty <= with_headers
  expect adding <= with_headers + kind_count * growth_room

  slot_limit = samples.fewest_slots() + extra_slots
  sifted = samples.sift()
  laying_out = sim.bytes_allocated(() => { _ = sifted.lay_out(slot_limit) })
  expect laying_out <= 16 * 1024 + 256 * slot_limit
}
