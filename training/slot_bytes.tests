import random

import ./layout { fewest_slots }
import ./pairs { Pair, PairCount }
import ./samples { Offset, samples_of }
import ./sifting { unsifted }

fn expect_counted_plainly(packets: [List<u8>], kind_offset: u8, extra_slots: Size) {
  samples = samples_of(kind_offset, packets)
  slot_limit = fewest_slots(kind_offset) + extra_slots
  sifted = unsifted(samples)
  layout = Layout.of(sifted, slot_limit)
  expect layout.slots.size <= slot_limit

  // The order matters too: the header by position, and the rest by kind and then by position.
  var bytes = List<(Int, Int, Pair)>()
  for packet in packets {
    for position, byte in packet {
      kind = if position > kind_offset { Int(packet[kind_offset]) } else { -1 }
      bytes.push((kind, position, Pair { previous: packet[..position].last() else 0, byte }))
    }
  }

  var expected = List.filled(layout.slots.size, Map<Pair, Int>()), tally = Tally.new()
  for (kind, position, pair) in bytes.sorted_by(entry => (entry.0, entry.1)) {
    var slot = position
    if position > kind_offset {
      row = layout.rows[kind]
      slot = min(row.first + (position - kind_offset - 1), Int(row.last))
    }

    expected[slot].increment(pair)
  }

  for slot, counts in expected {
    expect count(sifted, layout, slot, edit tally)
      == SlotCounts { originals: counts.map((pair, times) => PairCount { pair, count: times }) }
  }
}

test "each byte is counted in the slot that will code it" (
  packets: List<List<u8>>,
  kind_offset: Offset,
  extra_slots: u8,
) {
  expect_counted_plainly(packets, kind_offset, extra_slots)
}

test "that holds for bodies that fill a block exactly, overflow it or need their own" {
  var rng = random.new(1)
  sizes = [32_769, 1, 32_767, 1, 2, 32_768, 7, 66_000, 3] + List.filled_by(99, _ => rng.below(700))
  expect_counted_plainly(sizes.map(size => concat([[5], rng.bytes(size)])), 0, each(0, 20))
}

test "the last slot counts each size's parts, less the kind's commonest" {
  sizes: List<(u8, Size)> = [
    (7, 3),
    (7, 5),
    (7, 0),
    (7, 5),
    (8, 0),
    (8, 0),
    (8, 255),
    (9, 40_000),
    (9, 254),
    (9, 300),
  ]
  samples = samples_of(0, sizes.map(((kind, size)) => List.filled(1 + size, kind)))
  layout = Layout.of(Sifted.of(samples), each(3, 100), uses_starts: true)
  expect layout.usual_sizes[6..10] == [0, 5, 0, 255]

  var tally = Tally.new()
  counts = count(Sifted.of(samples), layout, layout.slots.size - 1, edit tally).originals
  expect counts
      .map(entry => (Int(entry.pair.previous), Int(entry.pair.byte), Int(entry.count)))
      .sorted()
    == [
      (7, 0, 2),
      (7, 251, 1),
      (7, 254, 1),
      (8, 0, 3),
      (8, 255, 1),
      (9, 0, 157),
      (9, 46, 1),
      (9, 221, 1),
      (9, 255, 1),
    ]
}

test "a stray's late bytes get no slots, and aren't counted in any" {
  kind: u8 = each(7, 9)
  samples = samples_of(0, List.filled(2500, [7, 1, 2]) + [List.filled(100, kind)])
  sifted = Sifted.of(samples)
  layout = Layout.of(sifted, each(2, 3, 100))
  expect layout.slots.size <= 4

  var tally = Tally.new(), counted = 0
  for slot in 1..layout.slots.size {
    counted += count(sifted, layout, slot, edit tally).originals.sum(entry => entry.count)
  }

  expect counted == if kind == 7 { 5002 } else { 5000 }
}

test "a short kind is allowed for as a broadcast only if it repeats as often as one that's found" {
  (clients, times) = (each(1, 5), each(1, 3, 5))
  var rng = random.new(1), packets = List<List<u8>>(), tally = Tally.new()
  for _ in 0..100 {
    packets.grow_by(times, concat([[7], rng.bytes(1)]))
    packets.grow_by(clients, concat([[9], rng.bytes(20)]))
  }

  // A capture may end partway through a broadcast.
  samples = samples_of(0, packets + [[7, 0]])
  sifted = Sifted.of(samples)
  layout = Layout.of(sifted, 100)
  slot = count(sifted, layout, layout.rows[7].first, edit tally)
  expect slot.copies.sum(entry => entry.count)
    == if times == clients { 100 * (times - 1) } else { 0 }
  expect (slot.originals + slot.copies).sum(entry => entry.count) == 100 * times + 1
}
