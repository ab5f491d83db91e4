fn samples_of(kind_offset: u8, packets: [List<u8>]) -> Samples {
  var samples = Samples.new(kind_offset)
  for packet in packets { samples.add(packet) }
  samples
}

test "with room, every position of every kind has its own slot" {
  layout = samples_of(0, [[7, 1, 2], [9, 3], [7, 1]]).lay_out(100)
  expect layout.slots.size == 5
  expect layout.rows[7] == Row { first: 2, last: 3 } and layout.rows[9] == Row { first: 4, last: 4 }
  expect layout.rows[8] == Row { first: 1, last: 1 }
  expect layout.slots[2] == [PairCount { pair: Pair { previous: 7, byte: 1 }, count: 2 }]
}

test "a busy kind of long packet leaves slots for a rarer short one" {
  long = List.filled(1000, u8(1))
  layout = samples_of(0, [long, long, long, [2, 0, 0, 0, 0]]).lay_out(30)
  expect layout.rows[2].last - layout.rows[2].first == 3
}

type Offset = u8 where it <= 3

test "each byte is counted in the slot that will code it" (
  packets: List<List<u8>>,
  kind_offset: Offset,
  extra_slots: u8,
) {
  samples = samples_of(kind_offset, packets)
  slot_limit = samples.fewest_slots() + extra_slots
  layout = samples.lay_out(slot_limit)
  expect layout.slots.size <= slot_limit

  var expected = Map<(Int, Pair), Int>(), counted = Map<(Int, Pair), Int>()
  for packet in packets {
    for position, byte in packet {
      var slot = position
      if position > kind_offset {
        row = layout.rows[packet[kind_offset]]
        slot = min(row.first + (position - kind_offset - 1), Int(row.last))
      }

      expected.increment((slot, Pair { previous: packet[..position].last() else 0, byte }))
    }
  }

  for slot, counts in layout.slots {
    for entry in counts { counted[(slot, entry.pair)] = entry.count }
  }

  expect counted == expected
}
