import ./pairs { Pair, PairCount, Tally }
import ./samples { samples_of }
import ./slot_bytes { count }

test "with room, every position of every kind has its own slot" {
  samples = samples_of(0, [[7, 1, 2], [9, 3], [7, 1]])
  layout = Layout.of(Sifted.of(samples), 100)
  expect layout.slots.size == 5
  expect layout.rows[7] == Row { first: 2, last: 3 } and layout.rows[9] == Row { first: 4, last: 4 }
  expect layout.rows[8] == Row { first: 1, last: 1 }

  var tally = Tally.new()
  expect count(Sifted.of(samples), layout, 2, edit tally).originals
    == [PairCount { pair: Pair { previous: 7, byte: 1 }, count: 2 }]
}

test "a busy kind of long packet leaves slots for a rarer short one" {
  long = List.filled(1000, u8(1))
  samples = samples_of(0, [long, long, long, [2, 0, 0, 0, 0]])
  layout = Layout.of(Sifted.of(samples), 30)
  expect layout.rows[2].last - layout.rows[2].first == 3
}
