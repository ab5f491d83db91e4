import random

const no_bits = Field { shift: 0, mask: 0 }
const all_bits = Field { shift: 0, mask: 255 }

// `next` makes a byte from a random preceding byte and some noise.
fn slot_of(samples: Size, next: fn(u8, u8) -> u8) -> List<PairCount> {
  var rng = random.new(samples), tally = Tally.new()
  for previous in rng.bytes(samples) {
    tally.add(Pair { previous, byte: next(previous, u8(rng.below(256))) })
  }

  tally.drain()
}

fn choose(slots: [List<PairCount>], context_limit: Size) -> List<Field> {
  Survey.of(slots).choose(context_limit)
}

test "a slot looks at just the bits that predict its byte" {
  slot = slot_of(3000, (previous, noise) => (previous & 0b11000) | (noise & 3))
  expect choose([slot], 1000) == [Field { shift: 3, mask: 3 }]
}

test "a slot looks at the whole preceding byte if all of it matters" {
  expect choose([slot_of(20_000, (previous, noise) => previous +% (noise & 1))], 256) == [all_bits]
}

test "a slot doesn't settle for narrowing its byte down to two" {
  expect choose([slot_of(3000, (previous, _) => previous & 3)], 1000)
    == [Field { shift: 0, mask: 3 }]
}

test "noise gets no contexts, however few the samples" {
  expect choose([slot_of(each(0, 1, 30, 300, 3000), (_, noise) => noise)], 1000) == [no_bits]
}

test "when contexts are scarce, the busier slot gets them" {
  rare = slot_of(300, (previous, noise) => (previous & 0xc0) | (noise & 3))
  busy = slot_of(3000, (previous, noise) => (previous & 0xc0) | (noise & 3))
  top_bits = Field { shift: 6, mask: 3 }
  expect choose([rare, busy], 8) == [top_bits, top_bits]
  expect choose([rare, busy], 5) == [no_bits, top_bits]
  expect choose([rare, busy], 2) == [no_bits, no_bits]
}
