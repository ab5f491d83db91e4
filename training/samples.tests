import random
import sim

import ../support/bundle { Bundle }
import ../support/memory { measured_size }
import ./layout { Layout, fewest_slots }
import ./sifting { Sifted }

pub fn samples_of(kind_offset: u8, packets: [List<u8>]) -> Samples {
  var samples = Samples.new(kind_offset)
  for packet in packets { samples.add(packet) }
  samples
}

pub type Offset = u8 where it <= 3

type Short = List<u8> where it.size <= 20
type Message = Short where not it.is_empty()
type Parts { header: [u8; 3], first: Message, later: List<Message> }

test "a bundle's messages are kept as if each came alone after the header, which is kept once" (
  bundles: List<Parts>,
  kind_offset: Offset,
) {
  var whole = Samples.new(kind_offset), singly = Samples.new(kind_offset)
  var firsts = Samples.new(kind_offset)
  for parts in bundles {
    header = parts.header[..kind_offset]
    messages: List<List<u8>> = [parts.first] + parts.later
    Bundle { packet, starts } = Bundle.of(messages, header)
    whole.add_bundle(packet, starts)
    firsts.add(concat([header, parts.first]))
    for message in messages { singly.add(concat([header, message])) }
  }

  expect whole.kinds == singly.kinds
  expect whole.header == firsts.header[..kind_offset] + [singly.header[kind_offset]]
  expect whole.has_starts() == bundles.any(parts => not parts.later.is_empty())
}

test "a long sample takes little more than its own size, to keep or to lay out" {
  long = List.filled(1 << 20, u8(1))
  var samples = Samples.new(0)
  allocated = sim.bytes_allocated(() => {
    samples.add(long)
    samples.add([1, 2])
    expect Layout.of(Sifted.of(samples), 100).slots.size == 100
  })

  expect allocated < long.size + long.size / 10
}

const kind_count = 3

// What a kind's newest block can ask for as its lists grow.
const growth_room = 256 * 1024

test "samples of any sizes take what the README says, and a layout only grows with its slots" (
  seed: u32,
  kind_offset: Offset,
  extra_slots: u8,
) {
  var rng = random.new(seed), samples = Samples.new(kind_offset)
  packets = List.filled_by(rng.below(30), _ => {
    List.filled(rng.below(1 << rng.below(21)), u8(rng.below(kind_count)))
  })

  promised = packets.sum(packet => packet.size + 3 + kind_offset)
  with_headers = promised + promised / 100 + 64 * kind_count
  empty = measured_size(samples)
  adding = sim.bytes_allocated(() => {
    for packet in packets { samples.add(packet) }
  })

  expect measured_size(samples) - empty <= with_headers
  expect adding <= with_headers + kind_count * growth_room

  slot_limit = fewest_slots(kind_offset) + extra_slots
  sifted = Sifted.of(samples)
  laying_out = sim.bytes_allocated(() => { _ = Layout.of(sifted, slot_limit) })
  expect laying_out <= 16 * 1024 + 256 * slot_limit
}
