import random

import ./layout { fewest_slots }
import ./samples { Samples }

const no_bits = Field { shift: 0, mask: 0 }
const all_bits = Field { shift: 0, mask: 255 }

// `next` makes a byte from a random preceding byte and some noise.
fn slot_of(samples: Size, next: fn(u8, u8) -> u8) -> List<PairCount> {
  var rng = random.new(samples), tally = Tally.new()
  for previous in rng.bytes(samples) {
    tally.add(Pair { previous, byte: next(previous, u8(rng.below(256))) })
  }

  tally.drain()
}

fn survey_of(slots: [List<PairCount>]) -> Survey {
  var tally = Tally.new()
  Survey { slots: slots.map(counts => examine(SlotCounts { originals: counts }, edit tally)) }
}

fn choose(slots: [List<PairCount>], context_limit: Size) -> List<Field> {
  survey_of(slots).choose(context_limit)
}

test "a slot looks at just the bits that predict its byte" {
  slot = slot_of(3000, (previous, noise) => (previous & 0b11000) | (noise & 3))
  expect choose([slot], 1000) == [Field { shift: 3, mask: 3 }]
}

test "a slot looks at the whole preceding byte if all of it matters" {
  expect choose([slot_of(20_000, (previous, noise) => previous +% (noise & 1))], 256) == [all_bits]
}

test "a slot doesn't settle for narrowing its byte down to two" {
  expect choose([slot_of(3000, (previous, _) => previous & 3)], 1000)
    == [Field { shift: 0, mask: 3 }]
}

test "noise gets no contexts, however few the samples" {
  expect choose([slot_of(each(0, 1, 30, 300, 3000), (_, noise) => noise)], 1000) == [no_bits]
}

test "when contexts are scarce, the busier slot gets them" {
  rare = slot_of(300, (previous, noise) => (previous & 0xc0) | (noise & 3))
  busy = slot_of(3000, (previous, noise) => (previous & 0xc0) | (noise & 3))
  top_bits = Field { shift: 6, mask: 3 }
  expect choose([rare, busy], 8) == [top_bits, top_bits]
  expect choose([rare, busy], 5) == [no_bits, top_bits]
  expect choose([rare, busy], 2) == [no_bits, no_bits]
}

// Counts every field afresh, and works out each term by itself.
fn plain_offers(counts: [PairCount], edit tally: Tally) -> [Offer; 9] {
  var best = [Offer { field: Field { shift: 0, mask: 0 }, saving: 0.0 }; 9]
  if counts.all(entry => entry.pair.previous == counts[0].pair.previous) { return best }

  in_slot = pairs.byte_counts(counts)
  for width in 1..=8 {
    for shift in 0..=8 - width {
      field = Field { shift: u8(shift), mask: u8((1 << width) - 1) }
      saving = plain_saving(field, counts, in_slot, edit tally)
      if saving > best[width].saving { best[width] = Offer { field, saving } }
    }
  }

  best
}

fn plain_saving(field: Field, counts: [PairCount], in_slot: [Size; 256], edit tally: Tally) -> F64 {
  var context_totals = [0; 256], total = 0
  for entry in counts {
    context = field.read(entry.pair.previous)
    tally.add(Pair { previous: context, byte: entry.pair.byte }, entry.count)
    context_totals[context] += entry.count
    total += entry.count
  }

  var saving = 0.0
  for entry in tally.drain() {
    slot_chance = (F64(in_slot[entry.pair.byte] - 1) + 0.5) / (F64(total - 1) + 128.0)
    others = F64(context_totals[entry.pair.previous] - 1)
    context_chance = (F64(entry.count - 1) + prior_weight * slot_chance) / (others + prior_weight)
    saving += F64(entry.count) * (code_length(slot_chance) - code_length(context_chance))
  }

  saving
}

test "offers are exactly the plain version's, and a chosen field loses no count" (
  added: List<(Pair, u8)>,
  previous_bits: u8,
  byte_bits: u8,
) {
  var tally = Tally.new()
  for (pair, weight) in added {
    tally.add(
      Pair { previous: pair.previous & previous_bits, byte: pair.byte & byte_bits },
      1 << (weight % 19),
    )
  }

  counts = tally.drain()
  survey = survey_of([counts])
  expect survey.slots[0].offers == plain_offers(counts, edit tally)
  expect survey.slot_counts(0) == pairs.byte_counts(counts)
  for limit in [2, 8, 256] {
    field = survey.choose(limit)[0]
    for context, own in survey.context_counts(0, field) {
      expect own
        == pairs.byte_counts(counts.filter(entry => field.read(entry.pair.previous) == context))
    }
  }
}

test "they are for a slot with many pairs too" {
  var tally = Tally.new()
  counts = slot_of(3000, (previous, noise) => previous +% (noise & 7))
  expect best_of_each_width(counts, edit tally) == plain_offers(counts, edit tally)
}

type Kind = u8 where it <= 3
type BodySize = Int where 12 <= it <= 20
type Clients = Int where 1 <= it <= 9

test "every byte that was sent counts toward its slot's tables, however many clients it went to" (
  streams: [(Kind, BodySize, Bool); 4],
  clients_by_kind: [Clients; 4],
  extra_slots: u8,
) {
  var rng = random.new(1), packets = List<List<u8>>(), all = Samples.new(0)
  for (kind, size, is_broadcast) in streams {
    clients = if is_broadcast { clients_by_kind[kind] } else { 1 }
    for _ in 0..40 { packets.grow_by(clients, concat([[kind], rng.bytes(size)])) }
  }

  for packet in packets { all.add(packet) }
  sifted = Sifted.of(all)
  layout = Layout.of(sifted, fewest_slots(kind_offset: 0) + extra_slots)
  var expected = List<[Size; 256]>.filled(layout.slots.size, [0; 256])
  for packet in packets {
    row = layout.rows[packet[0]]
    expected[0][packet[0]] += 1
    for at, byte in packet[1..] { expected[min(row.first + at, Int(row.last))][byte] += 1 }
  }

  survey = Survey.of(sifted, layout)
  for slot, counts in expected { expect survey.slot_counts(slot) == counts }
}

test "a broadcast's noise doesn't look common in the contexts that other packets need" {
  noise = slot_of(300, (_, byte) => byte | 128)
  var tally = Tally.new()
  findings = examine(
    SlotCounts {
      originals: slot_of(20_000, (previous, _) => previous / 2) + noise,
      copies: noise.map(entry => PairCount { ..entry, count: 31 * entry.count }),
    },
    edit tally,
  )

  survey = Survey { slots: [findings] }
  contexts = survey.context_counts(0, survey.choose(256)[0])
  expect contexts.size == 128
  expect contexts.sum(counts => counts[128..].sum()) == 32 * 300

  // Just a few pairs were in two broadcasts.
  expect contexts.sum(counts => counts[128..].count(count => count >= 32)) <= 8
}
