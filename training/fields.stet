// Chooses which bits of the preceding byte each slot looks at.
//
// Each bit doubles a slot's contexts. Often only one or two say anything, such as the sign of a
// small number, and looking at the rest would fill the cache with the samples' noise. Copies would
// make noise look predictable, so the bits are judged on the originals alone.

import parallel

import ../coding/context_map { Field }
import ./copies { SlotCounts }
import ./counting { add_count, total_count }
import ./layout { Layout }
import ./pairs { Pair, PairCount, Tally }
import ./sifting { Sifted }
import ./slot_bytes

// A field, and the bits that it's expected to save on as many bytes as the slot's originals have.
data Offer { field: Field, saving: F64 }

// A context has to save at least the byte that it takes.
const lowest_price = 8.0

// After so many rises, a context costs more bits than samples that fit in memory could save.
const price_steps = 500

// How many samples a context needs before they count for as much as the rest of its slot.
const prior_weight = 16.0

// A large count takes several of these.
data SmallCount { pair: Pair, count: u16 }

// A slot's best field of each width from 0 to 8. Its counts only tell apart the bits of the
// preceding byte that could be chosen, which for most slots is none. They include the copies, and
// `weight` is how many bytes were sent for each original one.
type Findings { offers: [Offer; 9], weight: F64, counts: List<SmallCount> }

pub type Survey { slots: List<Findings> }

pub spec fn Survey.slot_count(self) -> Int { @slots.size }

// Slots are taken in batches, which share a tally.
const batch_size = 8

pub fn Survey.of(sifted: Sifted, layout: Layout) -> Survey {
  proved require layout.kind_offset == sifted.all.kind_offset
  claim result.slot_count() == layout.slots.size

  slot_count = layout.slots.size
  batches = parallel.filled_by(slot_count.ceil_div(batch_size), batch => {
    first = batch * batch_size
    examine_batch(sifted, layout, first, min(slot_count - first, batch_size))
  })

  var slots = List<Findings>()
  for number, batch in take batches {
    invariant slots.size == min(number * batch_size, slot_count)

    slots.append(batch)
  }

  Survey { slots }
}

fn examine_batch(sifted: Sifted, layout: Layout, first: Size, size: Size) -> List<Findings> {
  proved require layout.kind_offset == sifted.all.kind_offset, first + size <= layout.slots.size
  claim result.size == size
  claim never panics except [add_count]
  claim terminates

  var tally = Tally.new()
  List.filled_by(size, number => {
    counts = slot_bytes.count(sifted, layout, first + number, edit tally)
    examine(counts, edit tally)
  })
}

fn examine(take slot: SlotCounts, edit tally: Tally) -> Findings {
  claim never panics except [add_count]
  claim terminates

  offers = best_of_each_width(slot.originals, edit tally)
  weight = slot.weight()

  // A higher price never chooses a wider field.
  widest = best_at_price(offers, lowest_price)
  var useful_bits = u8(0)
  for offer in offers {
    if offer.field.mask <= widest.mask { useful_bits |= offer.field.mask << offer.field.shift }
  }

  counts = sent_counts(slot, Field { shift: 0, mask: useful_bits }, edit tally)
  var kept = List<SmallCount>(), room: Size = 0
  for entry in counts { add_count(edit room, entry.count.ceil_div(0xffff)) }
  kept.reserve(room)
  for entry in counts {
    for done in 0..entry.count by 0xffff {
      kept.push(SmallCount { pair: entry.pair, count: u16(min(entry.count - done, 0xffff)) })
    }
  }

  Findings { offers, weight, counts: kept }
}

// Adds the copies to the originals, keeping just a field of each preceding byte.
fn sent_counts(take slot: SlotCounts, field: Field, edit tally: Tally) -> List<PairCount> {
  narrow(edit slot.originals, field, edit tally)
  narrow(edit slot.copies, field, edit tally)
  slot.sent(edit tally)
}

// How often each byte occurs in each of a slot's contexts, for a field that `choose` gave it.
pub fn Survey.context_counts(self, slot: Size, field: Field) -> List<[Size; 256]> {
  require slot < @slots.size
  claim result.size == field.context_count()
  claim never panics except [add_count]

  var counts = List<[Size; 256]>.filled(field.context_count(), [0; 256])
  for entry in @slots[slot].counts {
    add_count(edit counts[field.read(entry.pair.previous)][entry.pair.byte], entry.count)
  }

  counts
}

pub fn Survey.slot_counts(self, slot: Size) -> [Size; 256] {
  require slot < @slots.size

  @context_counts(slot, Field { shift: 0, mask: 0 })[0]
}

// Returns a field for each slot, with at most context_limit contexts among them.
pub fn Survey.choose(self, context_limit: Size) -> List<Field> {
  require context_limit >= @slots.size
  claim result.size == @slot_count()
  claim result.size <= result.sum(field => field.context_count()) <= context_limit
  claim never panics

  // Raises the price of a context, in bits, until the slots ask for few enough of them.
  var price = lowest_price
  for _ in 0..price_steps {
    fields = @slots.map(slot => slot.field_at(price))
    if fields.sum(field => field.context_count()) <= context_limit { return fields }
    price *= 1.1
  }

  List.filled(@slots.size, Field { shift: 0, mask: 0 })
}

// Copies help to pay for a context, but one that saves next to nothing on the originals may be
// noise.
fn Findings.field_at(self, price: F64) -> Field {
  best_at_price(@offers, max(price / @weight, lowest_price))
}

fn best_at_price(offers: [Offer; 9], price: F64) -> Field {
  best = offers.max_by(offer => offer.saving - price * F64(offer.field.context_count())) else never
  best.field
}

fn best_of_each_width(counts: [PairCount], edit tally: Tally) -> [Offer; 9] {
  claim every offer in result { offer.field.mask << offer.field.shift <= 255 }

  var best = [Offer { field: Field { shift: 0, mask: 0 }, saving: 0.0 }; 9]
  if counts.all(entry => entry.pair.previous == counts[0].pair.previous) { return best }

  // Every byte is given half a sample, so that none is impossible.
  in_slot = pairs.byte_counts(counts)
  total = total_count(in_slot)
  var odds = [Odds { chance: 0.0, length: 0.0 }; 256]
  for byte, count in in_slot {
    if count == 0 { continue }
    chance = (F64(count - 1) + 0.5) / (F64(total - 1) + 128.0)
    odds[byte] = Odds { chance, length: code_length(chance) }
  }

  // A field's counts come from those of one that's a bit wider, which are fewer than the slot's.
  var shifted = copy counts, by_context = List<PairCount>()
  for shift in 0..8 {
    if shift > 0 {
      narrow(edit shifted, Field { shift: 1, mask: 255 }, edit tally)
    }

    by_context.clear()
    by_context.extend(shifted)
    for width in reverse 1..=8 - shift {
      mask = u8((1 << width) - 1)
      if width < 8 - shift {
        narrow(edit by_context, Field { shift: 0, mask }, edit tally)
      }

      saving = expected_saving(by_context, odds)
      if saving > best[width].saving {
        best[width] = Offer { field: Field { shift: u8(shift), mask }, saving }
      }
    }
  }

  best
}

// Keeps just a field of each preceding byte, and adds up the counts that are then alike.
fn narrow(edit counts: List<PairCount>, field: Field, edit tally: Tally) {
  for entry in counts {
    tally.add(Pair { ..entry.pair, previous: field.read(entry.pair.previous) }, entry.count)
  }

  tally.drain_into(edit counts)
}

// A byte's chance in its whole slot, and the code length for that.
data Odds { chance: F64, length: F64 }

const run_size = 256

// Predicts each sample from all the others, with its context and without it. Leaving the sample
// itself out is what stops a context with one sample from looking like a perfect predictor.
simd fn expected_saving(by_context: [PairCount], in_slot: [Odds; 256]) -> F64 {
  var context_totals: [Size; 256] = [0; 256]
  for entry in by_context {
    add_count(edit context_totals[entry.pair.previous], entry.count)
  }

  // The logarithms have a loop to themselves, so that it can use vectors.
  var saving = 0.0, values = [0.0; run_size]
  for run in by_context.chunks(run_size) {
    for at, entry in run {
      others = F64(context_totals[entry.pair.previous] - 1)
      slot_chance = in_slot[entry.pair.byte].chance
      values[at] = (F64(entry.count - 1) + prior_weight * slot_chance) / (others + prior_weight)
    }

    for edit value in values[..run.size] { value = code_length(value) }
    for at, entry in run {
      saving += F64(entry.count) * (in_slot[entry.pair.byte].length - values[at])
    }
  }

  saving
}

// About how many bits a byte with this chance costs. A likely byte costs more than its entropy: a
// certain one takes a bit, and two even ones take 1.5 each, since the escape needs room too.
inline fn code_length(chance: F64) -> F64 { max(-chance.log2(), 2.0 - chance) }
