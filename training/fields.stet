// Chooses which bits of the preceding byte each slot looks at.
//
// Each bit doubles a slot's contexts. Often only one or two say anything, such as the sign of a
// small number, and looking at the rest would fill the cache with the samples' noise.

import ../coding/context_map { Field }
import ./pairs { Pair, PairCount, Tally }

// A field, and the bits that it's expected to save on as much traffic as was sampled.
data Offer { field: Field, saving: F64 }

// A context has to save at least the byte that it takes.
const lowest_price = 8.0

// How many samples a context needs before they count for as much as the rest of its slot.
const prior_weight = 16.0

// For each slot, its best field of each width from 0 to 8.
pub type Survey { offers: List<[Offer; 9]> }

pub fn Survey.of(slots: [List<PairCount>]) -> Survey {
  var tally = Tally.new()
  Survey { offers: slots.map(counts => best_of_each_width(counts, edit tally)) }
}

// Returns a field for each slot, with at most context_limit contexts among them.
pub fn Survey.choose(self, context_limit: Size) -> List<Field> {
  require context_limit >= @offers.size

  // Raises the price of a context, in bits, until the slots ask for few enough of them.
  var price = lowest_price
  loop {
    fields = @offers.map(slot_offers => best_at_price(slot_offers, price))
    if fields.sum(field => field.context_count()) <= context_limit { return fields }
    price *= 1.1
  }
}

fn best_at_price(offers: [Offer; 9], price: F64) -> Field {
  best = offers.max_by(offer => offer.saving - price * F64(offer.field.context_count())) else never
  best.field
}

fn best_of_each_width(counts: [PairCount], edit tally: Tally) -> [Offer; 9] {
  var best = [Offer { field: Field { shift: 0, mask: 0 }, saving: 0.0 }; 9]
  if counts.all(entry => entry.pair.previous == counts[0].pair.previous) { return best }

  in_slot = pairs.byte_counts(counts)
  for width in 1..=8 {
    for shift in 0..=8 - width {
      field = Field { shift: u8(shift), mask: u8((1 << width) - 1) }
      saving = expected_saving(field, counts, in_slot, edit tally)
      if saving > best[width].saving { best[width] = Offer { field, saving } }
    }
  }

  best
}

// Predicts each sample from all the others, with the field and without it. Leaving the sample
// itself out is what stops a context with one sample from looking like a perfect predictor.
fn expected_saving(
  field: Field,
  counts: [PairCount],
  in_slot: [Size; 256],
  edit tally: Tally,
) -> F64 {
  var context_totals = [0; 256], total = 0
  for entry in counts {
    context = field.read(entry.pair.previous)
    tally.add(Pair { previous: context, byte: entry.pair.byte }, entry.count)
    context_totals[context] += entry.count
    total += entry.count
  }

  var saving = 0.0
  for entry in tally.drain() {
    // Every byte is given half a sample, so that none is impossible.
    slot_chance = (F64(in_slot[entry.pair.byte] - 1) + 0.5) / (F64(total - 1) + 128.0)
    others = F64(context_totals[entry.pair.previous] - 1)
    context_chance = (F64(entry.count - 1) + prior_weight * slot_chance) / (others + prior_weight)
    saving += F64(entry.count) * (code_length(slot_chance) - code_length(context_chance))
  }

  saving
}

// About how many bits a byte with this chance costs. A likely byte costs more than its entropy: a
// certain one takes a bit, and two even ones take 1.5 each, since the escape needs room too.
fn code_length(chance: F64) -> F64 { max(-chance.log2(), 2.0 - chance) }
