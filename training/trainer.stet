// Turns sample packets into a model that fits a memory budget.

import parallel

import ../coding/code_table { CodeTable, table_size }
import ../coding/context_map {
  ContextMap, Field, Slot, max_contexts, max_slots, max_tables, slot_size,
}
import ../coding/model { Model, memory_for }
import ./clustering
import ./counting { add_count }
import ./fields { Survey }
import ./histogram { Histogram }
import ./huffman
import ./pool { Pool }
import ./samples { Layout, Samples }

// Half of a typical L1 data cache, which leaves room for the packets and the caller's own data.
pub const default_budget = 16 * 1024

pub data BudgetTooSmall { minimum: Int }

BudgetTooSmall is Shown {
  fn text(self) -> Text { "a model needs a budget of at least {@minimum} bytes" }
}

// Collects sample packets. It keeps a copy of each, with a few bytes more.
pub type Trainer { samples: Samples }

// A packet's kind is its byte at kind_offset.
pub fn Trainer.new(kind_offset: u8 = 0) -> Trainer { Trainer { samples: Samples.new(kind_offset) } }

pub fn Trainer.add(edit self, packet: [u8]) {
  claim never panics
  claim terminates

  @samples.add(packet)
}

// Returns a model of the samples so far, which takes at most `budget` bytes of memory.
pub fn Trainer.train(self, budget: Size = default_budget) -> Model fails BudgetTooSmall {
  claim fails == (budget < 2186 + 5 * @samples.kind_offset)
  claim if succeeds { result.memory_size() <= budget }

  fewest_slots = @samples.fewest_slots()
  minimum = memory_for(fewest_slots, fewest_slots, 1)
  if budget < minimum { fail BudgetTooSmall { minimum } }

  // More slots, with a context each, may take a quarter of the spare room.
  spare = budget - minimum
  layout = @samples.lay_out(min(fewest_slots + spare / 4 / (slot_size + 1), max_slots))
  survey =
    Survey.of(layout.slots.size, (slot, edit tally) => @samples.count(layout, slot, edit tally))

  // The choice with the most contexts takes longer than all the rest. They run beside it, from the
  // smallest, so that the two largest don't need all their memory at once.
  all = choices(survey, layout.slots.size, budget, spare)
  (largest, smaller) = parallel.both_complete(
    () => fit(layout, survey, all[0], budget),
    () => all[1..].reversed().map(chosen => fit(layout, survey, chosen, budget)),
  )

  // Of two that are as good, this keeps the one with fewer contexts.
  var best = largest
  for attempt in reverse smaller {
    if attempt.sample_bits <= best.sample_bits { best = attempt }
  }

  best.model
}

// More contexts may take up to half of the spare room, and the tables get what's left. Which is the
// better use depends on the traffic, so this keeps halving the contexts while that could free a
// table.
fn choices(survey: Survey, slot_count: Size, budget: Size, spare: Size) -> List<List<Field>> {
  proved require slot_count == survey.slot_count()
  claim terminates

  var all = List<List<Field>>(), context_limit = min(slot_count + spare / 2, max_contexts)
  most_tables = table_room(budget, slot_count, slot_count)
  loop {
    invariant context_limit >= 0
    decreases context_limit

    chosen = survey.choose(context_limit)
    context_count = chosen.sum(field => field.context_count())
    all.push(chosen)
    if table_room(budget, slot_count, context_count) == most_tables { return all }
    prove slot_count < context_count <= context_limit
    context_limit = (slot_count + context_count) / 2
  }
}

// How many tables fit beside so many slots and contexts.
fn table_room(budget: Size, slots: Size, contexts: Size) -> Int {
  min((budget - memory_for(slots, contexts, 0)) / table_size, max_tables)
}

// A model, and the bits that its codes spend on the samples.
data Attempt { model: Model, sample_bits: i128 }

// Clusters the contexts that the chosen fields give, until their tables fit in the budget.
fn fit(layout: Layout, survey: Survey, chosen: [Field], budget: Size) -> Attempt {
  claim result.model.memory_size() <= budget

  var slots = List<Slot>(), histograms = Pool.new(), sources = List<Source>()
  for slot, field in chosen {
    slots.push(Slot { first_context: u16(sources.size), field })
    for counts in survey.context_counts(slot, field) {
      if counts == no_counts {
        sources.push(:whole_slot(slot))
      } else {
        sources.push(:histogram(histograms.members.size))
        histograms.push(Histogram.of(counts))
      }
    }
  }

  // A model needs a table even if there were no samples.
  if histograms.members.size == 0 { histograms.push(Histogram.of(no_counts)) }

  clusters = clustering.cluster(histograms, table_room(budget, slots.size, sources.size))
  tables = parallel.map(clusters.histograms, merged => table_for(merged.counts))

  var fallbacks = Map<Size, Size>()
  contexts = sources.map(source => match source {
    :histogram(index) => u8(clusters.cluster_of[index])
    :whole_slot(slot) =>
      u8(fallbacks.get_or_insert_by(slot, () => cheapest_table(tables, survey.slot_counts(slot))))
  })

  var sample_bits = i128(0)
  for number, merged in clusters.histograms {
    sample_bits += tables[number].bits_for(merged.counts)
  }

  map = ContextMap { kind_offset: layout.kind_offset, rows: layout.rows, slots, contexts }
  fitted = model.assemble(map, tables) else panic("the map refers only to what was built here")
  Attempt { model: fitted, sample_bits }
}

const no_counts: [Size; 256] = [0; 256]

// The counts that decide a context's table. One that no sample reached goes by its whole slot.
type Source = histogram(Size) | whole_slot(Size)

fn table_for(counts: [Size; 256]) -> CodeTable {
  claim never panics except [add_count]
  claim terminates

  CodeTable.of(huffman.best_lengths(counts)) else never
}

// If nothing was counted, every byte is taken to be as likely as any other.
fn cheapest_table(tables: [CodeTable], counts: [Size; 256]) -> Size {
  require not tables.is_empty()

  weights: [Size; 256] = if counts == no_counts { [1; 256] } else { counts }
  tables.find_min_by(candidate => candidate.bits_for(weights)) else never
}
