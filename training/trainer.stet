// Turns sample packets into a model that fits a memory budget.
//
// The prover can't allow for an overflow across a parallel loop. So the claims that training ends
// and doesn't panic are on its stages, and the functions with such loops should do no more than
// call those.

import parallel

import ../coding/code_table { CodeTable }
import ../coding/context_map { ContextMap, Field, Slot, max_contexts, max_slots, max_tables }
import ../coding/model { Model, Tag, memory_for, with_tag }
import ../coding/starts { InvalidStarts, are_valid, check_starts }
import ./budgeting { Shares }
import ./clustering { Clusters }
import ./counting { add_count }
import ./fields { Survey }
import ./histogram { Histogram, Summary }
import ./huffman
import ./layout { Layout }
import ./pool { Pool }
import ./samples { Samples }
import ./sifting { Sifted }

// Half of a typical L1 data cache, which leaves room for the packets and the caller's own data.
pub const default_budget = 16 * 1024

pub data BudgetTooSmall { minimum: Int }

BudgetTooSmall is Shown {
  fn text(self) -> Text { "a model needs a budget of at least {@minimum} bytes" }
}

pub data InvalidTag { tag: Int }

InvalidTag is Shown {
  fn text(self) -> Text { "a model's tag has to be from 1 to 63, and can't be {@tag}" }
}

// Collects sample packets. It keeps a copy of each, with a few bytes more.
pub type Trainer { samples: Samples }

// A packet's kind is its byte at kind_offset.
pub fn Trainer.new(kind_offset: u8 = 0) -> Trainer { Trainer { samples: Samples.new(kind_offset) } }

pub fn Trainer.add(edit self, packet: [u8]) {
  claim never panics
  claim terminates

  @samples.add(packet)
}

// Like `add`, for a packet whose second and later messages begin at `starts`. Those have to rise
// strictly, and lie after the kind and inside the packet.
pub fn Trainer.add_bundle(edit self, packet: [u8], starts: [Int]) fails InvalidStarts {
  claim succeeds == are_valid(starts, old @samples.kind_offset, packet.size)
  claim if fails { identical(self, old self) }
  claim never panics
  claim terminates

  check_starts(starts, @samples.kind_offset, packet.size)
  @samples.add_bundle(packet, starts)
}

// Returns a model of the samples so far, which takes at most `budget` bytes of memory.
pub fn Trainer.train(self, budget: Int = default_budget) -> Model fails BudgetTooSmall {
  claim fails == (budget < 2186 + 5 * @samples.kind_offset)
  claim if succeeds { result.memory_size() <= budget }

  minimum = budgeting.minimum(@samples.kind_offset)
  if budget < minimum { fail BudgetTooSmall { minimum } }

  shares = Shares.of(budget, @samples)
  sifted = Sifted.of(@samples)
  layout = Layout.of(sifted, shares.slot_limit, shares.uses_starts)
  survey = Survey.of(sifted, layout)

  // The choice with the most contexts takes longer than all the rest. They run beside it, from the
  // smallest, so that the two largest don't need all their memory at once.
  all = shares.choices(survey, layout.slots.size)
  (largest, smaller) = parallel.both_complete(
    () => fit(layout, survey, all[0], shares),
    () => all[1..].reversed().map(chosen => fit(layout, survey, chosen, shares)),
  )

  // Of two that are as good, this keeps the one with fewer contexts.
  var best = largest
  for attempt in reverse smaller {
    if attempt.sample_bits <= best.sample_bits { best = attempt }
  }

  best.model
}

// Returns the model that `train` does, with a tag from 1 to 63. Its coded packets start with the
// tag, and it refuses those of a model that has another tag or none.
pub fn Trainer.train_tagged(self, tag: Int, budget: Int = default_budget) -> Model
    fails InvalidTag | BudgetTooSmall {
  claim (fails InvalidTag) == not (1 <= tag <= 63)
  claim succeeds == (1 <= tag <= 63 and budget >= 2186 + 5 * @samples.kind_offset)
  claim if succeeds { result.tag is some(own) and own == tag }
  claim if succeeds { result.memory_size() <= budget }

  valid = Tag.of(tag) else fail InvalidTag { tag }
  with_tag(@train(budget), valid)
}

// A model, and the bits that its codes spend on the samples.
data Attempt { model: Model, sample_bits: i128 }

// Clusters the contexts that the chosen fields give, until their tables fit.
fn fit(layout: Layout, survey: Survey, chosen: [Field], shares: Shares) -> Attempt {
  proved require survey.slot_count() == layout.slots.size, layout.slots.size <= max_slots
  proved require shares.affords(chosen, layout.slots.size)
  claim result.model.memory_size() <= shares.room + layout.usual_sizes.size

  Contexts { slots, sources, histograms } = gather(survey, chosen)
  clusters = clustering.cluster(histograms, shares.table_limit(slots.size, sources.size))
  tables = parallel.map(clusters.histograms, merged => table_for(merged.counts))
  finish(layout, survey, slots, sources, clusters, tables)
}

// Gives each context its table.
fn finish(
  layout: Layout,
  survey: Survey,
  take slots: List<Slot>,
  sources: [Source],
  clusters: Clusters,
  take tables: List<CodeTable>,
) -> Attempt {
  proved require slots.size == layout.slots.size,
    slots.size <= max_slots,
    sources.size <= max_contexts
  proved require lie_within(slots, sources.size),
    are_found(sources, clusters.cluster_of.size, survey.slot_count())
  proved require clusters.cover(clusters.cluster_of.size),
    tables.size == clusters.histograms.size,
    1 <= tables.size <= max_tables
  claim result.model.memory_size()
    == memory_for(slots.size, sources.size, tables.size) + layout.usual_sizes.size
  claim never panics except [add_count]
  claim terminates

  var contexts = List<u8>(), fallbacks = Map<Size, Size>()
  for source in sources {
    invariant every number in contexts { number < tables.size }
    invariant every _, number in fallbacks { number < tables.size }

    contexts.push(u8(match source {
      :histogram(index) => clusters.cluster_of[index]
      :whole_slot(slot) =>
        fallbacks.get_or_insert_by(slot, () => cheapest_table(tables, survey.slot_counts(slot)))
    }))
  }

  var sample_bits = i128(0)
  for number, merged in clusters.histograms {
    invariant 0 <= sample_bits <= number << 68

    sample_bits += tables[number].bits_for(merged.counts)
  }

  map = ContextMap {
    kind_offset: layout.kind_offset,
    rows: layout.rows,
    slots,
    contexts,
    usual_sizes: layout.usual_sizes,
  }

  fitted = model.assemble(map, tables) else never
  Attempt { model: fitted, sample_bits }
}

// Each context has a source, which may be one of the histograms.
data Contexts { slots: List<Slot>, sources: List<Source>, histograms: Pool }

fn gather(survey: Survey, chosen: [Field]) -> Contexts {
  spec context_count = chosen.sum(field => field.context_count())
  proved require chosen.size == survey.slot_count(), context_count <= max_contexts
  claim result.slots.size == chosen.size and lie_within(result.slots, context_count)
  claim result.sources.size == context_count
    and are_found(result.sources, result.histograms.members.size, chosen.size)
  claim not result.histograms.members.is_empty() and result.histograms.is_unmerged()
  claim never panics except [
    add_count,
    Histogram.of,
    Summary.floor,
    Summary.estimate,
    histogram.compute_weighted_log,
  ]
  claim terminates

  var slots = List<Slot>(), histograms = Pool.new(), sources = List<Source>()
  for slot, field in chosen {
    invariant slots.size == slot
      and sources.size == chosen[..slot].sum(done => done.context_count())
    invariant histograms.is_unmerged()
      and are_found(sources, histograms.members.size, chosen.size)
      and lie_within(slots, sources.size)
      and histograms.members.size <= sources.size

    prove sources.size + field.context_count() <= chosen.sum(each => each.context_count())
    first_context = u16(sources.size)
    for context, counts in survey.context_counts(slot, field) {
      invariant sources.size == first_context + context and histograms.members.size <= sources.size
      invariant histograms.is_unmerged()
        and are_found(sources, histograms.members.size, chosen.size)

      if counts == no_counts {
        sources.push(:whole_slot(slot))
      } else {
        sources.push(:histogram(histograms.members.size))
        histograms.push(Histogram.of(counts))
      }
    }

    slots.push(Slot { first_context, field })
  }

  // A model needs a table even if there were no samples.
  if histograms.members.size == 0 { histograms.push(Histogram.of(no_counts)) }
  Contexts { slots, sources, histograms }
}

spec fn lie_within(slots: [Slot], context_count: Int) -> Bool {
  every slot in slots { slot.first_context + slot.field.mask < context_count }
}

spec fn are_found(sources: [Source], histogram_count: Int, slot_count: Int) -> Bool {
  every source in sources {
    match source {
      :histogram(index) => index < histogram_count
      :whole_slot(slot) => slot < slot_count
    }
  }
}

const no_counts: [Size; 256] = [0; 256]

// The counts that decide a context's table. One that no sample reached goes by its whole slot.
type Source = histogram(Size) | whole_slot(Size)

fn table_for(counts: [Size; 256]) -> CodeTable {
  claim never panics except [add_count]
  claim terminates

  CodeTable.of(huffman.best_lengths(counts)) else never
}

// If nothing was counted, every byte is taken to be as likely as any other.
fn cheapest_table(tables: [CodeTable], counts: [Size; 256]) -> Size {
  require not tables.is_empty()
  claim result < tables.size

  weights: [Size; 256] = if counts == no_counts { [1; 256] } else { counts }
  tables.find_min_by(candidate => candidate.bits_for(weights)) else never
}
