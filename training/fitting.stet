// Builds a model for each choice of fields, by clustering its contexts and giving each cluster a
// table, and then picks the best one.

import parallel

import ../coding/code_table { CodeTable }
import ../coding/context_map { ContextMap, Field, Slot, max_contexts, max_slots, max_tables }
import ../coding/model { Model, memory_for }
import ./budgeting { Shares }
import ./clustering { Clusters }
import ./counting { add_count }
import ./fields { Survey }
import ./histogram { Histogram, Summary }
import ./huffman
import ./layout { Layout }
import ./pool { Pool }

// A model, and the bits that its codes spend on the samples.
pub data Attempt { model: Model, sample_bits: i128 }

// Fits a model for each of the choices, which go from the most contexts to the fewest. The attempts
// come in the opposite order.
pub fn fit_each(
  layout: Layout,
  survey: Survey,
  choices: [List<Field>],
  shares: Shares,
) -> List<Attempt> {
  proved require survey.slot_count() == layout.slots.size, layout.slots.size <= max_slots
  proved require not choices.is_empty(),
    every chosen in choices { shares.affords(chosen, layout.slots.size) }
  claim not result.is_empty()
  claim every attempt in result {
    attempt.model.memory_size() <= shares.room + layout.usual_sizes.size
  }

  // The choice with the most contexts takes longer than all the rest. They run beside it, from the
  // smallest, so that the two largest don't need all their memory at once.
  (largest, smaller) = parallel.both_complete(
    () => fit(layout, survey, choices[0], shares),
    () => choices[1..].reversed().map(chosen => fit(layout, survey, chosen, shares)),
  )

  smaller + [largest]
}

// The model that codes the samples best. Of two that are as good, it's the earlier one, which has
// fewer contexts.
pub fn best_of(attempts: [Attempt]) -> Model {
  proved require not attempts.is_empty()
  claim any attempt in attempts { result.memory_size() == attempt.model.memory_size() }
  claim never panics
  claim terminates

  best = attempts.min_by(attempt => attempt.sample_bits) else never
  best.model
}

// Clusters the contexts that the chosen fields give, until their tables fit.
fn fit(layout: Layout, survey: Survey, chosen: [Field], shares: Shares) -> Attempt {
  proved require survey.slot_count() == layout.slots.size, layout.slots.size <= max_slots
  proved require shares.affords(chosen, layout.slots.size)
  claim result.model.memory_size() <= shares.room + layout.usual_sizes.size

  Contexts { slots, sources, histograms } = gather(survey, chosen)
  clusters = clustering.cluster(histograms, shares.table_limit(slots.size, sources.size))
  tables = parallel.map(clusters.histograms, merged => table_for(merged.counts))
  finish(layout, survey, slots, sources, clusters, tables)
}

// Gives each context its table.
fn finish(
  layout: Layout,
  survey: Survey,
  take slots: List<Slot>,
  sources: [Source],
  clusters: Clusters,
  take tables: List<CodeTable>,
) -> Attempt {
  proved require slots.size == layout.slots.size,
    slots.size <= max_slots,
    sources.size <= max_contexts
  proved require lie_within(slots, sources.size),
    are_found(sources, clusters.cluster_of.size, survey.slot_count())
  proved require clusters.cover(clusters.cluster_of.size),
    tables.size == clusters.histograms.size,
    1 <= tables.size <= max_tables
  claim result.model.memory_size()
    == memory_for(slots.size, sources.size, tables.size) + layout.usual_sizes.size
  claim never panics except [add_count]
  claim terminates

  var contexts = List<u8>(), fallbacks = Map<Size, Size>()
  for source in sources {
    invariant every number in contexts { number < tables.size }
    invariant every _, number in fallbacks { number < tables.size }

    contexts.push(u8(match source {
      :histogram(index) => clusters.cluster_of[index]
      :whole_slot(slot) =>
        fallbacks.get_or_insert_by(slot, () => cheapest_table(tables, survey.slot_counts(slot)))
    }))
  }

  var sample_bits = i128(0)
  for number, merged in clusters.histograms {
    invariant 0 <= sample_bits <= number << 68

    sample_bits += tables[number].bits_for(merged.counts)
  }

  map = ContextMap {
    kind_offset: layout.kind_offset,
    rows: layout.rows,
    slots,
    contexts,
    usual_sizes: layout.usual_sizes,
  }

  fitted = model.assemble(map, tables) else never
  Attempt { model: fitted, sample_bits }
}

// Each context has a source, which may be one of the histograms.
data Contexts { slots: List<Slot>, sources: List<Source>, histograms: Pool }

fn gather(survey: Survey, chosen: [Field]) -> Contexts {
  spec context_count = chosen.sum(field => field.context_count())
  proved require chosen.size == survey.slot_count(), context_count <= max_contexts
  claim result.slots.size == chosen.size and lie_within(result.slots, context_count)
  claim result.sources.size == context_count
    and are_found(result.sources, result.histograms.members.size, chosen.size)
  claim not result.histograms.members.is_empty() and result.histograms.is_unmerged()
  claim never panics except [
    add_count,
    Histogram.of,
    Summary.floor,
    Summary.estimate,
    histogram.compute_weighted_log,
  ]
  claim terminates

  var slots = List<Slot>(), histograms = Pool.new(), sources = List<Source>()
  for slot, field in chosen {
    invariant slots.size == slot
      and sources.size == chosen[..slot].sum(done => done.context_count())
    invariant histograms.is_unmerged()
      and are_found(sources, histograms.members.size, chosen.size)
      and lie_within(slots, sources.size)
      and histograms.members.size <= sources.size

    prove sources.size + field.context_count() <= chosen.sum(each => each.context_count())
    first_context = u16(sources.size)
    for context, counts in survey.context_counts(slot, field) {
      invariant sources.size == first_context + context and histograms.members.size <= sources.size
      invariant histograms.is_unmerged()
        and are_found(sources, histograms.members.size, chosen.size)

      if counts == no_counts {
        sources.push(:whole_slot(slot))
      } else {
        sources.push(:histogram(histograms.members.size))
        histograms.push(Histogram.of(counts))
      }
    }

    slots.push(Slot { first_context, field })
  }

  // A model needs a table even if there were no samples.
  if histograms.members.size == 0 { histograms.push(Histogram.of(no_counts)) }
  Contexts { slots, sources, histograms }
}

spec fn lie_within(slots: [Slot], context_count: Int) -> Bool {
  every slot in slots { slot.first_context + slot.field.mask < context_count }
}

spec fn are_found(sources: [Source], histogram_count: Int, slot_count: Int) -> Bool {
  every source in sources {
    match source {
      :histogram(index) => index < histogram_count
      :whole_slot(slot) => slot < slot_count
    }
  }
}

const no_counts: [Size; 256] = [0; 256]

// The counts that decide a context's table. One that no sample reached goes by its whole slot.
type Source = histogram(Size) | whole_slot(Size)

fn table_for(counts: [Size; 256]) -> CodeTable {
  claim never panics except [add_count]
  claim terminates

  CodeTable.of(huffman.best_lengths(counts)) else never
}

// If nothing was counted, every byte is taken to be as likely as any other.
fn cheapest_table(tables: [CodeTable], counts: [Size; 256]) -> Size {
  require not tables.is_empty()
  claim result < tables.size

  weights: [Size; 256] = if counts == no_counts { [1; 256] } else { counts }
  tables.find_min_by(candidate => candidate.bits_for(weights)) else never
}
