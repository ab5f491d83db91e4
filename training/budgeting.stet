// Shares out a budget among a model's slots, contexts and tables.
//
// The smallest model has the fewest slots, a context for each and one table. Of what the budget has
// beyond that, more slots may take a quarter and more contexts a half. The tables get what's left.

import ../coding/code_table { table_size }
import ../coding/context_map {
  Field, max_contexts, max_slots, max_tables, slot_size, usual_sizes_size,
}
import ../coding/model { memory_for }
import ./fields { Survey }
import ./layout { fewest_slots }
import ./samples { Samples }

// The smallest budget that gives a model.
pub fn minimum(kind_offset: u8, uses_starts: Bool = false) -> Int {
  claim never panics
  claim terminates

  slots = fewest_slots(kind_offset, uses_starts)
  memory_for(slots, slots, 1) + if uses_starts { usual_sizes_size } else { 0 }
}

// `room` is the bytes for all of a model but its usual sizes. `extra_contexts` is how many contexts
// there may be besides one for each slot.
pub type Shares {
  pub readonly uses_starts: Bool,
  pub readonly slot_limit: Size,
  extra_contexts: Size,
  pub readonly room: Size,
}
  claim @slot_limit <= max_slots
  claim memory_for(@slot_limit, @slot_limit, 1) + @extra_contexts <= @room

pub fn Shares.of(budget: Int, samples: Samples) -> Shares {
  proved require budget >= minimum(samples.kind_offset)
  claim result.slot_limit >= fewest_slots(samples.kind_offset, result.uses_starts)
  claim result.room + (if result.uses_starts { usual_sizes_size } else { 0 }) <= budget
  claim never panics
  claim terminates

  // A budget that's too small for the sizes has only one table, so starts couldn't help.
  uses_starts = samples.has_starts() and budget >= minimum(samples.kind_offset, uses_starts: true)

  // No model comes near the largest Size, so a budget beyond that gives the same one.
  room: Size = min(budget, Size.largest()) - if uses_starts { usual_sizes_size } else { 0 }
  fewest = fewest_slots(samples.kind_offset, uses_starts)
  extra = room - memory_for(fewest, fewest, 1)

  // Each slot comes with a context.
  slot_limit = min(fewest + extra / 4 / (slot_size + 1), max_slots)
  Shares { uses_starts, slot_limit, extra_contexts: extra / 2, room }
}

// The fields that are worth trying, from the most contexts to the fewest. Whether contexts or
// tables are the better use of room depends on the traffic, so this keeps halving the contexts
// while that could free a table.
pub fn Shares.choices(self, survey: Survey, slot_count: Size) -> List<List<Field>> {
  proved require slot_count == survey.slot_count(), slot_count <= @slot_limit
  claim not result.is_empty() and every chosen in result { @affords(chosen, slot_count) }
  claim never panics
  claim terminates

  var all = List<List<Field>>(), context_limit = min(slot_count + @extra_contexts, max_contexts)
  most_tables = @table_limit(slot_count, slot_count)
  loop {
    invariant slot_count <= context_limit <= min(slot_count + @extra_contexts, max_contexts)
    decreases context_limit

    chosen = survey.choose(context_limit)
    context_count = chosen.sum(field => field.context_count())
    all.push(chosen)
    if @table_limit(slot_count, context_count) == most_tables { return all }
    context_limit = (slot_count + context_count) / 2
  }
}

// Whether each slot has a field, and their contexts can be numbered and leave room for a table.
pub spec fn Shares.affords(self, chosen: [Field], slot_count: Size) -> Bool {
  context_count = chosen.sum(field => field.context_count())
  (chosen.size == slot_count and 0 <= context_count <= max_contexts)
    and memory_for(slot_count, context_count, 1) <= @room
}

// How many tables fit beside so many slots and contexts.
pub fn Shares.table_limit(self, slots: Size, contexts: Size) -> Int {
  min((@room - memory_for(slots, contexts, 0)) / table_size, max_tables)
}
