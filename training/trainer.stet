// The public calls that collect sample packets and turn them into a model. `train` lists the
// stages.
//
// The prover can't allow for an overflow across a parallel loop. So the claims that training ends
// and doesn't panic are on its stages. A function that has such a loop, or leads to one, should do
// no more than call those.

import ../coding/model { Model, Tag, with_tag }
import ../coding/starts { InvalidStarts, are_valid, check_starts }
import ./budgeting { Shares }
import ./fields { Survey }
import ./fitting
import ./layout { Layout }
import ./samples { Samples }
import ./sifting { Sifted }

// Half of a typical L1 data cache, which leaves room for the packets and the caller's own data.
pub const default_budget = 16 * 1024

pub data BudgetTooSmall { minimum: Int }

BudgetTooSmall is Shown {
  fn text(self) -> Text { "a model needs a budget of at least {@minimum} bytes" }
}

pub data InvalidTag { tag: Int }

InvalidTag is Shown {
  fn text(self) -> Text { "a model's tag has to be from 1 to 63, and can't be {@tag}" }
}

// Collects sample packets. It keeps a copy of each, with a few bytes more.
pub type Trainer { samples: Samples }

// A packet's kind is its byte at kind_offset.
pub fn Trainer.new(kind_offset: u8 = 0) -> Trainer { Trainer { samples: Samples.new(kind_offset) } }

pub fn Trainer.add(edit self, packet: [u8]) {
  claim never panics
  claim terminates

  @samples.add(packet)
}

// Like `add`, for a packet whose second and later messages begin at `starts`. Those have to rise
// strictly, and lie after the kind and inside the packet.
pub fn Trainer.add_bundle(edit self, packet: [u8], starts: [Int]) fails InvalidStarts {
  claim succeeds == are_valid(starts, old @samples.kind_offset, packet.size)
  claim if fails { identical(self, old self) }
  claim never panics
  claim terminates

  check_starts(starts, @samples.kind_offset, packet.size)
  @samples.add_bundle(packet, starts)
}

// Returns a model of the samples so far, which takes at most `budget` bytes of memory.
pub fn Trainer.train(self, budget: Int = default_budget) -> Model fails BudgetTooSmall {
  claim fails == (budget < 2186 + 5 * @samples.kind_offset)
  claim if succeeds { result.memory_size() <= budget }

  minimum = budgeting.minimum(@samples.kind_offset)
  if budget < minimum { fail BudgetTooSmall { minimum } }

  shares = Shares.of(budget, @samples)
  sifted = Sifted.of(@samples)
  layout = Layout.of(sifted, shares.slot_limit, shares.uses_starts)
  survey = Survey.of(sifted, layout)
  choices = shares.choices(survey, layout.slots.size)
  attempts = fitting.fit_each(layout, survey, choices, shares)
  fitting.best_of(attempts)
}

// Returns the model that `train` does, with a tag from 1 to 63. Its coded packets start with the
// tag, and it refuses those of a model that has another tag or none.
pub fn Trainer.train_tagged(self, tag: Int, budget: Int = default_budget) -> Model
    fails InvalidTag | BudgetTooSmall {
  claim (fails InvalidTag) == not (1 <= tag <= 63)
  claim succeeds == (1 <= tag <= 63 and budget >= 2186 + 5 * @samples.kind_offset)
  claim if succeeds { result.tag is some(own) and own == tag }
  claim if succeeds { result.memory_size() <= budget }

  valid = Tag.of(tag) else fail InvalidTag { tag }
  with_tag(@train(budget), valid)
}
