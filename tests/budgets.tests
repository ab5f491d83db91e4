// Which budgets are refused, and what the others give.

import packetcode { BudgetTooSmall, InvalidTag, Model, Tag, Trainer }
import random

import ../support/bundle { Bundle }
import ../support/examples {
  is_status_model, status, trainer_of_orders, trainer_of_statuses, twenty_rounds,
}
import ../support/packets { trainer_of }
import ../support/sending { bundle_round_trip, encoded, round_trip }

const smallest_budget = 2186

test "a budget that can't hold one table is refused" {
  expect trainer_of([[1, 2]]).train(each(0, 2185)) fails BudgetTooSmall { minimum: 2186 }
  expect trainer_of([[1, 2]]).train(2186).memory_size() == 2186
  expect trainer_of([[1, 2]], kind_offset: 255).train(2186) fails BudgetTooSmall { minimum: 3461 }
}

test "the smallest budget is the same with starts, which are used once there's room" {
  trainer = trainer_of_orders()
  expect trainer.train(2185) fails BudgetTooSmall { minimum: 2186 }
  for (budget, version) in [(2186, 1), (2446, 1), (2447, 2), (4096, 2)] {
    model = trainer.train(budget)
    expect model.memory_size() <= budget and model.to_bytes()[3] == version
    _ = bundle_round_trip(model, twenty_rounds())
  }
}

test "the smallest budget is the same with a tag" {
  trainer = trainer_of_statuses()
  expect trainer.train_tagged(63, 2185) fails BudgetTooSmall { minimum: 2186 }
  model = trainer.train_tagged(63, 2186)
  expect model.memory_size() <= 2186
  expect encoded(model, status) == [63, 160, 85, 152, 192]
}

test "a budget may be any integer, with a tag or without" {
  trainer = trainer_of_statuses()
  for budget in [-1, Int.min_value()] {
    expect trainer.train(budget) fails BudgetTooSmall { minimum: 2186 }
    expect trainer.train_tagged(5, budget) fails BudgetTooSmall { minimum: 2186 }
    expect trainer.train_tagged(64, budget) fails InvalidTag { tag: 64 }
  }

  for budget in [Size.largest() + 1, Int.max_value()] {
    expect is_status_model(trainer.train(budget))
    expect trainer.train(budget) == trainer.train(16_384)
    expect trainer.train_tagged(5, budget) == trainer.train_tagged(5, 16_384)
  }
}

test "a huge budget gives no more tables than a byte can number" {
  samples = List.filled_by(150, kind => concat([[u8(kind), u8(kind), u8(255 - kind)]]))
  model = trainer_of(samples).train(Size.largest())
  expect model.table_count() == 256
  for packet in samples { _ = round_trip(model, packet) }
}

test "contexts give way to a table that saves more" {
  // Kind 1 could use hundreds of contexts. The busier kind 2 needs a table for each of its bytes.
  var rng = random.new(1)
  steady = List.filled_by(23, at => u8(2 + at % 3))
  var samples = List.filled(3000, steady)
  for byte in rng.bytes(3000) { samples.push([1, byte, byte, byte, byte, byte]) }

  model = trainer_of(samples).train(5800)
  expect model.table_count() == 4
  expect encoded(model, steady[..22]).size == 3
}

type Offset = u8 where it <= 4
type Packet = List<u8> where it.size <= 40
type Packets = List<Packet> where it.size <= 12

test "any samples give a model within the budget, which codes any packet" (
  samples: Packets,
  unseen: List<u8>,
  spare: u16,
  kind_offset: Offset,
) {
  budget = smallest_budget + 5 * Int(kind_offset) + spare
  model = trainer_of(samples + samples + samples, kind_offset).train(budget)
  expect model.memory_size() <= budget
  for packet in samples { _ = round_trip(model, packet) }
  _ = round_trip(model, unseen)
}

test "any integer is either refused as too small or gives a model within it" (
  samples: Packets,
  budget: Int,
  kind_offset: Offset,
  tag: Tag,
) {
  trainer = trainer_of(samples, kind_offset)
  minimum = smallest_budget + 5 * Int(kind_offset)
  if budget < minimum {
    expect trainer.train(budget) fails BudgetTooSmall { minimum }
    expect trainer.train_tagged(tag, budget) fails BudgetTooSmall { minimum }
  } else {
    expect trainer.train(budget).memory_size() <= budget
    expect trainer.train_tagged(tag, budget).memory_size() <= budget
  }
}

// Each byte of a packet, and whether a message starts there if one may.
type Marked = List<(u8, Bool)> where it.size <= 40
type Traffic = List<Marked> where it.size <= 12

fn marked_bundle(marked: Marked, kind_offset: u8) -> Bundle {
  var starts = List<Int>()
  for at, (_, is_start) in marked {
    if is_start and at > kind_offset { starts.push(at) }
  }

  Bundle { packet: marked.map(((byte, _)) => byte), starts }
}

test "any bundles give a model within the budget, which codes any bundle" (
  samples: Traffic,
  unseen: Marked,
  spare: u16,
  kind_offset: Offset,
) {
  var trainer = Trainer.new(kind_offset)
  bundles = samples.map(marked => marked_bundle(marked, kind_offset))
  for bundle in bundles + bundles + bundles { trainer.add_bundle(bundle.packet, bundle.starts) }

  budget = smallest_budget + 5 * Int(kind_offset) + spare
  model = trainer.train(budget)
  expect model.memory_size() <= budget and Model.from_bytes(model.to_bytes()) == model
  for bundle in bundles { _ = bundle_round_trip(model, bundle) }
  _ = bundle_round_trip(model, marked_bundle(unseen, kind_offset))
}
