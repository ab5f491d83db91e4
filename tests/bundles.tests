// Training on bundles, and sending them with their starts.

import packetcode { InvalidStarts, Model, Trainer }
import random

import ../support/bundle { Bundle }
import ../support/examples { a, b, c, is_status_model, status, trainer_of_orders, twenty_rounds }
import ../support/packets { statuses }
import ../support/sending { bundle_round_trip, decoded, encoded, encoded_bundle }

test "a bundle far longer than any sample is coded by its messages' kinds" {
  (model, bundle) = (trainer_of_orders().train(32_768), twenty_rounds())
  expect bundle.packet.size == 280 and bundle.starts.size == 59
  expect bundle_round_trip(model, bundle) <= 60

  wire = encoded_bundle(model, bundle.packet, bundle.starts)
  expect decoded(model, wire, 279) fails :output_too_small
}

test "a bundle has its header once, and its starts come after the first kind" {
  header: List<u8> = [9, 9, 9, 9]
  (model, bundle) = (trainer_of_orders(header).train(32_768), twenty_rounds(header))
  expect bundle.packet.size == 284 and bundle_round_trip(model, bundle) <= 60
  expect encoded_bundle(model, bundle.packet, [4]) fails InvalidStarts { index: 0 }
  _ = bundle_round_trip(model, Bundle { ..bundle, starts: [5] })
}

test "starts in the middle of messages cost nothing" {
  model = trainer_of_orders().train(32_768)
  wrong: List<List<Int>> = [[5], [13], List.filled_by(13, at => at + 1)]
  for starts in wrong {
    expect bundle_round_trip(model, Bundle { packet: a + b + c, starts })
      <= encoded(model, a + b + c).size
  }
}

test "messages may be cut short, unknown, huge or random" {
  model = trainer_of_orders().train(32_768)
  odd = Bundle.of([a[..3], [99], b + List.filled(100_000, u8(0)), c])
  expect odd.starts == [3, 4, 100_012] and odd.packet.size == 100_014
  _ = bundle_round_trip(model, odd)

  var rng = random.new(1)
  expect bundle_round_trip(model, Bundle.of(List.filled_by(120, _ => rng.bytes(10)))) <= 1201
}

test "a model that makes use of starts has a new format, and loads again" {
  (model, bundle) = (trainer_of_orders().train(32_768), twenty_rounds())
  saved = model.to_bytes()
  expect saved.starts_with("PKC\x02")
  expect encoded_bundle(Model.from_bytes(saved), bundle.packet, bundle.starts)
    == encoded_bundle(model, bundle.packet, bundle.starts)
}

test "a kind that was only sampled alone does as well anywhere in a bundle" {
  var trainer = trainer_of_orders()
  alone: List<u8> = [4, 50, 60, 70, 80, 90, 100]
  for _ in 0..3000 { trainer.add(alone) }
  model = trainer.train(32_768)

  // Each of the 41 messages takes a bit for each byte and for its size, and 2 more for its kind.
  size = bundle_round_trip(model, Bundle.of([a] + List.filled(40, alone)))
  expect size <= (2 + 4 + 40 * 7 + 41 * 3).ceil_div(8)
  expect bundle_round_trip(model, Bundle.of(List.filled(40, alone) + [a])) == size
}

test "a kind's messages may differ in size" {
  var rng = random.new(1), trainer = Trainer.new()
  bundles = List.filled_by(600, _ => {
    Bundle.of(List.filled_by(4, _ => concat([[5], List.filled(rng.between(20, 27), u8(8))])))
  })

  for bundle in bundles[..500] { trainer.add_bundle(bundle.packet, bundle.starts) }
  model = trainer.train(16_384)
  for bundle in bundles[500..] {
    expect bundle_round_trip(model, bundle) <= (2 + bundle.packet.size + 4 * 4).ceil_div(8)
  }
}

test "starts that don't rise, or aren't between the kind and the end, are refused" {
  var trainer = each(Trainer.new(), trainer_of_orders())
  model = trainer.train()
  wrong: List<(List<Int>, Size)> = [
    ([0], 0),
    ([14], 0),
    ([4, 4], 1),
    ([12, 4], 1),
    ([Int.min_value()], 0),
    ([4, 12, Int.max_value()], 2),
  ]
  for (starts, index) in wrong {
    expect encoded_bundle(model, a + b + c, starts) fails InvalidStarts { index }
    expect trainer.add_bundle(a + b + c, starts) fails InvalidStarts { index }
  }

  expect encoded_bundle(model, [], [1]) fails InvalidStarts { index: 0 }
  expect trainer.add_bundle([], [1]) fails InvalidStarts { index: 0 }
  expect encoded_bundle(model, [], []) == [0]
  expect trainer.train().to_bytes() == model.to_bytes()
}

test "a model that was given no starts is as it always was, and ignores valid ones" {
  var trainer = Trainer.new()
  for packet in statuses(1000) { trainer.add_bundle(packet, []) }
  trained = trainer.train(16_384)
  expect is_status_model(trained)

  for model in [trained, Model.from_bytes(trained.to_bytes())] {
    expect encoded(model, status) == [202, 189, 128]
    expect encoded_bundle(model, status, []) == [202, 189, 128]
    expect encoded_bundle(model, status, [4]) == [202, 189, 128]
    expect encoded_bundle(model, status, [8]) fails InvalidStarts { index: 0 }
    expect decoded(model, [64, 0], 99) fails :malformed
  }
}
