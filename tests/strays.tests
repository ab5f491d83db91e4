// A few long samples mustn't spoil a model.

import ../demo/traffic
import ../support/packets { stray, trainer_of }
import ../support/sending { mean_round_trip_size, round_trip }

test "1,200 bytes of noise don't spoil a model of the demo's packets" {
  var trainer = trainer_of(traffic.capture(seed: 1, count: 20_000))
  unseen = traffic.capture(seed: 2, count: 2000)
  without = mean_round_trip_size(trainer.train(16 * 1024), unseen)

  trainer.add(stray(each(2, 200), 1200))
  expect mean_round_trip_size(trainer.train(16 * 1024), unseen) <= 1.005 * without
}

type StraySize = Int where 120 <= it <= 3000
type StrayShape = noise | zeros | counting
type StrayCopies = Int where 1 <= it <= 2

// This compares two models, so the warning at the top of copies.tests applies here too.
test "no one long sample, of any kind and wherever it comes, takes room from the rest" (
  kind: u8,
  size: StraySize,
  shape: StrayShape,
  times: StrayCopies,
  place: u16,
  spare: u16,
) {
  long = match shape {
    :noise => stray(kind, size, place)
    :zeros => concat([[kind], List.filled(size - 1, u8(0))])
    :counting => List.filled_by(size, at => u8.wrap(kind + at))
  }

  // These are of four kinds, so that the stray often has one of theirs.
  var samples = List.filled_by(5000, tick => copy [u8(tick % 4), u8(tick / 4 % 16), 0, 100][..])
  unseen = copy samples[..64]
  budget = 6 * 1024 + Int(spare)
  plain = trainer_of(samples).train(budget)

  for _ in 0..times { samples.insert(place % 5000, long) }
  model = trainer_of(samples).train(budget)
  expect model.context_count() <= plain.context_count() + 8
  expect mean_round_trip_size(model, unseen) <= 1.005 * mean_round_trip_size(plain, unseen)
  _ = round_trip(model, long)
}
