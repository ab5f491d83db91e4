import packetcode { InvalidStarts, Model, Trainer }

import ./helpers { decoded, encoded, encoded_bundle }

const a: List<u8> = [1, 10, 20, 30]
const b: List<u8> = [2, 200, 201, 202, 203, 204, 205, 206]
const c: List<u8> = [3, 7]

test "starts that don't rise, or aren't between the kind and the end, are refused" {
  var trainer = Trainer.new()
  trainer.add(a)
  model = trainer.train()
  wrong: List<(List<Int>, Size)> = [
    ([0], 0),
    ([14], 0),
    ([4, 4], 1),
    ([12, 4], 1),
    ([Int.min_value()], 0),
    ([4, 12, Int.max_value()], 2),
  ]
  for (starts, index) in wrong {
    expect encoded_bundle(model, a + b + c, starts) fails InvalidStarts { index }
    expect trainer.add_bundle(a + b + c, starts) fails InvalidStarts { index }
  }

  expect encoded_bundle(model, [], [1]) fails InvalidStarts { index: 0 }
  expect trainer.add_bundle([], [1]) fails InvalidStarts { index: 0 }
  expect encoded_bundle(model, [], []) == [0]
  expect trainer.train().to_bytes() == model.to_bytes()
}

test "a model that was given no starts is as it always was, and ignores valid ones" {
  var trainer = Trainer.new()
  for tick in 0..1000 {
    trainer.add_bundle([1, u8(tick % 256), 0, 0, 100, 0, u8(tick % 3), 0], [])
  }

  trained = trainer.train(16_384)
  saved = trained.to_bytes()
  expect saved.size == 3405 and saved.ends_with([77, 154, 12, 183])

  packet: List<u8> = [1, 42, 0, 0, 100, 0, 2, 0]
  for model in [trained, Model.from_bytes(saved)] {
    expect encoded(model, packet) == [202, 189, 128]
    expect encoded_bundle(model, packet, []) == [202, 189, 128]
    expect encoded_bundle(model, packet, [4]) == [202, 189, 128]
    expect encoded_bundle(model, packet, [8]) fails InvalidStarts { index: 0 }
    expect decoded(model, [64, 0], 99) fails :malformed
  }
}
