// Training with a tag, and what models with different tags make of each other's packets.

import packetcode { InvalidTag, Model, Tag }
import random

import ../support/examples {
  a, b, c, is_status_model, status, trainer_of_orders, trainer_of_statuses,
}
import ../support/packets { trainer_of }
import ../support/sending { decoded, encoded, encoded_bundle }

// Earlier versions of the package only load files that start in those two ways.
fn reloaded(model: Model) -> Model {
  saved = model.to_bytes()
  expect not saved.starts_with("PKC\x01") and not saved.starts_with("PKC\x02")
  Model.from_bytes(saved)
}

test "a tagged model, trained or loaded, writes its tag first and takes it off again" {
  trained = trainer_of_statuses().train_tagged(5, 16_384)
  for model in [trained, reloaded(trained)] {
    expect model.tag == 5
    expect encoded(model, status) == [5, 202, 189, 128]
    expect decoded(model, [5, 202, 189, 128], 8) == status
    expect decoded(model, [5, 202, 189, 128], 7) fails :output_too_small
    expect decoded(model, [], 8) fails :malformed
  }
}

test "a retrained model refuses the packet that it would misread without tags" {
  trainer = trainer_of_statuses(health: 50)
  expect decoded(trainer.train(16_384), [202, 189, 128], 8) == [1, 42, 0, 0, 50, 0, 2, 0]

  room = each(0, 8)
  var output = List.filled(room, u8(0xee))
  expect trainer.train_tagged(6, 16_384).decode([5, 202, 189, 128], edit output) fails :other_model
  expect output == List.filled(room, u8(0xee))
}

test "a model with no tag is as it always was, and it and a tagged one refuse each other" {
  trainer = trainer_of_statuses()
  model = trainer.train(16_384)
  expect is_status_model(model)
  expect model.tag is none and Model.from_bytes(model.to_bytes()).tag is none
  expect encoded(model, status) == [202, 189, 128]
  expect decoded(model, [5, 202, 189, 128], 8) fails :malformed
  expect decoded(trainer.train_tagged(5, 16_384), [202, 189, 128], 8) fails :other_model
}

test "a tag has to be from 1 to 63, whatever the budget" {
  trainer = trainer_of_statuses()
  for tag in [0, 64, -1, 255, 256 + 5, Int.min_value(), Int.max_value()] {
    expect trainer.train_tagged(tag, 16_384) fails InvalidTag { tag }
    expect trainer.train_tagged(tag, 0) fails InvalidTag { tag }
  }

  expect encoded(trainer.train_tagged(1, 16_384), status) == [1, 202, 189, 128]
}

test "a bundle has the tag too, with its starts or without" {
  trained = trainer_of_orders().train_tagged(9, 32_768)
  for model in [trained, reloaded(trained)] {
    expect model.tag == 9
    (bundled, plain) = (encoded_bundle(model, a + b + c, [4, 12]), encoded(model, a + b + c))
    expect bundled == [9, 127, 191, 220]
    expect plain.size == 13 and plain.starts_with([9, 252, 4])
    expect plain == encoded_bundle(trained, a + b + c, [])
    for wire in [bundled, plain] { expect decoded(model, wire, 14) == a + b + c }
    expect decoded(model, [127, 191, 220], 14) fails :other_model
  }
}

test "a packet that doesn't compress has no tag, and every model decodes it" {
  trainer = trainer_of_orders()
  (sender, other, untagged) = (trainer.train_tagged(5), trainer.train_tagged(6), trainer.train())
  var rng = random.new(1)
  noise = rng.bytes(1200)
  stored = concat([[0], noise])
  expect encoded(sender, noise) == stored and encoded_bundle(sender, noise, [600]) == stored
  for receiver in [sender, other, untagged] { expect decoded(receiver, stored, 1200) == noise }
}

type Packet = List<u8> where it.size <= 40
type Packets = List<Packet> where it.size <= 8

test "a tag changes nothing else about a model's packets, and none grows by two bytes" (
  samples: Packets,
  unseen: Packet,
  tag: Tag,
  spare: u16,
) {
  trainer = trainer_of(samples + samples + samples)
  budget = 2186 + Int(spare)
  (untagged, tagged) = (trainer.train(budget), trainer.train_tagged(tag, budget))
  expect tagged.memory_size() == untagged.memory_size()
  for packet in samples + [unseen] {
    (plain, wire) = (encoded(untagged, packet), encoded(tagged, packet))
    expect wire == if plain.size > packet.size { plain } else { concat([[tag], plain]) }
    expect decoded(tagged, wire, packet.size) == packet
  }
}
