// Pins the exact models that some awkward captures give, so that a change to the trainer that isn't
// meant to change any answer can be seen not to.

import packetcode { Model, Trainer }

import ../support/packets { each_in_a_row, trainer_of }
import ../support/sending { decoded, encoded, encoded_bundle }

fn state(n: Int) -> List<u8> {
  noise = u64((n + 1).pow(3)) *% 0x9E37_79B9_7F4A_7C15
  concat([[1], noise.le_bytes(), [u8(n % 4), u8(n % 4), 0, 100]])
}

fn states(count: Size) -> List<List<u8>> { List.filled_by(count, n => state(n)) }

fn ping(n: Int) -> List<u8> { [2, u8(n % 251), u8(n % 7)] }

fn command(c: Int) -> List<u8> { concat([[1], List.filled(12, u8(10 + c))]) }

// An export ends in a checksum of the rest.
fn expect_model(model: Model, contexts: Size, tables: Size, export_size: Size, ending: [u8]) {
  expect model.context_count() == contexts and model.table_count() == tables
  saved = model.to_bytes()
  expect saved.size == export_size and saved.ends_with(ending)
}

fn expect_sent_as(model: Model, packet: [u8], wire: [u8]) {
  expect encoded(model, packet) == wire
  expect decoded(model, wire, packet.size) == packet
}

expect state(5000) == [1, 77, 204, 103, 44, 252, 218, 93, 5, 0, 0, 0, 100]

test "uneven numbers of clients" {
  samples = List.filled_by(1000, n => List.filled(1 + n % 9, state(n))).join([])
  model = trainer_of(samples).train(8192)
  expect_model(model, contexts: 19, tables: 6, export_size: 2662, ending: [105, 65, 57, 3])
  expect_sent_as(model, state(5000), [214, 115, 25, 203, 63, 54, 151, 65, 126])
}

test "commands among broadcasts, with only one count a multiple of the clients" {
  var samples = each_in_a_row(states(1000), 10)
  for c in 0..4 { samples.grow_by(300 + c, command(c)) }

  model = trainer_of(samples).train(16_384)
  expect_model(model, contexts: 467, tables: 14, export_size: 5166, ending: [6, 190, 164, 38])
  expect_sent_as(model, command(0), [237, 254, 240])
}

test "a header and a short kind, both broadcast" {
  var samples = List<List<u8>>()
  for n in 0..1000 {
    for message in [state(n), ping(n)] { samples.grow_by(6, concat([[u8(n % 256)], message])) }
  }

  model = trainer_of(samples, kind_offset: 1).train(8192)
  expect_model(model, contexts: 24, tables: 6, export_size: 2679, ending: [162, 150, 94, 244])
  expect_sent_as(model, [9, 2, 231, 2], [132, 188, 228])
}

fn ping_and_state(n: Int, client: Int) -> List<u8> {
  concat([[u8(client)], ping(n + client), state(n)])
}

test "copies, a header, starts and a tag together" {
  var trainer = Trainer.new(kind_offset: 1)
  for n in 0..1000 {
    for client in 0..8 { trainer.add_bundle(ping_and_state(n, client), [4]) }
  }

  model = trainer.train_tagged(7, 16_384)
  expect_model(model, contexts: 26, tables: 14, export_size: 4998, ending: [46, 84, 178, 3])
  expect model.to_bytes().starts_with("PKC\x04")

  packet = ping_and_state(5000, client: 3)
  wire = encoded_bundle(model, packet, [4])
  expect wire == [7, 103, 212, 154, 201, 132, 61, 128, 54, 212, 102, 96, 240]
  expect decoded(model, wire, packet.size) == packet
}

fn model_with_long_packet(times: Size) -> Model {
  long = concat([[1], List.filled_by(500, at => u8(at % 256))])
  trainer_of(each_in_a_row(states(2000), 5) + List.filled(times, long)).train(16_384)
}

test "a stray in a kind that has copies" {
  model = model_with_long_packet(times: 4)
  expect_model(model, contexts: 20, tables: 14, export_size: 4719, ending: [171, 199, 240, 71])
  expect_sent_as(model, state(5000), [214, 76, 217, 243, 63, 54, 151, 125, 143])
}

test "one copy too many to be a stray" {
  model = model_with_long_packet(times: 5)
  expect_model(model, contexts: 508, tables: 12, export_size: 6645, ending: [71, 96, 221, 78])
  expect_sent_as(model, state(5000), [214, 76, 217, 243, 63, 54, 151, 125, 143])
}

test "empty bodies in a kind that has copies" {
  var samples = each_in_a_row(states(1000), 4)
  samples.grow_by(500, [1])
  samples.grow_by(500, [])

  model = trainer_of(samples).train(8192)
  expect_model(model, contexts: 19, tables: 6, export_size: 2662, ending: [75, 241, 15, 252])
  expect_sent_as(model, [1], [192])
}
