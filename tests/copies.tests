// A capture with broadcasts has to give about as good a model as one without them.
//
// The drawn tests that compare two models can miss their bounds on a rare draw, about 1 in 1,000,
// since so few samples give noisy models. `stet test --for` may well find one, and so may an edit
// that changes what's drawn. Don't widen a bound for that. Try the failing input with other seeds,
// since a fault in the trainer should fail on many of them.

import packetcode { Trainer }
import random { Rng }

import ../support/packets as captures {
  all_over_again, each_in_a_row, narrow_bytes, numbered, snapshots, ticks, trainer_of, update,
  with_number,
}
import ../support/sending { mean_round_trip_size }

// Training's time grows with the square of the contexts, which a test can count exactly.
test "snapshots that were each sent twice get no more contexts than they need" {
  twice = each_in_a_row(snapshots(seed: 1, count: 3000, floats: 3), 2)
  unseen = snapshots(seed: 2, count: 500, floats: 3)

  model = trainer_of(twice).train(32 * 1024)
  expect model.context_count() <= 100
  expect mean_round_trip_size(model, unseen) <= 10.8

  numbered_model = trainer_of(numbered(twice)).train(32 * 1024)
  expect numbered_model.context_count() <= 100
  expect mean_round_trip_size(numbered_model, numbered(unseen)) <= 12.3
}

type Clients = Int where 2 <= it <= 40
type Floats = Int where 3 <= it <= 5
type Order = in_a_row | client_by_client | shuffled | to_some_clients

fn broadcast(packets: [List<u8>], clients: Clients, order: Order, edit rng: Rng) -> List<List<u8>> {
  match order {
    :in_a_row => each_in_a_row(packets, clients)
    :client_by_client => all_over_again(packets, clients)
    :to_some_clients => packets.flat_map(packet => List.filled(1 + rng.below(clients), packet))
    :shuffled => {
      var all = each_in_a_row(packets, clients)
      rng.shuffle(edit all)
      all
    }
  }
}

test "however packets are broadcast, the model is about as small and as good as with one of each" (
  seed: u32,
  floats: Floats,
  clients: Clients,
  order: Order,
  has_numbers: Bool,
) {
  var rng = random.new(seed)
  var once = snapshots(seed, 300, floats), unseen = snapshots(Int(seed) + 1, 300, floats)
  var captured = broadcast(once, clients, order, edit rng)
  if has_numbers {
    captured = numbered(captured)
    for edit packet in once { packet = with_number(packet, rng.below(captured.size)) }
    for edit packet in unseen { packet = with_number(packet, rng.below(captured.size)) }
  }

  (plain, model) = (trainer_of(once).train(6 * 1024), trainer_of(captured).train(6 * 1024))
  expect model.context_count() <= plain.context_count() + 32
  expect mean_round_trip_size(model, unseen) <= mean_round_trip_size(plain, unseen) + 0.5
}

test "updates that go to 32 clients are coded as well as the inputs beside them" {
  model = trainer_of(ticks(seed: 1, count: 300, clients: 32, inputs: 32)).train(4 * 1024)
  expect mean_round_trip_size(model, ticks(seed: 2, count: 100, clients: 32, inputs: 32)) <= 8.70
}

type Audience = Int where 1 <= it <= 16
type BodySize = Int where 1 <= it <= 24
data Stream { audience: Audience, size: BodySize, has_own_kind: Bool }

// Each stream has bytes of its own. Its clients get the same packet, or each a different one.
fn mix_of(streams: [Stream], seed: Int, are_copies: Bool) -> List<List<u8>> {
  var rng = random.new(seed), packets = List<List<u8>>(), packet = List<u8>()
  for _ in 0..100 {
    for number, stream in streams {
      kind = if stream.has_own_kind { u8(1 + number) } else { 0 }
      for client in 0..stream.audience {
        if client == 0 or not are_copies {
          packet = concat([[kind], narrow_bytes(edit rng, stream.size, u8(8 + 4 * number))])
        }

        packets.push(packet)
      }
    }
  }

  packets
}

test "whichever packets are broadcast, scarce tables go where they would if none were copies" (
  seed: u32,
  streams: [Stream; 3],
) {
  plain = trainer_of(mix_of(streams, seed, are_copies: false)).train(4 * 1024)
  model = trainer_of(mix_of(streams, seed, are_copies: true)).train(4 * 1024)
  unseen = mix_of(streams, Int(seed) + 1, are_copies: true)

  // Tables that are as good in bits can round a stream's packets to different numbers of bytes.
  expect mean_round_trip_size(model, unseen) <= mean_round_trip_size(plain, unseen) + 0.7
}

test "a short kind that's broadcast like the rest gets no contexts for its noise" {
  var rng = random.new(1)
  once = List.filled_by(600, number => {
    if number % 2 == 0 { update(edit rng) } else { concat([[2], rng.bytes(3)]) }
  })

  expect trainer_of(each_in_a_row(once, 8)).train(16 * 1024).context_count() <= 100
}

type Contents = noise | narrow | flags | rising | noisy_ends | often_fixed
type HeaderSize = u8 where it <= 3

fn body_of(contents: Contents, size: BodySize, edit rng: Rng) -> List<u8> {
  if contents == :often_fixed and rng.chance(0.5) { return List.filled(size, 9) }
  var body = rng.bytes(size), previous = u8(0)
  for at, edit byte in body {
    byte = match contents {
      :noise | :often_fixed => byte
      :narrow => 100 + byte % 16
      :flags => byte % 2
      :rising => (previous + byte % 2) % 8
      :noisy_ends => if at < size / 4 or at >= size - size / 4 { byte } else { 0 }
    }

    previous = byte
  }

  body
}

// The kinds take turns with updates, whose copies can always be found. A header is noise.
fn game_of(kinds: [(Contents, BodySize)], header_size: HeaderSize, seed: Int) -> List<List<u8>> {
  var rng = random.new(seed), packets = List<List<u8>>()
  for _ in 0..150 {
    packets.push(rng.bytes(header_size) + update(edit rng))
    for number, (contents, size) in kinds {
      packets.push(concat([
        rng.bytes(header_size),
        [u8(2 + number)],
        body_of(contents, size, edit rng),
      ]))
    }
  }

  packets
}

test "if every packet goes to as many clients, any kinds are coded about as well as with one of each" (
  seed: u32,
  kinds: [(Contents, BodySize); 2],
  header_size: HeaderSize,
  clients: Audience,
  spare: u8,
) {
  (once, unseen) = (game_of(kinds, header_size, seed), game_of(kinds, header_size, Int(seed) + 1))
  budget = 4 * 1024 + 32 * Int(spare)
  plain = trainer_of(once, header_size).train(budget)
  model = trainer_of(each_in_a_row(once, clients), header_size).train(budget)
  expect model.context_count() <= plain.context_count() + 32
  expect mean_round_trip_size(model, unseen) <= 1.02 * mean_round_trip_size(plain, unseen)
}

test "a broadcast message is found in different bundles, after a header that's each client's own" {
  var rng = random.new(1), trainer = Trainer.new(kind_offset: 2)
  for message in each_in_a_row(snapshots(seed: 1, count: 600, floats: 3), 4) {
    own = concat([rng.bytes(2), [9], rng.bytes(rng.below(4))])
    trainer.add_bundle(own + message, [own.size])
  }

  expect trainer.train(16 * 1024).context_count() <= 100
}
