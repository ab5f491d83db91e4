// Trains on captures with copies and strays at their full sizes, which needs an optimized build.
// With the argument `timed`, each training also has to take 10 s at most. test/captures.sh leaves
// that out, since it shares the machine, and goes by the number of contexts that made training
// slow.

import packetcode { Model, Trainer }
import random

import ../bench/server_traffic { Server }
import ../demo/traffic
import ../support/bundle { Bundle }
import ../support/packets as captures {
  all_over_again, each_in_a_row, input, numbered, snapshots, statuses, stray, ticks, trainer_of,
  update, with_number,
}
import ../support/sending { bundle_round_trip, mean_round_trip_size, round_trip }

fn trained(trainer: Trainer, kibibytes: Size) -> Model {
  start = Clock.monotonic()
  model = trainer.train(kibibytes * 1024)
  took = Clock.monotonic() - start
  Console.print("  {kibibytes} KiB: {model.context_count()} contexts in {took.ms()} ms")
  if took > 10s and Env.args().any(arg => arg == "timed") { panic("training took too long") }
  if model.context_count() > 5000 { panic("a model has contexts that it can't need") }
  if model.memory_size() > kibibytes * 1024 { panic("a model is over its budget") }
  model
}

fn check_size(model: Model, packets: [List<u8>], limit: F64) {
  check_mean(mean_round_trip_size(model, packets), limit)
}

fn check_mean(size: F64, limit: F64) {
  Console.print("    {size.to_fixed(2)} bytes, of at most {limit.to_fixed(2)}")
  if size > limit { panic("packets are too large") }
}

fn broadcast_snapshots() {
  Console.print("100,000 snapshots, 32 times each")
  var trainer = Trainer.new()
  for packet in snapshots(seed: 1, count: 100_000) {
    for _ in 0..32 { trainer.add(packet) }
  }

  (once, unseen) = (snapshots(seed: 1, count: 3000), snapshots(seed: 2, count: 5000))
  check_size(trained(trainer, 48), unseen, 134.5)

  Console.print("3,000 snapshots twice: in a row, all over again, and numbered")
  for kibibytes in [32, 48] {
    check_size(trained(trainer_of(each_in_a_row(once, 2)), kibibytes), unseen, 135.5)
    check_size(trained(trainer_of(all_over_again(once, 2)), kibibytes), unseen, 135.5)
    model = trained(trainer_of(numbered(each_in_a_row(once, 2))), kibibytes)
    check_size(model, numbered(unseen), 137.0)
  }
}

fn broadcast_server() {
  Console.print("20,000 of the server's packets, once, twice and 32 times each")
  once = server_traffic.capture(seed: 1, count: 20_000)
  unseen = server_traffic.capture(seed: 2, count: 5000)
  for kibibytes in [16, 32, 48] {
    plain = mean_round_trip_size(trained(trainer_of(once), kibibytes), unseen)
    for times in [2, 32] {
      check_size(trained(trainer_of(each_in_a_row(once, times)), kibibytes), unseen, 1.01 * plain)
    }
  }
}

// Each limit is a budget in KiB and a mean size.
fn updates_and_inputs(clients: Size, inputs: Size, limits: [(Size, F64)]) {
  Console.print(
    "3,000 ticks, with {clients} copies of an update to {inputs.with_noun("input", "inputs")}"
  )
  trainer = trainer_of(ticks(seed: 1, count: 3000, clients, inputs))
  unseen = ticks(seed: 2, count: 1000, clients, inputs)
  for (kibibytes, limit) in limits { check_size(trained(trainer, kibibytes), unseen, limit) }
}

fn shuffled_ticks(seed: Int, count: Size) -> List<List<u8>> {
  var rng = random.new(seed), packets = ticks(seed, count, clients: 32, inputs: 32)
  rng.shuffle(edit packets)
  for place, edit packet in packets {
    if packet[0] == 1 { packet = with_number(packet, place) }
  }

  packets
}

fn numbered_updates() {
  Console.print("3,000 ticks, shuffled, with each copy of an update numbered")
  model = trained(trainer_of(shuffled_ticks(seed: 1, count: 3000)), 4)
  check_size(model, shuffled_ticks(seed: 2, count: 1000), 9.90)
}

fn bundled_ticks(seed: Int, count: Size) -> List<Bundle> {
  var rng = random.new(seed)
  updates = List.filled_by(count, _ => update(edit rng))
  each_in_a_row(updates, 32).map(message => Bundle.of([input(edit rng), message]))
}

fn bundled_updates() {
  Console.print("3,000 ticks, with each copy of an update bundled after an input")
  var trainer = Trainer.new()
  for sent in bundled_ticks(seed: 1, count: 3000) { trainer.add_bundle(sent.packet, sent.starts) }
  unseen = bundled_ticks(seed: 2, count: 1000)
  for (kibibytes, limit) in [(4, 17.60), (5, 16.20)] {
    model = trained(trainer, kibibytes)
    check_mean(F64(unseen.sum(sent => bundle_round_trip(model, sent))) / F64(unseen.size), limit)
  }
}

fn all_broadcast(title: Str, once: [List<u8>], unseen: [List<u8>], budgets: [Size]) {
  Console.print("{title}, once and 32 times each")
  (alone, copied) = (trainer_of(once), trainer_of(each_in_a_row(once, 32)))
  for kibibytes in budgets {
    plain = mean_round_trip_size(trained(alone, kibibytes), unseen)
    check_size(trained(copied, kibibytes), unseen, 1.01 * plain)
  }
}

fn broadcast_demo() {
  (once, unseen) = (traffic.capture(seed: 1, count: 20_000), traffic.capture(seed: 2, count: 5000))
  all_broadcast("20,000 of the demo's packets", once, unseen, [8, 16, 32])
}

fn server_messages(seed: Int, count: Size) -> List<List<u8>> {
  var server = Server.new(seed), messages = List<List<u8>>()
  while messages.size < count {
    for message in server.next().messages() { messages.push(message) }
  }

  messages.truncate(count)
  messages
}

fn with_five_kinds_broadcast(messages: [List<u8>]) -> List<List<u8>> {
  messages.flat_map(message => List.filled(if 6 <= message[0] <= 10 { 32 } else { 1 }, message))
}

fn broadcast_messages() {
  (once, unseen) = (server_messages(seed: 1, count: 20_000), server_messages(seed: 2, count: 5000))
  all_broadcast("20,000 of the server's messages", once, unseen, [8, 16, 32, 48])

  Console.print("those messages, with just kinds 6 to 10 sent 32 times each")
  (trainer, sent) = (trainer_of(with_five_kinds_broadcast(once)), with_five_kinds_broadcast(unseen))
  check_size(trained(trainer, 8), sent, 21.80)
  check_size(trained(trainer, 16), sent, 20.15)
  check_size(trained(trainer, 48), sent, 19.40)
}

fn stray_in_demo() {
  Console.print("100,000 of the demo's packets, alone and with a stray of two kinds")
  usual = trainer_of(traffic.capture(seed: 1, count: 100_000))
  unseen = traffic.capture(seed: 2, count: 5000)
  for kibibytes in [16, 32] {
    plain = mean_round_trip_size(trained(usual, kibibytes), unseen)
    for kind in [u8(2), 200] {
      var trainer = copy usual
      trainer.add(stray(kind, 1200))
      check_size(trained(trainer, kibibytes), unseen, 1.005 * plain)
    }
  }
}

fn huge_stray() {
  Console.print("a million short packets, and one of 65,507 bytes")
  long: List<List<u8>> = [stray(1, 65_507)]
  trainer = trainer_of(statuses(1_000_000) + long)
  for kibibytes in [32, 1024] {
    model = trained(trainer, kibibytes)
    check_size(model, statuses(5000), 2.70)
    check_size(model, long, 65_508.0)
  }
}

fn fixed_commands() {
  Console.print("16 commands, alone and among broadcasts of their kind")
  commands = List.filled_by(16, number => {
    concat([[1], List.filled_by(8, at => u8((2 * at + 1) * (number + 1)))])
  })

  sent = all_over_again(commands, 1000)
  model = trained(trainer_of(sent), 32)
  if commands.any(command => round_trip(model, command) > 3) { panic("a command is too large") }

  broadcasts = each_in_a_row(snapshots(seed: 1, count: 3000), 32)
  shared = trained(trainer_of(sent + broadcasts), 32)
  check_size(shared, sent + snapshots(seed: 2, count: broadcasts.size), 115.5)

  // The commands' contexts have snapshots too, and on this mix it pays to leave those some room.
  check_size(shared, commands, 4.25)
}

fn regularly_long() {
  Console.print("100,000 short packets, and 1,000 long ones")
  var rng = random.new(1)
  long = List.filled_by(1100, _ => {
    concat([[2], List.filled_by(1199, at => u8.wrap(7 * at + rng.below(2)))])
  })

  trainer = trainer_of(all_over_again(statuses(1000), 100) + long[..1000])
  check_size(trained(trainer, 128), long[1000..], 300.0)
}

fn main() {
  broadcast_snapshots()
  broadcast_server()
  updates_and_inputs(clients: 32, inputs: 32, limits: [(4, 8.70), (5, 7.95), (16, 7.95)])
  updates_and_inputs(clients: 32, inputs: 1, limits: [(4, 13.15), (16, 12.90)])
  updates_and_inputs(clients: 2, inputs: 200, limits: [(4, 2.34), (16, 2.31)])
  numbered_updates()
  bundled_updates()
  broadcast_demo()
  broadcast_messages()
  stray_in_demo()
  huge_stray()
  fixed_commands()
  regularly_long()
}
