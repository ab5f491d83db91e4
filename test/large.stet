// Runs sizes that are too slow for an ordinary test: thousands of contexts, and a huge packet.

import packetcode { Model, Trainer }
import random { Rng }

import ../support/sending { round_trip_between }

// Every byte depends on the kind, the position and the whole preceding byte, so the trainer wants
// more contexts than any budget here has room for.
fn chained_packet(edit rng: Rng, kinds: Size, size: Size) -> List<u8> {
  var packet: List<u8> = [u8(rng.below(kinds))]
  for position in 1..size {
    step = Int(packet[0]) + position + rng.below(3)
    packet.push(u8((5 * Int(packet[position - 1]) + step) % 32))
  }

  packet
}

// Returns the model's count of contexts, and the percentage of their size that new packets take.
fn run(kinds: Size, size: Size, budget: Size) -> (Size, Int) {
  var rng = random.new(kinds), trainer = Trainer.new()
  for _ in 0..100_000 { trainer.add(chained_packet(edit rng, kinds, size)) }
  sender = trainer.train(budget)
  receiver = Model.from_bytes(sender.to_bytes())
  if sender.memory_size() > budget { panic("a model is over its budget") }

  _ = round_trip_between(sender, receiver, chained_packet(edit rng, kinds, 1 << 20))
  _ = round_trip_between(sender, receiver, rng.bytes(1 << 20))

  var sent = 0
  for _ in 0..10_000 {
    sent += round_trip_between(sender, receiver, chained_packet(edit rng, kinds, size))
  }

  percent = sent / (100 * size)
  Console.print("{sender.context_count()} contexts, {sender.table_count()} tables, {percent}%")
  (sender.context_count(), percent)
}

fn main() {
  (contexts, percent) = run(kinds: 8, size: 24, budget: 16 * 1024)
  if contexts < 5000 or percent > 45 { panic("thousands of useful contexts weren't put to use") }

  // Here there isn't even room for each position, but 5 bits for each byte are still in reach.
  (_, crowded_percent) = run(kinds: 256, size: 64, budget: 8 * 1024)
  if crowded_percent > 66 { panic("a crowded model compresses badly") }
}
