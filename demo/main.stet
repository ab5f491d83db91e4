// Trains on one match's traffic, and then sends another's over a link that loses and reorders it.

import packetcode { Model, Trainer }
import random

import ./traffic

const max_packet_size = 1200

fn main() {
  // Ahead of time: train a model, and ship its bytes to both ends.
  var trainer = Trainer.new()
  for packet in traffic.capture(seed: 1, count: 5000) { trainer.add(packet) }
  exported = trainer.train(budget: 16 * 1024).to_bytes()

  // At startup: load it.
  model = Model.from_bytes(exported)
  Console.print(
    "{model.context_count()} contexts share {model.table_count()} tables, in {model.memory_size()} bytes"
  )

  // The sender encodes each packet on its own.
  packets = traffic.capture(seed: 2, count: 1000)
  var wire = [u8(0); max_packet_size + 1]
  var in_flight = List<(Size, List<u8>)>()
  for number, packet in packets {
    size = model.encode(packet, edit wire)
    in_flight.push((number, copy wire[..size]))
  }

  sent_size = in_flight.sum(((_, datagram)) => datagram.size)
  Console.print("{packets.sum(packet => packet.size)} bytes were sent as {sent_size}")

  // The network shuffles them, and loses a fifth.
  var rng = random.new(3)
  rng.shuffle(edit in_flight)
  in_flight.truncate(800)

  // The receiver decodes whatever arrives.
  var received = [u8(0); max_packet_size], exact = 0
  for (number, datagram) in in_flight {
    size = model.decode(datagram, edit received) catch e {
      Log.line("dropped a datagram: {e}")
      continue
    }

    if received[..size] == packets[number] { exact += 1 }
  }

  Console.print("{in_flight.size} of {packets.size} packets arrived, and {exact} decoded exactly")
}
