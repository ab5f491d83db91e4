#!/bin/sh
# A program that codes packets has to be releasable, and able to rely on all that README.md says is
# proved about packets and saved models. The package's own proof doesn't show that, since it may
# assume more, and has proofs/found/.
set -eu

support/release_importer.sh <<'END'
import net/packetcode { Model }

fn relay(model: Model, datagram: [u8], edit packet: [u8; 1200], edit wire: [u8; 1201]) -> Size? {
  claim never allocates
  claim never panics
  claim terminates

  size = model.decode(datagram, edit packet) catch _ { return none }
  model.encode(packet[..size], edit wire)
}

fn survives(model: Model, packet: [u8], edit wire: [u8], edit received: [u8]) -> Bool {
  require wire.size > packet.size, received.size >= packet.size
  claim succeeds and result

  wire_size = model.encode(packet, edit wire)
  size = model.decode(wire[..wire_size], edit received)
  received[..size] == packet and wire_size <= packet.size + 1
}

fn survives_bundled(
  model: Model,
  packet: [u8],
  starts: [Int],
  edit wire: [u8],
  edit received: [u8],
) -> Bool {
  require wire.size > packet.size, received.size >= packet.size
  claim succeeds and result
  claim never allocates
  claim never panics
  claim terminates

  plain_size = model.encode(packet, edit wire)
  wire_size = model.encode_bundle(packet, starts, edit wire) catch _ {
    return not starts.is_empty()
  }

  size = model.decode(wire[..wire_size], edit received)
  received[..size] == packet and wire_size <= plain_size
}

fn is_misread(
  sender: Model,
  receiver: Model,
  packet: [u8],
  edit wire: [u8],
  edit received: [u8],
) -> Bool {
  require wire.size > packet.size
  claim if sender.tag != receiver.tag { not result }

  wire_size = sender.encode(packet, edit wire)
  size = receiver.decode(wire[..wire_size], edit received) catch _ { return false }
  received[..size] != packet
}

fn reloaded(model: Model) -> Model {
  claim succeeds and result.memory_size() == model.memory_size() and result.tag == model.tag
  claim never panics
  claim terminates

  Model.from_bytes(model.to_bytes())
}

fn loaded(saved: [u8]) -> Model {
  claim if succeeds { result.memory_size() < 4 * saved.size }
  claim never panics
  claim terminates

  Model.from_bytes(saved)
}

fn main() {
  model = reloaded(loaded(Random.bytes(2000)))
  var packet = [u8(0); 1200], wire = [u8(0); 1201]
  Console.print("{relay(model, Random.bytes(20), edit packet, edit wire) else 0}")
  Console.print("{survives(model, Random.bytes(20), edit wire, edit packet)}")
  starts = Random.bytes(3).map(byte => Int(byte))
  Console.print("{survives_bundled(model, Random.bytes(200), starts, edit wire, edit packet)}")
  other = loaded(Random.bytes(2000))
  Console.print("{is_misread(model, other, Random.bytes(20), edit wire, edit packet)}")
}
END
