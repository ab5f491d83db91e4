// Sends packets through a model, for tests and scripts.

import packetcode { Model }

import ./bundle { Bundle }

// Encodes into the smallest output that's allowed.
pub fn encoded(model: Model, packet: [u8]) -> List<u8> {
  var output = List.filled(packet.size + 1, u8(0))
  size = model.encode(packet, edit output)
  copy output[..size]
}

pub fn encoded_bundle(model: Model, packet: [u8], starts: [Int]) -> List<u8> {
  var output = List.filled(packet.size + 1, u8(0))
  size = model.encode_bundle(packet, starts, edit output)
  copy output[..size]
}

pub fn decoded(model: Model, wire: [u8], room: Size) -> List<u8> {
  var output = List.filled(room, u8(0))
  size = model.decode(wire, edit output)
  copy output[..size]
}

// Panics unless the packet grows by a byte at most and arrives as it was. Returns its encoded size.
pub fn round_trip(model: Model, packet: [u8]) -> Size { round_trip_between(model, model, packet) }

pub fn round_trip_between(sender: Model, receiver: Model, packet: [u8]) -> Size {
  wire = encoded(sender, packet)
  check_arrival(receiver, wire, packet)
  wire.size
}

// The same, and the starts mustn't make the packet longer.
pub fn bundle_round_trip(model: Model, sent: Bundle) -> Size {
  wire = encoded_bundle(model, sent.packet, sent.starts) catch e { panic("{e}") }
  if wire.size > encoded(model, sent.packet).size { panic("starts made a packet longer") }
  check_arrival(model, wire, sent.packet)
  wire.size
}

fn check_arrival(receiver: Model, wire: [u8], packet: [u8]) {
  if wire.size > packet.size + 1 { panic("a packet grew by more than a byte") }
  received = decoded(receiver, wire, packet.size) catch e { panic("{e}") }
  if received != packet { panic("a packet changed on its way") }
}

pub fn mean_round_trip_size(model: Model, packets: [List<u8>]) -> F64 {
  F64(packets.sum(packet => round_trip(model, packet))) / F64(packets.size)
}
