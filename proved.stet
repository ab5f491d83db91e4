// The rules that take more than one call, proved of the package's real functions for all inputs.

import ./packetcode { InvalidStarts, Model }

// A packet decodes to exactly what was sent, and grows by a byte at most. The model is only read,
// and the buffers may hold anything, so no earlier packet can matter.
pub fn decodes_to_what_was_sent(
  model: Model,
  packet: [u8],
  edit wire: [u8],
  edit received: [u8],
) -> Bool {
  require wire.size > packet.size, received.size >= packet.size
  claim succeeds and result
  claim never panics
  claim terminates

  wire_size = model.encode(packet, edit wire)
  size = model.decode(wire[..wire_size], edit received)
  received[..size] == packet and wire_size <= packet.size + 1
}

// So does a bundle, whatever valid starts it has. It's never longer than it is without them.
pub fn bundle_decodes_to_what_was_sent(
  model: Model,
  packet: [u8],
  starts: [Int],
  edit wire: [u8],
  edit received: [u8],
) -> Bool {
  require wire.size > packet.size, received.size >= packet.size
  claim if model.accepts(packet, starts) { succeeds and result } else { fails InvalidStarts }
  claim never panics
  claim terminates

  plain_size = model.encode(packet, edit wire)
  wire_size = model.encode_bundle(packet, starts, edit wire)
  size = model.decode(wire[..wire_size], edit received)
  received[..size] == packet and wire_size <= plain_size
}

// If two models have different tags, or only one has a tag, then a packet from one is never decoded
// wrongly by the other. Starts that aren't valid make this cover `encode` too.
pub fn is_never_misread(
  sender: Model,
  receiver: Model,
  packet: [u8],
  starts: [Int],
  edit wire: [u8],
  edit received: [u8],
) -> Bool {
  require sender.tag != receiver.tag, wire.size > packet.size
  claim succeeds and result
  claim never panics
  claim terminates

  wire_size = sender.encode_bundle(packet, starts, edit wire) catch _ {
    sender.encode(packet, edit wire)
  }

  size = receiver.decode(wire[..wire_size], edit received) catch _ { return true }
  received[..size] == packet
}

// A receiver that tries its tagged model, and then its previous one, loses none of the previous
// one's packets.
pub fn falls_back_to_previous(
  current: Model,
  previous: Model,
  packet: [u8],
  starts: [Int],
  edit wire: [u8],
  edit received: [u8],
) -> Bool {
  require current.tag is not none, current.tag != previous.tag
  require wire.size > packet.size, received.size >= packet.size
  claim succeeds and result
  claim never panics
  claim terminates

  wire_size = previous.encode_bundle(packet, starts, edit wire) catch _ {
    previous.encode(packet, edit wire)
  }

  size = current.decode(wire[..wire_size], edit received) catch :other_model {
    previous.decode(wire[..wire_size], edit received)
  }

  received[..size] == packet
}

// An exported model loads again, as the same model in every part.
pub fn loads_as_exported(model: Model) -> Bool {
  claim succeeds and result
  claim never panics
  claim terminates

  Model.from_bytes(model.to_bytes()) == model
}
