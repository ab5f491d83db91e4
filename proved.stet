// The rules that take more than one call, proved of the package's real functions for all inputs.

import ./packetcode { Model }

// A packet decodes to exactly what was sent, and grows by a byte at most. The model is only read,
// and the buffers may hold anything, so no earlier packet can matter.
pub fn decodes_to_what_was_sent(
  model: Model,
  packet: [u8],
  edit wire: [u8],
  edit received: [u8],
) -> Bool {
  require wire.size > packet.size, received.size >= packet.size
  claim succeeds and result
  claim never panics
  claim terminates

  wire_size = model.encode(packet, edit wire)
  size = model.decode(wire[..wire_size], edit received)
  received[..size] == packet and wire_size <= packet.size + 1
}

// An exported model loads again, as the same model in every part.
pub fn loads_as_exported(model: Model) -> Bool {
  claim succeeds and result
  claim never panics
  claim terminates

  Model.from_bytes(model.to_bytes()) == model
}
