import ../coding/model { Model }

// Encodes into the smallest output that's allowed.
pub fn encoded(model: Model, packet: [u8]) -> List<u8> {
  var output = List.filled(packet.size + 1, u8(0))
  size = model.encode(packet, edit output)
  copy output[..size]
}

pub fn encoded_bundle(model: Model, packet: [u8], starts: [Int]) -> List<u8> {
  var output = List.filled(packet.size + 1, u8(0))
  size = model.encode_bundle(packet, starts, edit output)
  copy output[..size]
}

pub fn decoded(model: Model, wire: [u8], room: Size) -> List<u8> {
  var output = List.filled(room, u8(0))
  size = model.decode(wire, edit output)
  copy output[..size]
}
