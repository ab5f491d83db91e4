// Keeps a packet together with its starts.

pub data Bundle { packet: List<u8>, starts: List<Int> = [] }

// Joins one or more messages, after a header.
pub fn Bundle.of(messages: [List<u8>], header: [u8] = []) -> Bundle {
  var packet = concat([header, messages[0]]), starts = List<Int>()
  for message in messages[1..] {
    starts.push(packet.size)
    packet.extend(message)
  }

  Bundle { packet, starts }
}

// The first one includes any header.
pub fn Bundle.messages(self) -> List<[u8]> {
  ends = @starts + [@packet.size]
  List.filled_by(ends.size, number => @packet[(ends.get(number - 1) else 0)..ends[number]])
}
