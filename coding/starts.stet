// A bundle is a packet with several messages. Its starts are the offsets of all but the first,
// which begins with the packet's kind.

// `index` is the position in the list of the first start that's wrong.
pub data InvalidStarts { index: Size }

InvalidStarts is Shown {
  fn text(self) -> Text {
    "start {@index} isn't inside the packet, after the kind and any earlier start"
  }
}

pub spec fn are_valid(starts: [Int], kind_offset: u8, packet_size: Int) -> Bool {
  (every start in starts { kind_offset < start < packet_size })
    and every number in 1..starts.size { starts[number - 1] < starts[number] }
}

pub fn check_starts(starts: [Int], kind_offset: u8, packet_size: Size) fails InvalidStarts {
  claim succeeds == are_valid(starts, kind_offset, packet_size)

  var earlier = Int(kind_offset)
  for index, start in starts {
    if not (earlier < start < packet_size) { fail InvalidStarts { index } }
    earlier = start
  }
}

// One of a bundle's messages, counting from 0. It begins with its kind.
pub inline fn message_at(packet: [u8], starts: [Int], kind_offset: u8, number: Size) -> [u8] {
  proved require are_valid(starts, kind_offset, packet.size)
  require not starts.is_empty(), number <= starts.size
  claim not result.is_empty()

  start = if number == 0 { Int(kind_offset) } else { starts[number - 1] }
  packet[start..starts.get(number) else packet.size]
}
