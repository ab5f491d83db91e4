// Keeps the samples' bytes: the header's by position, and the rest by kind.

import ../coding/starts { are_valid, message_at }
import ./bodies { Bodies }
import ./pairs { Pair }

// `header` has the bytes at each position up to and including the kind. A bundle's later kinds are
// there too, as if each had followed the header.
pub type Samples {
  pub readonly kind_offset: u8,
  pub readonly header: List<List<Pair>>,
  pub readonly kinds: List<Bodies>,
  start_count: Size = 0,
} where header.size == Int(kind_offset) + 1 and kinds.size == 256
  // Every message's kind has a place in the header, so counting the messages can't overflow.
  claim every kind in @kinds { kind.count() <= @header[@kind_offset].size }
  claim @start_count <= @header[@kind_offset].size

pub fn Samples.new(kind_offset: u8) -> Samples {
  Samples {
    kind_offset,
    header: List.filled(Int(kind_offset) + 1, []),
    kinds: List.filled_by(256, kind => Bodies.new(u8(kind))),
  }
}

pub fn Samples.add(edit self, packet: [u8]) {
  var previous = u8(0)
  for position, byte in packet.first_items(@header.size) {
    invariant @header[@kind_offset].size
      == old @header[@kind_offset].size + Int(position > @kind_offset)

    @header[position].push(Pair { previous, byte })
    previous = byte
  }

  if packet.size >= @header.size { @kinds[previous].add(packet[@header.size..]) }
}

pub fn Samples.add_bundle(edit self, packet: [u8], starts: [Int]) {
  proved require are_valid(starts, @kind_offset, packet.size)

  @add(packet[..starts.first() else packet.size])
  for number in 1..starts.size + 1 {
    message = message_at(packet, starts, @kind_offset, number)
    before_kind = packet[..@kind_offset].last() else 0
    @header[@kind_offset].push(Pair { previous: before_kind, byte: message[0] })
    @kinds[message[0]].add(message[1..])
    @start_count += 1
  }
}

pub fn Samples.has_starts(self) -> Bool { @start_count > 0 }

// Leaves out any packet that's too short to have a kind.
pub fn Samples.message_count(self) -> Size { @header[@kind_offset].size }

// The same, but a bundle counts once.
pub fn Samples.packet_count(self) -> Size { @message_count() - @start_count }
