// Makes up packets for tests and scripts, with the broadcasts and strays that a real capture has.

import packetcode { Trainer }
import random { Rng }

// README.md's examples train on these.
pub fn statuses(count: Size, health: u8 = 100) -> List<List<u8>> {
  List.filled_by(count, tick => [1, u8(tick % 256), 0, 0, health, 0, u8(tick % 3), 0])
}

pub fn snapshot(edit rng: Rng, floats: Size = 40) -> List<u8> {
  var packet: List<u8> = [1]
  for _ in 0..floats { packet.put_le32(F32(100.0 * rng.normal()).bits()) }
  packet
}

pub fn snapshots(seed: Int, count: Size, floats: Size = 40) -> List<List<u8>> {
  var rng = random.new(seed)
  List.filled_by(count, _ => snapshot(edit rng, floats))
}

// Each byte is one of the four from `lowest` up.
pub fn narrow_bytes(edit rng: Rng, size: Size, lowest: u8) -> List<u8> {
  List.filled_by(size, _ => lowest + u8(rng.below(4)))
}

pub fn update(edit rng: Rng) -> List<u8> {
  concat([[1], rng.bytes(8), narrow_bytes(edit rng, 16, 0)])
}

pub fn input(edit rng: Rng) -> List<u8> { concat([[2], narrow_bytes(edit rng, 6, 100)]) }

// Each tick has one update, which goes to every client, and then some inputs.
pub fn ticks(seed: Int, count: Size, clients: Size, inputs: Size) -> List<List<u8>> {
  var rng = random.new(seed), packets = List<List<u8>>()
  for _ in 0..count {
    packets.grow_by(clients, update(edit rng))
    for _ in 0..inputs { packets.push(input(edit rng)) }
  }

  packets
}

// Puts a sequence number after the packet's first byte.
pub fn with_number(packet: [u8], number: Int) -> List<u8> {
  concat([packet[..1], u16.wrap(number).le_bytes(), packet[1..]])
}

pub fn numbered(packets: [List<u8>]) -> List<List<u8>> {
  List.filled_by(packets.size, number => with_number(packets[number], number))
}

pub fn stray(kind: u8, size: Size, seed: Int = 1) -> List<u8> {
  var rng = random.new(seed)
  concat([[kind], rng.bytes(size - 1)])
}

pub fn each_in_a_row(packets: [List<u8>], times: Size) -> List<List<u8>> {
  packets.flat_map(packet => List.filled(times, packet))
}

pub fn all_over_again(packets: [List<u8>], times: Size) -> List<List<u8>> {
  List.filled_by(times * packets.size, number => packets[number % packets.size])
}

pub fn trainer_of(samples: [List<u8>], kind_offset: u8 = 0) -> Trainer {
  var trainer = Trainer.new(kind_offset)
  for sample in samples { trainer.add(sample) }
  trainer
}
