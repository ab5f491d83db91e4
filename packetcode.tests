// Training on single packets, and sending them. tests/ has the package's other features.

import crc
import parallel
import random

import ./bench/server_traffic
import ./demo/traffic
import ./support/packets { trainer_of }
import ./support/sending { decoded, encoded, round_trip }

fn trained(samples: [List<u8>], budget: Size = 16_384, kind_offset: u8 = 0) -> Model {
  trainer_of(samples, kind_offset).train(budget)
}

test "with no samples, every packet is stored" {
  expect encoded(trained([]), "hello") == concat([[0], "hello"])
}

test "every unseen byte can be coded at every position" {
  sample = copy "the only packet ever seen".bytes
  codec = trained(List.filled(50, sample))
  for position in 0..sample.size {
    for byte in 0..256 {
      var packet = copy sample
      packet[position] = u8(byte)
      _ = round_trip(codec, packet)

      // One surprise doesn't spoil the rest of a known kind of packet.
      if position > 0 { expect encoded(codec, packet).size <= 7 }
    }
  }
}

test "a packet that never changes takes a bit for each byte, and one more" {
  expect encoded(trained([[9, 8, 7, 6, 5, 4, 3]]), [9, 8, 7, 6, 5, 4, 3]).size == 1
}

test "a byte that follows from the one before takes a bit" {
  runs =
    List.filled_by(400, i => List.filled_by(14, at => if at == 0 { 9 } else { u8((i + at) % 4) }))
  codec = trained(runs)
  for run in runs[..4] { expect encoded(codec, run[..13]).size == 2 }
}

test "the kind can come after a sequence number" {
  var rng = random.new(1)
  shapes =
    List.filled_by(4, kind => List.filled_by(21, at => u8(if at % 2 == 0 { kind } else { 7 })))
  samples = List.filled_by(2000, i => rng.bytes(1) + shapes[i % 4])
  (told, untold) = (trained(samples, kind_offset: 1), trained(samples))
  fresh = List.filled_by(200, i => rng.bytes(1) + shapes[i % 4])
  expect fresh.sum(packet => encoded(told, packet).size) <= 200 * 4 + 20
  expect fresh.sum(packet => encoded(untold, packet).size) >= 200 * 5
}

test "threads that share a loaded model decode whichever packets arrive, in any order" {
  sender = trained(traffic.capture(seed: 1, count: 300))
  receiver = Model.from_bytes(sender.to_bytes())
  var in_flight =
    traffic.capture(seed: 2, count: 300).map(packet => (packet, encoded(sender, packet)))
  var rng = random.new(1)
  rng.shuffle(edit in_flight)
  in_flight.truncate(200)

  received = parallel.map(in_flight, ((_, wire)) => decoded(receiver, wire, 1200))
  expect received == in_flight.map(((packet, _)) => packet)
}

// The checksums come from the first version, whose models and packets have to go on working.
test "a server's traffic gives the same model and the same encoded packets as ever" {
  packets = server_traffic.capture(seed: 1, count: 3000)
  codec = trained(packets[..2000], 8192)
  saved = codec.to_bytes()
  sent = packets[2000..].flat_map(unseen => encoded(codec, unseen))
  expect saved.load_le32(saved.size - 4) == 2_361_928_197
  expect crc.crc32(0, sent) == 2_362_320_663
}
