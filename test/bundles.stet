// Runs bundles at sizes that are too slow for an ordinary test: a busy server's traffic, a million
// messages in a packet, and a huge message.

import packetcode { Model, Trainer }
import random

import ../bench/server_traffic { Server }
import ../support/bundle { Bundle }
import ../support/sending { bundle_round_trip }

fn compare_with_single_messages() {
  var server = Server.new(seed: 1), bundled = Trainer.new(), singly = Trainer.new()
  for _ in 0..100_000 {
    bundle = server.next()
    bundled.add_bundle(bundle.packet, bundle.starts)
    for message in bundle.messages() { singly.add(message) }
  }

  unseen = server.bundles(20_000)
  for budget in [16 * 1024, 32 * 1024] {
    (model, single_model) = (bundled.train(budget), singly.train(budget))
    var size = 0, single_size = 0
    for bundle in unseen {
      size += bundle_round_trip(model, bundle)
      for packet in bundle.messages() {
        single_size += bundle_round_trip(single_model, Bundle { packet })
      }
    }

    Console.print("at {budget}, bundles take {size} bytes, and their messages {single_size}")
    if 100 * size > 103 * single_size { panic("bundles take over 3% more than their messages") }
  }
}

fn send_huge_bundles() {
  // A lone 1, and then a 2 with three bytes, over and over.
  many = Bundle {
    packet: List.filled_by(2_500_000, at => [u8(1), 2, 7, 8, 9][at % 5]),
    starts: List.filled_by(999_999, number => (number + 1) / 2 * 5 + (number + 1) % 2),
  }

  long = Bundle {
    packet: concat([[1, 3], List.filled(1 << 22, u8(0)), [1]]),
    starts: [1, (1 << 22) + 2],
  }

  samples = [many, long]
  var trainer = Trainer.new()
  for bundle in samples { trainer.add_bundle(bundle.packet, bundle.starts) }

  var rng = random.new(1)
  noise = Bundle { packet: rng.bytes(1 << 20), starts: [1 << 19] }
  for trained in [trainer.train(8 * 1024), trainer.train_tagged(63, 8 * 1024)] {
    model = Model.from_bytes(trained.to_bytes())
    for bundle in samples {
      if bundle_round_trip(model, bundle) > bundle.packet.size / 4 {
        panic("a sample compresses badly")
      }
    }

    if bundle_round_trip(model, noise) != noise.packet.size + 1 { panic("noise wasn't stored") }
  }
}

fn main() {
  compare_with_single_messages()
  send_huge_bundles()
}
