// The worked examples whose exact answers several files of tests check.

import packetcode { Model, Trainer }

import ./bundle { Bundle }
import ./packets { statuses, trainer_of }

pub const status: List<u8> = [1, 42, 0, 0, 100, 0, 2, 0]

pub fn trainer_of_statuses(health: u8 = 100) -> Trainer { trainer_of(statuses(1000, health)) }

// Whether it's the model that those give with 16 KiB or more. An export ends in its checksum.
pub fn is_status_model(model: Model) -> Bool {
  saved = model.to_bytes()
  saved.size == 3405 and saved.ends_with([77, 154, 12, 183])
}

// Three kinds of message.
pub const a: List<u8> = [1, 10, 20, 30]
pub const b: List<u8> = [2, 200, 201, 202, 203, 204, 205, 206]
pub const c: List<u8> = [3, 7]

// Its samples are bundles of those three, in every order.
pub fn trainer_of_orders(header: [u8] = []) -> Trainer {
  var trainer = Trainer.new(u8(header.size))
  for order in [[a, b, c], [a, c, b], [b, a, c], [b, c, a], [c, a, b], [c, b, a]] {
    Bundle { packet, starts } = Bundle.of(order, header)
    for _ in 0..500 { trainer.add_bundle(packet, starts) }
  }

  trainer
}

pub fn twenty_rounds(header: [u8] = []) -> Bundle {
  Bundle.of(List.filled_by(60, number => [a, b, c][number % 3]), header)
}
