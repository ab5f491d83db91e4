// Trains at the limits of a model's numbering, which only a huge budget reaches. That takes minutes
// unless it's optimized, so run it by `stet build slow/limits.stet -o tmp/limits && tmp/limits`.

import packetcode { Model, Trainer }
import random

import ../support/sending { round_trip_between }

fn main() {
  // Each position wants a slot, and there are more than can be numbered.
  var rng = random.new(1), trainer = Trainer.new(kind_offset: 255)
  packet = rng.bytes(70_000)
  trainer.add(packet)
  model = trainer.train(budget: Int.max_value())
  if model.context_count() != 65_536 or model.table_count() != 256 {
    panic("a limit wasn't reached")
  }

  wire_size = round_trip_between(model, Model.from_bytes(model.to_bytes()), packet)
  if wire_size > packet.size / 4 { panic("the only sample compresses badly") }
}
