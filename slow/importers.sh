#!/bin/sh
# Programs that train a model have to be releasable. Each one takes a minute, so this is run by
# hand, from the project's top.
set -eu

# The README's examples.
for number in 1 2 3; do
  awk -v wanted="$number" '/^```/ { inside = /stet/ && ++seen == wanted; next } inside' README.md |
    support/release_importer.sh
done

# One that relies on what the README says is proved about adding samples and training.
support/release_importer.sh <<'END'
import net/packetcode { Model, Trainer }

fn collect(edit trainer: Trainer, packet: [u8], starts: [Int]) {
  claim never panics
  claim terminates

  trainer.add(packet)
  trainer.add_bundle(packet, starts)
}

fn fitted(trainer: Trainer, budget: Int) -> Model {
  claim if succeeds { result.memory_size() <= budget }
  claim if budget >= 2186 + 5 * 255 { succeeds }

  trainer.train(budget)
}

fn tagged(trainer: Trainer, tag: Int, budget: Int) -> Model {
  claim if succeeds { result.memory_size() <= budget and result.tag is some(own) and own == tag }
  claim if budget >= 2186 + 5 * 255 { succeeds == (1 <= tag <= 63) }

  trainer.train_tagged(tag, budget)
}

fn main() {
  var trainer = Trainer.new(u8(Random.below(256)))
  collect(edit trainer, Random.bytes(20), [Random.below(20)])
  Console.print("{fitted(trainer, Random.below(9000)).table_count()}")
  Console.print("{tagged(trainer, Random.below(99), Random.below(9000)).table_count()}")
}
END
