// Times a busy server's load: training on a million packets, and then coding 20 million others, one
// to a call. It prints checksums too, so that two builds can be seen to give the same answers.

import crc
import packetcode { Model, Trainer }

import ../support/bundle { Bundle }
import ./measuring { measure }
import ./server_traffic { Server }

const sample_count = 1_000_000
const pool_size = 200_000
const rounds = 100

fn main() {
  exports = trained_models([16 * 1024, 32 * 1024])

  pool = server_traffic.capture(seed: 2, count: pool_size).map(packet => Bundle { packet })
  for exported in exports {
    model = Model.from_bytes(exported)
    Console.print(
      "{model.context_count()} contexts, {model.table_count()} tables, checksum {crc.crc32(0, exported[..exported.size - 4])}"
    )
    report(model, pool)
  }
}

fn trained_models(budgets: [Size]) -> List<List<u8>> {
  var server = Server.new(seed: 1), trainer = Trainer.new()

  // Samples are made in batches, so that only adding them is timed.
  var batch = List.filled(1000, List<u8>()), adding = 0s
  for _ in 0..sample_count / batch.size {
    for edit packet in batch {
      packet.clear()
      packet.extend(server.next().packet)
    }

    start = Clock.monotonic()
    for packet in batch { trainer.add(packet) }
    adding += Clock.monotonic() - start
  }

  Log.line("added the samples in {adding.ms()} ms")
  budgets.map(budget => {
    start = Clock.monotonic()
    exported = trainer.train(budget).to_bytes()
    Log.line("trained at {budget} bytes in {(Clock.monotonic() - start).ms()} ms")
    exported
  })
}

fn report(model: Model, pool: [Bundle]) {
  found = measure(model, pool, rounds, (sent, edit wire) => model.encode(sent.packet, edit wire))
  Console.print(
    "{found.decoded_size} bytes were sent as {found.encoded_size}, checksum {found.checksum}"
  )
  Log.line(
    "a packet takes {each_ns(found.encoding)} ns to encode and {each_ns(found.decoding)} to decode"
  )
}

fn each_ns(total: Duration) -> Text {
  (total.float_seconds() * 1e9 / F64(rounds * pool_size)).to_fixed(1)
}
