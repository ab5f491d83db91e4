// Sends a busy server's traffic in three ways: without starts, with them, and a message at a time.
// Each is trained on a million packets, and measured on others.

import packetcode { Model, Trainer }

import ../support/bundle { Bundle }
import ./measuring { measure }
import ./server_traffic { Server }

const sample_count = 1_000_000
const pool_size = 200_000
const rounds = 25

table Way        | title: Str {
  without_starts | "without starts"
  with_starts    | "with starts"
  singly         | "singly"
}

// What's sent in place of so many of a server's packets.
fn each_sent(way: Way, seed: Int, count: Size, visit: fn(Bundle)) {
  var server = Server.new(seed)
  for _ in 0..count {
    bundle = server.next()
    match way {
      :without_starts => visit(Bundle { packet: copy bundle.packet })
      :with_starts => visit(bundle)
      :singly => {
        for message in bundle.messages() { visit(Bundle { packet: message }) }
      }
    }
  }
}

fn main() {
  for way in Way.all {
    var trainer = Trainer.new(), pool = List<Bundle>()
    each_sent(way, 1, sample_count, sent => {
      trainer.add_bundle(sent.packet, sent.starts) catch e { panic("{e}") }
    })

    each_sent(way, 2, pool_size, sent => pool.push(sent))

    for kibibytes in [16, 32] {
      start = Clock.monotonic()
      model = trainer.train(budget: kibibytes * 1024)
      took = (Clock.monotonic() - start).ms()
      Console.print(
        "{way.title} at {kibibytes} KiB: {model.context_count()} contexts, {model.table_count()} tables, trained in {took} ms"
      )
      report(model, pool)
    }
  }
}

// The figures are for each of the server's packets, even if its messages were sent singly.
fn report(model: Model, pool: [Bundle]) {
  found = measure(model, pool, rounds, (sent, edit wire) => {
    model.encode_bundle(sent.packet, sent.starts, edit wire) catch e { panic("{e}") }
  })

  Console.print(
    "  a mean packet of {mean(found.decoded_size)} bytes takes {mean(found.encoded_size)}"
  )
  Console.print(
    "  {mean(1000 * found.encoding.micros())} ns to encode and {mean(1000 * found.decoding.micros())} to decode"
  )
}

fn mean(total: Int) -> Text { (F64(total) / F64(rounds * pool_size)).to_fixed(2) }
