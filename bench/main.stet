// Measures training, compression and speed at several budgets, on packets that weren't trained on.

import packetcode { Model, Trainer }
import extra/timing

import ../demo/traffic

fn main() {
  var trainer = Trainer.new()
  for packet in traffic.capture(seed: 1, count: 1_000_000) { trainer.add(packet) }

  // There are too many of these for the processor to learn their branches.
  packets = traffic.capture(seed: 2, count: 100_000)
  for kibibytes in [4, 8, 16, 32] {
    start = Clock.monotonic()
    model = trainer.train(budget: kibibytes * 1024)
    took = (Clock.monotonic() - start).ms()
    Console.print(
      "{kibibytes} KiB: {model.context_count()} contexts, {model.table_count()} tables, trained in {took} ms"
    )
    measure(model, packets)
  }
}

fn measure(model: Model, packets: [List<u8>]) {
  var buffer = [u8(0); 1500]
  datagrams = packets.map(packet => {
    size = model.encode(packet, edit buffer)
    copy buffer[..size]
  })

  Console.print("a mean packet of {mean_size(packets)} bytes takes {mean_size(datagrams)}")

  plain = timing.inputs_with_size(packets, "byte", packet => packet.size)
  encoded = timing.inputs(datagrams)
  report = timing.run((edit bench) => {
    bench.time("encode", plain, packet => model.encode(packet, edit buffer))
    bench.time("decode", encoded, datagram => model.decode(datagram, edit buffer))
  })

  Console.print(report.text())
}

fn mean_size(packets: [List<u8>]) -> Text {
  (F64(packets.sum(packet => packet.size)) / F64(packets.size)).to_fixed(2)
}
