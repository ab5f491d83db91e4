import random { Rng }
import sim

import ../coding/model { Model }
import ../training/histogram { Histogram }

// Encodes into the smallest output that's allowed.
pub fn encoded(model: Model, packet: [u8]) -> List<u8> {
  var output = List.filled(packet.size + 1, u8(0))
  size = model.encode(packet, edit output)
  copy output[..size]
}

pub fn encoded_bundle(model: Model, packet: [u8], starts: [Int]) -> List<u8> {
  var output = List.filled(packet.size + 1, u8(0))
  size = model.encode_bundle(packet, starts, edit output)
  copy output[..size]
}

pub fn decoded(model: Model, wire: [u8], room: Size) -> List<u8> {
  var output = List.filled(room, u8(0))
  size = model.decode(wire, edit output)
  copy output[..size]
}

// What a value and all that it holds really take, as the compiler has laid them out.
pub fn measured_size<T: Copy + Owned>(value: T) -> Int {
  var kept: Box<T>? = none
  size = sim.bytes_allocated(() => { kept = Box.of(copy value) })
  expect kept is not none
  size
}

pub fn merged(a: Histogram, b: Histogram) -> Histogram {
  var counts = a.counts
  for byte, count in b.counts { counts[byte] += count }
  Histogram.of(counts)
}

// Counts of one of the shapes that traffic has: even, mostly one byte, or falling off. They cover
// from none of the bytes to all of them, and each is under 2^bits.
pub fn random_counts(edit rng: Rng, bits: Size) -> [Size; 256] {
  var counts: [Size; 256] = [0; 256]
  (first, width) = (64 * rng.below(2), rng.choice([0, 1, 2, 5, 40, 127, 128, 256]) else never)
  (top, shape) = (1 << rng.between(1, bits), rng.below(4))
  for rank in 0..width {
    counts[(first + rank) % 256] = match shape {
      0 => top - 1
      1 => rng.below(top)
      2 => if rank == 0 { top - 1 } else { rng.below(top / 256 + 2) }
      else => rng.below(top) / (rank + 1)
    }
  }

  counts
}
