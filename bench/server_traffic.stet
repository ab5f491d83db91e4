// Makes up a busy game server's traffic. It has 50 kinds of message, a few common and most rare,
// and each has a layout of its own. A message's first byte is its kind.

import random { Rng }

import ../support/bundle { Bundle }

const kind_count = 50
pub const max_packet_size = 1200

type Part =
  | flags(u8)     // Usually this byte.
  | id(Size)      // One of so many, in two bytes, with the low ones commoner.
  | change8(F64)  // A signed number near 0, with this spread.
  | change16(F64)
  | float(F64)    // A number near this one.
  | varint(Size)  // A number of up to so many bits.
  | zeros(Size)

pub type Server {
  layouts: List<List<Part>>,
  shares: List<F64>,
  rng: Rng,
  latest: Bundle = Bundle { packet: [] },
}

// Every server has the same layouts, and the seed decides which packets it sends.
pub fn Server.new(seed: Int) -> Server {
  var rng = random.new(0)
  layouts = List.filled_by(kind_count, _ => random_layout(edit rng))
  shares = List.filled_by(kind_count, rank => F64(rank + 1).pow(-1.2))
  Server { layouts, shares, rng: random.new(seed) }
}

fn random_layout(edit rng: Rng) -> List<Part> {
  goal = 8 + min(rng.below(64), rng.below(64))
  var parts = List<Part>(), size = 1
  while size < goal {
    run = 2 + rng.below(7)
    (part, part_size): (Part, Size) = match rng.below(8) {
      0 => (:flags(u8(rng.below(256))), 1)
      1 => (:id(1 << rng.between(4, 11)), 2)
      2 | 3 => (:change8(1.0 + 8.0 * rng.float()), 1)
      4 => (:change16(2.0 + 30.0 * rng.float()), 2)
      5 => (:float(1000.0 * rng.float()), 4)
      6 => (:varint(rng.between(6, 21)), 2)
      else => (:zeros(run), run)
    }

    parts.push(part)
    size += part_size
  }

  parts
}

// Lends the next packet, with its starts. Its lists are used again for the one after.
pub fn Server.next(edit self) -> edit Bundle {
  @latest.packet.clear()
  @latest.starts.clear()
  match @rng.below(2000) {
    0 => @latest.packet.append(@rng.bytes(@rng.between(8, max_packet_size)))
    1 => {
      size = @rng.between(200, max_packet_size)
      while @latest.packet.size < size { @add_message() }
      @latest.packet.truncate(size)
    }
    else => {
      messages = if @rng.chance(1.0 / 3.0) { @rng.between(2, 4) } else { 1 }
      for _ in 0..messages { @add_message() }
    }
  }

  @latest
}

pub fn Server.bundles(edit self, count: Size) -> List<Bundle> {
  List.filled_by(count, _ => copy @next())
}

// A new server's first packets, without their starts.
pub fn capture(seed: Int, count: Size) -> List<List<u8>> {
  var server = Server.new(seed)
  List.filled_by(count, _ => copy server.next().packet)
}

fn Server.add_message(edit self) {
  kind = @rng.weighted(@shares) else panic("the shares are positive")
  if not @latest.packet.is_empty() { @latest.starts.push(@latest.packet.size) }
  @latest.packet.push(u8(kind + 1))
  for part in @layouts[kind] { add_part(edit @latest.packet, part, edit @rng) }
}

fn add_part(edit packet: List<u8>, part: Part, edit rng: Rng) {
  match part {
    :flags(usual) =>
      packet.push(if rng.chance(0.8) { usual } else { usual ^ u8(1 << rng.below(8)) })
    :id(count) => packet.put_le16(u16(min(rng.below(count), rng.below(count))))
    :change8(spread) => packet.push(u8.wrap(near_zero(edit rng, spread)))
    :change16(spread) => packet.put_le16(u16.wrap(near_zero(edit rng, spread)))
    :float(center) => packet.put_le32(F32(center + 200.0 * rng.normal()).bits())
    :varint(bits) => {
      var rest = rng.below(1 << rng.between(1, bits))
      while rest >= 0x80 {
        packet.push(u8(0x80 + rest % 0x80))
        rest /= 0x80
      }

      packet.push(u8(rest))
    }
    :zeros(count) => packet.grow_by(count, 0)
  }
}

fn near_zero(edit rng: Rng, spread: F64) -> Int {
  (rng.normal() * spread).round().to_int_clamped(-32_768, 32_767)
}
