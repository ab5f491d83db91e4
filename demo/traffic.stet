// Makes up the traffic of a small shooter, in place of a real capture. A packet's first byte is its
// kind, and numbers are little-endian.

import random { Rng }

table Kind | tag: u8 | share: F64 {
  input    | 0x01    | 0.45
  snapshot | 0x02    | 0.30
  ack      | 0x03    | 0.14
  hit      | 0x10    | 0.06
  score    | 0x11    | 0.03
  chat     | 0x20    | 0.02
}

const words = ["gg", "nice", "shot", "cover", "me", "enemy", "at", "the", "bridge", "need", "ammo"]

// The same seed always gives the same packets.
pub fn capture(seed: Int, count: Size) -> List<List<u8>> {
  var rng = random.new(seed)
  shares = Kind.all.map(kind => kind.share)
  List.filled_by(count, _ => {
    kind = Kind.all[rng.weighted(shares) else panic("the shares are positive")]
    var packet: List<u8> = [kind.tag, u8(rng.below(256))]  // The second byte is a sequence number.
    match kind {
      :input => add_input(edit packet, edit rng)
      :snapshot => add_snapshot(edit packet, edit rng)
      :ack => add_ack(edit packet, edit rng)
      :hit => add_hit(edit packet, edit rng)
      :score => add_score(edit packet, edit rng)
      :chat => add_chat(edit packet, edit rng)
    }

    packet
  })
}

// The buttons and the mouse's movement, for each of the last three frames.
fn add_input(edit packet: List<u8>, edit rng: Rng) {
  for _ in 0..3 {
    packet.put_le16(if rng.chance(0.7) { 1 } else { u16(1 << rng.below(6)) })
    packet.put_le16(small_change(edit rng, 5.0))
    packet.put_le16(small_change(edit rng, 2.0))
  }
}

// For each player in view: an id, how far they moved, their health, and a weapon with its pose.
fn add_snapshot(edit packet: List<u8>, edit rng: Rng) {
  players = 2 + rng.below(7)
  packet.push(u8(players))
  var id = 0
  for _ in 0..players {
    id += 1 + rng.below(2)
    packet.push(u8(id))
    packet.put_le16(small_change(edit rng, 12.0))
    packet.put_le16(small_change(edit rng, 12.0))
    packet.put_le16(if rng.chance(0.9) { 0 } else { small_change(edit rng, 6.0) })
    packet.push(if rng.chance(0.6) { 100 } else { u8(5 * rng.below(20)) })
    weapon = rng.below(8)
    packet.extend([u8(weapon), u8(16 * weapon + rng.below(2))])
  }
}

// A bit for each of the last 32 packets that arrived.
fn add_ack(edit packet: List<u8>, edit rng: Rng) {
  lost = if rng.chance(0.3) { u32(1) << rng.below(32) } else { 0 }
  packet.put_le32(~lost)
}

// Who hit whom, with what, for how much damage, and a seed for the sparks.
fn add_hit(edit packet: List<u8>, edit rng: Rng) {
  weapon = rng.below(8)
  packet.extend([u8(rng.below(16)), u8(rng.below(16)), u8(weapon), u8(10 + 12 * weapon)])
  packet.extend(rng.bytes(4))
}

// Each player's points and ping.
fn add_score(edit packet: List<u8>, edit rng: Rng) {
  for _ in 0..16 {
    packet.put_le16(u16(25 * rng.below(40)))
    packet.push(u8(20 + rng.below(40)))
  }
}

fn add_chat(edit packet: List<u8>, edit rng: Rng) {
  packet.push(u8(rng.below(16)))
  for _ in 0..1 + rng.below(8) { packet.extend("{words[rng.below(words.size)]} ") }
}

// A signed 16-bit number near 0.
fn small_change(edit rng: Rng, spread: F64) -> u16 {
  u16.wrap((rng.normal() * spread).round().to_int_clamped(-32_768, 32_767))
}
