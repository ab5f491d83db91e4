import random

import ../demo/traffic
import ../support/packets as captures { all_over_again, each_in_a_row }

fn noise(seed: Int, count: Size, size: Size = 20) -> List<List<u8>> {
  var rng = random.new(seed)
  List.filled_by(count, _ => rng.bytes(size))
}

// Returns the bodies that are taken as originals, if that isn't all of them.
fn sifted(packets: [List<u8>], other_kinds: Size = 0) -> List<List<u8>>? {
  var all = Bodies.new(1)
  for body in packets { all.add(body) }
  kept = (try find(all, packets.size + other_kinds)).originals
  kept.blocks.flat_map(block => List.filled_by(block.size(), number => copy block.body(number)))
}

test "one of each broadcast is kept, however many groups there are" {
  once = noise(1, each(100, 5000))
  expect sifted(once) is none
  expect sifted(each_in_a_row(once, 3)) == once
  expect sifted(once + each_in_a_row(once[..once.size / 10], 9))?.sorted() == once.sorted()
}

test "a copy may differ in its first and last quarter, up to 8 bytes of each" {
  (size, margin) = each((12, 3), (32, 8), (100, 8))
  once = noise(1, 100, size)
  for at in 0..size {
    var changed = once
    for edit body in changed { body[at] +%= 1 }
    expect sifted(once + changed)?.size == if margin <= at < size - margin { none } else { 100 }
  }
}

test "the copies that are kept have all kinds of sequence number" {
  var numbered = each_in_a_row(noise(1, 200), 8)
  for number, edit body in numbered { body[0] = u8(number % 8) }
  kept = sifted(numbered) else never
  expect Set.of(kept.map(body => body[0])).size == 8
}

test "a body is common once it's seen as often as its kind has different ones" {
  commands = noise(1, 16, 8)
  expect sifted(all_over_again(commands, 18)) is none
  expect sifted(all_over_again(commands, 16))?.size == 16

  // In a larger capture, that takes more.
  expect sifted(all_over_again(commands, 100), other_kinds: 100_000) is none
  expect sifted(all_over_again(commands, 50), other_kinds: 100_000)?.size == 16
}

test "common bodies are all kept, among broadcasts of their kind" {
  (commands, once) = (all_over_again(noise(1, 4, 8), 301), noise(2, 500))
  expect sifted(commands + each_in_a_row(once, 10)) == commands + once
}

test "if every client could have had them equally often, one client's are kept" {
  once = all_over_again(noise(1, 4, 8), 30) + noise(2, 500)
  expect sifted(each_in_a_row(once, 10)) == once
}

test "phrases that get steadily rarer leave the common ones their share" {
  phrases = noise(1, 500)
  sent = List.filled_by(500, rank => List.filled(1000 / (rank + 1), phrases[rank])).join([])
  kept = sifted(sent) else never
  before = F64(sent.count(body => body == phrases[0])) / F64(sent.size)
  after = F64(kept.count(body => body == phrases[0])) / F64(kept.size)
  expect (after - before).abs() < 0.02
}

test "short bodies aren't copies, and nor are those that repeat by chance" {
  expect sifted(each_in_a_row(noise(1, 500, 7), 4)) is none

  // There are only 1,024 of these.
  flags = noise(1, 4000).map(body => body.map(byte => byte & 1))
  expect sifted(flags) is none
}

test "chat that's made of a few words isn't taken for broadcasts" {
  chats = traffic.capture(seed: 1, count: 100_000).filter(packet => packet[0] == 0x20)
  expect sifted(chats.map(packet => copy packet[1..]), other_kinds: 98_000) is none
}

test "what repeats by chance keeps its share of a kind that's broadcast" {
  idle: List<u8> = [7, 7, 7]
  once = List.filled(300, idle) + noise(1, 300)
  expect sifted(each_in_a_row(once, 5)) == once
}
