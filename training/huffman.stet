// Chooses the code lengths that spend the fewest bits on bytes with given counts.

import ../coding/code_table { Length, Lengths, max_length }

// Escaping a rare byte makes it longer, but leaves more room for the common ones. So this tries
// every number of bytes with their own codes, and keeps the best.
pub fn best_lengths(counts: [Size; 256]) -> Lengths {
  var ranked = List.filled_by(256, byte => u8(byte))
  ranked.retain(byte => counts[byte] > 0)
  ranked.sort_by(byte => -counts[byte])

  var escaped: Size = counts.sum()
  var best: List<Length> = [0], best_bits = 8 * escaped
  var weights = List<Size>()

  // The escape always gets a code, which leaves at most 255 for bytes.
  for byte in ranked.first_items(255) {
    weights.push(counts[byte])
    escaped -= counts[byte]

    with_escape = (copy weights) + [escaped]
    lengths = limited_lengths(with_escape)
    var bits = 8 * escaped
    for i, weight in with_escape { bits += weight * lengths[i] }
    if bits < best_bits { (best, best_bits) = (lengths, bits) }
  }

  var chosen = Lengths { escape: best[best.size - 1], bytes: [0; 256] }
  for rank in 0..best.size - 1 { chosen.bytes[ranked[rank]] = best[rank] }
  chosen
}

// Either one symbol, or a package of two items from the level below.
data Item { weight: Int, is_symbol: Bool }

// Returns the lengths of an optimal prefix code with none over max_length, by package-merge.
fn limited_lengths(weights: [Size]) -> List<Length> {
  require 2 <= weights.size <= 1 << max_length

  var lightest_first = List.filled_by(weights.size, i => i)
  lightest_first.sort_by(i => weights[i])
  symbols = lightest_first.map(i => Item { weight: weights[i], is_symbol: true })

  var levels: List<List<Item>> = [symbols]
  for level in 1..max_length { levels.push(next_level(symbols, levels[level - 1])) }

  // A symbol gains a bit at each level where it's among the items taken.
  var lengths: List<Length> = List.filled(weights.size, 0)
  var taken = 2 * weights.size - 2
  for items in reverse levels {
    symbols_taken = items[..taken].count(item => item.is_symbol)
    for i in lightest_first[..symbols_taken] { lengths[i] += 1 }
    taken = 2 * (taken - symbols_taken)
  }

  lengths
}

// Packages a level's items in pairs, and merges those with the symbols, lightest first.
fn next_level(symbols: [Item], below: [Item]) -> List<Item> {
  var items = List<Item>(), next = 0
  for pair in 0..below.size / 2 {
    weight = below[2 * pair].weight + below[2 * pair + 1].weight
    while next < symbols.size and symbols[next].weight <= weight {
      items.push(symbols[next])
      next += 1
    }

    items.push(Item { weight, is_symbol: false })
  }

  items.extend(symbols[next..])
  items
}
