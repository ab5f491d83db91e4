// Chooses the code lengths that spend the fewest bits on bytes with given counts.

part proofs/huffman

import ../coding/code_table { Length, Lengths, max_length, room_for }
import ./counting { add_count, total_count }

// Escaping a rare byte makes it longer, but leaves more room for the common ones. So this tries
// every number of bytes with their own codes, and keeps the best.
pub fn best_lengths(counts: [Size; 256]) -> Lengths {
  claim result.is_complete()
  claim never panics except [add_count]

  var ranked = List.filled_by(256, byte => u8(byte))
  ranked.retain(byte => counts[byte] > 0)
  ranked.sort_by(byte => -counts[byte])

  prove ranked.all_distinct(byte => byte)
  weights: List<Size> = ranked.map(byte => counts[byte])
  var escaped = total_count(weights)
  var best: List<Length> = [0], best_bits = 8 * escaped

  // The escape always gets a code, which leaves at most 255 for bytes.
  for rank in 0..min(weights.size, 255) {
    invariant escaped == weights[rank..].sum()
    invariant 1 <= best.size <= rank + 1 and (best == [0] or is_whole_code(best))

    escaped -= weights[rank]
    with_escape = (copy weights[..rank + 1]) + [escaped]
    lengths = limited_lengths(with_escape)
    var bits: Size = 0
    add_count(edit bits, 8 * escaped)
    for i, weight in with_escape { add_count(edit bits, weight * lengths[i]) }
    if bits < best_bits { (best, best_bits) = (lengths, bits) }
  }

  var chosen = Lengths { escape: best[best.size - 1], bytes: [0; 256] }
  for rank in 0..best.size - 1 {
    invariant room_for(chosen.bytes) == windows_for(best[..rank])
    invariant every later in rank..ranked.size { chosen.bytes[ranked[later]] == 0 }

    chosen.bytes[ranked[rank]] = best[rank]
  }

  chosen
}

// Either one symbol, or a package of two items from the level below.
data Item { weight: Size, is_symbol: Bool }

// Returns the lengths of an optimal prefix code with none over max_length, by package-merge.
fn limited_lengths(weights: [Size]) -> List<Length> {
  require 2 <= weights.size <= 1 << max_length
  claim result.size == weights.size and is_whole_code(result)
  claim never panics except [add_count]

  var lightest_first = List.filled_by(weights.size, i => i)
  lightest_first.sort_by(i => weights[i])
  symbols = lightest_first.map(i => Item { weight: weights[i], is_symbol: true })

  var levels: List<List<Item>> = [symbols]
  prove lightest_first.all_distinct(i => i) and every i in lightest_first { 0 <= i < weights.size }
  proof first_level(symbols)
  for level in 1..max_length {
    invariant levels.size == level and levels[0] == symbols
    invariant every items in levels { lists_symbols(items, symbols, symbols.size) }
    invariant every at in 1..level { rests_on(levels[at], levels[at - 1]) }
    invariant levels[level - 1].size >= 2 * weights.size - (512 >> level)

    prove 512 >> level == 2 * (512 >> (level + 1)) by { cases level }
    levels.push(next_level(symbols, levels[level - 1]))
  }

  // A symbol gains a bit at each level where it's among the items taken.
  var lengths: List<Length> = List.filled(weights.size, 0)
  var taken = 2 * weights.size - 2
  spec var growing = weights.size
  for level, items in reverse levels {
    invariant lengths.size == weights.size and 0 <= growing <= weights.size and taken >= 0
    invariant 2 * windows_for(lengths) == 512 + taken * (1 << level)
    invariant every rank in 0..growing { lengths[lightest_first[rank]] == max_length - level }
    invariant if level == 0 {
      taken == 0
    } else {
      taken <= levels[level - 1].size and symbols_in(levels[level - 1], taken) <= growing
    }

    symbols_taken = items[..taken].count(item => item.is_symbol)
    proof counts_symbols(items, taken)
    spec windows_before = windows_for(lengths)
    for done, i in lightest_first[..symbols_taken] {
      invariant lengths.size == weights.size
      invariant windows_for(lengths) == windows_before - done * (1 << level)
      invariant every rank in 0..symbols_taken {
        lengths[lightest_first[rank]] == max_length - level - Int(rank >= done)
      }

      prove (256 >> lengths[i]) - (256 >> (lengths[i] + 1)) == 1 << level by { cases level }
      lengths[i] += 1
    }

    spec growing = symbols_taken
    taken = 2 * (taken - symbols_taken)
  }

  proof none_is_empty(lengths)
  lengths
}

// Packages a level's items in pairs, and merges those with the symbols, lightest first.
fn next_level(symbols: [Item], below: [Item]) -> List<Item> {
  proved require are_sorted_symbols(symbols), lists_symbols(below, symbols, symbols.size)
  claim result.size == symbols.size + below.size / 2
  claim lists_symbols(result, symbols, symbols.size) and rests_on(result, below)
  claim never panics except [add_count]

  var items = List<Item>(), next = 0
  for pair in 0..below.size / 2 {
    // The items are the symbols and the packages so far, in order.
    invariant is_merged(items, symbols, below, next, pair)

    var weight = below[2 * pair].weight
    add_count(edit weight, below[2 * pair + 1].weight)
    while next < symbols.size and symbols[next].weight <= weight {
      invariant is_merged(items, symbols, below, next, pair)  // A lighter symbol keeps that.

      items.push(symbols[next])
      next += 1
    }

    proof adds_package(items, symbols, below, next, pair, weight)
    items.push(Item { weight, is_symbol: false })
  }

  proof adds_symbols(items, symbols, below, next, below.size / 2)
  items.extend(symbols[next..])
  items
}
