// Why package-merge always gives a complete code. A package comes after the symbols that are in it,
// so a symbol that's taken at one level is taken at every level above.

part of huffman

spec fn windows_for(lengths: [Length]) -> Int { lengths.sum(length => 256 >> length) }

spec fn is_whole_code(lengths: [Length]) -> Bool {
  windows_for(lengths) == 256 and every length in lengths { length > 0 }
}

// How many of the first items are symbols.
spec fn symbols_in(items: [Item], count: Int) -> Int {
  claim 0 <= result <= max(count, 0)

  if count <= 0 or count > items.size { return 0 }
  symbols_in(items, count - 1) + Int(items[count - 1].is_symbol)
}

spec fn are_sorted_symbols(symbols: [Item]) -> Bool {
  every at, item in symbols {
    item.is_symbol and every earlier in 0..at { symbols[earlier].weight <= item.weight }
  }
}

// Whether the items have so many of the symbols among them, in order.
spec fn lists_symbols(items: [Item], symbols: [Item], count: Int) -> Bool {
  symbols_in(items, items.size) == count and every at, item in items {
    if item.is_symbol { symbols.get(symbols_in(items, at)) == item }
  }
}

// Whether the packages among any first items can be opened, and hold no symbol that isn't among
// those.
spec fn rests_on(items: [Item], below: [Item]) -> Bool {
  every taken in 0..items.size + 1 { can_take(taken, symbols_in(items, taken), below) }
}

spec fn can_take(taken: Int, symbols: Int, below: [Item]) -> Bool {
  opened = 2 * (taken - symbols)
  opened <= below.size and symbols_in(below, opened) <= symbols
}

spec fn is_merged(items: [Item], symbols: [Item], below: [Item], next: Int, pairs: Int) -> Bool {
  (0 <= next <= symbols.size and items.size == next + pairs)
    and lists_symbols(items, symbols, next)
    and rests_on(items, below)
}

proof fn counts_symbols(items: [Item], count: Int) {
  require 0 <= count <= items.size
  claim symbols_in(items, count) == items[..count].count(item => item.is_symbol)

  if count > 0 { counts_symbols(items, count - 1) }
}

proof fn first_level(symbols: [Item]) {
  require are_sorted_symbols(symbols)
  claim every count in 0..symbols.size + 1 { symbols_in(symbols, count) == count }
  claim lists_symbols(symbols, symbols, symbols.size)
}

proof fn adds_symbols(items: [Item], symbols: [Item], below: [Item], next: Int, pairs: Int) {
  require are_sorted_symbols(symbols), is_merged(items, symbols, below, next, pairs)
  decreases symbols.size - next
  claim is_merged(items + symbols[next..], symbols, below, symbols.size, pairs)

  if next < symbols.size {
    adds_symbols(items + [symbols[next]], symbols, below, next + 1, pairs)
  }
}

proof fn adds_package(
  items: [Item],
  symbols: [Item],
  below: [Item],
  next: Int,
  pairs: Int,
  weight: Size,
) {
  spec package = Item { weight, is_symbol: false }

  require are_sorted_symbols(symbols), is_merged(items, symbols, below, next, pairs)
  require lists_symbols(below, symbols, symbols.size), 0 <= pairs, 2 * pairs + 2 <= below.size
  require below[2 * pairs].weight <= weight, below[2 * pairs + 1].weight <= weight
  require next == symbols.size or symbols[next].weight > weight

  claim is_merged(items + [package], symbols, below, next, pairs + 1)
}

// A code of no bits would leave no room for a second one.
proof fn none_is_empty(lengths: [Length]) {
  claim windows_for(lengths) >= lengths.size + if lengths.has(0) { 255 } else { 0 }

  if lengths.size > 0 { none_is_empty(lengths[..lengths.size - 1]) }
}
