import ../coding/code_table { CodeTable }

fn counts_of(first_counts: [Size]) -> [Size; 256] {
  var counts: [Size; 256] = [0; 256]
  for byte, count in first_counts { counts[byte] = count }
  counts
}

fn bits_spent(counts: [Size; 256]) -> i128 {
  made = CodeTable.of(best_lengths(counts)) else panic("the code isn't complete")
  made.bits_for(counts)
}

// Tries every way to fit codes of rising lengths for these falling weights into some of the 256
// windows. Returns none if there's no way.
fn fewest_bits(weights: [Size], shortest: Int, room: Int) -> Int? {
  weight = weights.first() else return 0
  var totals = List<Int>()
  for length in shortest..=8 {
    if (256 >> length) > room { continue }
    rest = fewest_bits(weights[1..], length, room - (256 >> length)) else continue
    totals.push(weight * length + rest)
  }

  totals.min()
}

test "commoner bytes get shorter codes" {
  lengths = best_lengths(counts_of([10, 80, 0, 20]))
  expect lengths.bytes[..4] == [3, 1, 0, 2] and lengths.escape == 3
}

test "a byte that never changes takes one bit" {
  expect bits_spent(counts_of([0, 0, 1000])) == 1000
}

test "with no counts or even counts, bytes stand for themselves" {
  expect best_lengths([each(0, 7); 256]).escape == 0
}

test "rare bytes are escaped to make room for a common one" {
  var counts: [Size; 256] = [1; 256]
  counts[9] = 10_000
  expect bits_spent(counts) == 10_000 + 255 * 9
}

test "any counts give a complete code that's no worse than plain bytes" (seen: List<(u8, u32)>) {
  var counts = counts_of([])
  for (byte, count) in seen { counts[byte] += count }
  expect bits_spent(counts) <= 8 * counts.sum()
}

// Weights that are far apart make the limit on lengths matter.
type Magnitude = Int where 0 <= it <= 24
type ScaledWeights = List<(u8, Magnitude)> where 2 <= it.size <= 10

test "package-merge is as good as a search of every code" (scaled: ScaledWeights) {
  expect_optimal(scaled.map(((digits, magnitude)) => Int(digits) << magnitude))
}

test "package-merge is optimal where plain Huffman codes would be too long" {
  expect_optimal(List.filled_by(11, i => 3.pow(i)))
}

fn expect_optimal(weights: [Size]) {
  var bits = 0, room = 0
  for i, length in limited_lengths(weights) {
    bits += weights[i] * length
    room += 256 >> length
  }

  expect room == 256
  expect fewest_bits(weights.sorted().reversed(), 1, 256) == bits
}
