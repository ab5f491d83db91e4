// Adds up counts of the samples' bytes. Those fit in memory, so a sum can't overflow, but that
// isn't proved. Such sums are made here, so that a claim about panics can leave out just them.

pub inline fn add_count(edit total: Size, count: Int) { total += count }

pub inline fn total_count(counts: [Size]) -> Size {
  claim result == counts.sum()

  var total: Size = 0
  for count in counts { add_count(edit total, count) }
  total
}
