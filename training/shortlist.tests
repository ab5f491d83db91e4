test "the front is the cheapest merge that's left, or a bound on it" (steps: List<(u8, Bool)>) {
  var list = Shortlist.new(), all = List<Entry>()
  for partner, (cost, is_added) in steps {
    if is_added or partner < 12 {
      entry = Entry { cost: cost % 16, partner: u32(partner), is_exact: true }
      list.add(entry)
      all.push(entry)
    } else {
      list.retain(entry => entry.cost % 3 != cost % 3)
      all.retain(entry => entry.cost % 3 != cost % 3)
    }

    expect not all.any(entry => entry.is_before(list.front()))
    expect list.is_empty() or all.has(list.front())
  }
}
