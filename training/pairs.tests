test "a reused tally agrees with a Map" (rounds: [List<Pair>; 2]) {
  var tally = Tally.new()
  for added in [rounds[0], rounds[0] + rounds[1] + rounds[1]] {
    var expected = Map<Pair, Int>()
    for pair in added {
      tally.add(pair)
      expected.increment(pair)
    }

    counts = tally.drain()
    expect counts == expected.map((pair, count) => PairCount { pair, count })
    for byte, total in byte_counts(counts) {
      expect total == added.count(pair => pair.byte == byte)
    }
  }
}
