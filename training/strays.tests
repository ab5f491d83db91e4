import random

// Each body is different, and is added so many times.
fn reach_of(sizes: [Size], sample_count: Size, times: Size = 1) -> Size {
  var rng = random.new(1), all = Bodies.new(1)
  different = sizes.map(size => rng.bytes(size))
  for _ in 0..times {
    for body in different { all.add(body) }
  }

  reach(all, sample_count)
}

const usual: List<Size> = List.filled(20, 10)

test "a stray is over 32 bytes longer than the rest of its kind, if there are any" {
  expect reach_of(usual + [42], 100_000) == 42
  expect reach_of(usual + [43], 100_000) == 10
  expect reach_of([900, 42] + usual, 100_000) == 42
  expect reach_of([32], 100_000) == 32
  expect reach_of([33], 100_000) == 0
  expect reach_of([], 100_000) == 0
}

test "strays are at most 1 in 2,500 samples, counting their copies" {
  expect reach_of([900], 2499) == 900
  expect reach_of([900], 2500) == 0
  expect reach_of(usual + [900], 100_000, times: 40) == 10
  expect reach_of(usual + [900], 100_000, times: 41) == 900
}

test "nine different long bodies are regular, however many samples there are" {
  expect reach_of(usual + List.filled(8, 900), 1 << 40) == 10
  expect reach_of(usual + List.filled(9, 900), 1 << 40) == 900
}

type BodySize = Size where 20 <= it <= 120
type Times = Size where 1 <= it <= 3

test "that holds in any order, as a sort of all the sizes shows" (
  sizes: List<BodySize>,
  allowed: u8,
  times: Times,
) {
  sorted = sizes.sorted().reversed()
  rest = sorted.get(min(allowed % 32 / times, 8)) else 0
  expect reach_of(sizes, 2500 * Int(allowed % 32), times)
    == (sorted.first_where(size => size <= rest + 32) else 0)
}
