// Makes the histograms on which the clustering's bounds are likeliest to be too high.

import random { Rng }

import ../training/histogram { Histogram }

// The largest total that fits in a tile.
const tile_limit = (1 << 30) - 1

// Histograms that are nearly alike, so that their merges nearly tie and their bounds are tight.
pub fn family(edit rng: Rng, size: Size) -> List<Histogram> {
  shapes = [random_shape(edit rng), random_shape(edit rng)]
  usual_total = random_total(edit rng)
  List.filled_by(size, _ => {
    shape = shapes[Int(rng.chance(0.2))]
    total = if rng.chance(0.7) { usual_total } else { random_total(edit rng) }
    first = if rng.chance(0.9) { 0 } else { rng.below(256) }
    whole = shape.sum()
    var counts: [Size; 256] = [0; 256]
    for rank, share in shape { counts[(first + rank) % 256] = total * share / whole }

    // What was lost to rounding goes to any one byte, and so may a few more.
    missing = total - counts.sum() + if rng.chance(0.2) { rng.below(3) } else { 0 }
    counts[(first + rng.below(shape.size)) % 256] += missing
    Histogram.of(counts)
  })
}

// Each byte's share. The widths are on both sides of those at which a search changes its method.
fn random_shape(edit rng: Rng) -> List<Size> {
  width = rng.choice([1, 2, 3, 4, 12, 13, 16, 17, 127, 128, 256]) else never
  spread = rng.choice([1, 2, 1000]) else never
  var shares: List<Size> = List.filled_by(width, _ => 1 + rng.below(spread))

  // An estimate changes its formula where one byte has just half of the counts.
  rest = shares[1..].sum()
  shares[0] =
    max(rng.choice([shares[0], shares[0], rest - 1, rest, rest + 1, 999 * rest]) else never, 1)

  // A loose bound is tightest if no two bytes share a band.
  if width > 16 or rng.chance(0.5) { return shares }
  List.filled_by(16 * width, byte => if byte % 16 == 0 { shares[byte / 16] } else { 0 })
}

// Favors totals that reach a tile's limit, alone or once merged, and those that an F32 has to
// round.
fn random_total(edit rng: Rng) -> Size {
  match rng.below(6) {
    0 => tile_limit
    1 => tile_limit / rng.between(2, 4)
    2 => (1 << 24) + rng.below(4)
    3 => rng.between(tile_limit / 2, tile_limit)
    else => rng.below(2 << rng.below(30))
  }
}
