import random { Rng }
import ./index { Product }
import ./samples
import ./strength { Evidence }

// Here a set of products is a number, with a bit for each. The products have to be 0 up to `size`.
fn expect_plain_rivals(edit rng: Rng, lines: [Text], size: Size, doubt_sizes: [Size]) {
  index = samples.index_of(lines, 1)
  var counts = List.filled(1 << size, 0)
  for basket in samples.baskets_in(index, lines) {
    counts[basket.sum(product => 1 << product)] += 1
  }

  for product in 0..size {
    for set in 0..counts.size {
      if set & (1 << product) == 0 { counts[set] += counts[set + (1 << product)] }
    }
  }

  var sets = List<List<Product>>()
  for each in doubt_sizes {
    sets.push(rng.sample(List.filled_by(size, n => u32(n)), each))
  }

  sorted = sets.map(set => set.sorted())
  var doubts = List<Doubt>(), expected = List<Int>()
  for at, set in sets {
    (all, subject, suggested) = (set.sum(product => 1 << product), 1 << set[0], 1 << set[1])
    (both, given) = (counts[all], counts[all - suggested])
    evidence = Evidence { given: u32(given), suggested: u32(counts[suggested]), both: u32(both) }
    doubts.push(Doubt { id: at, subject: set[0], products: sorted[at], product: set[1], evidence })
    has_rival = any fewer in 1..counts.size {
      fewer & (all - subject - suggested) == fewer
        and counts[fewer + suggested] > both
        and 10 * both * counts[fewer] < 11 * counts[fewer + suggested] * given
    }

    if not has_rival { expected.push(at) }
  }

  for (most_to_count, most_without_guesses) in [(0, 20), (3, 20), (7, 20), (0, 0), (2, 4)] {
    cutoffs = Cutoffs { most_to_count, most_without_guesses }
    standing = unrivaled(index, doubts, [0, 1 << 20][rng.below(2)], cutoffs)
    expect standing.map(doubt => doubt.id) == expected
  }
}

// Some products are on the same receipts as another, or on all of its receipts.
test "a rival is found just when some choice of the given products is one" (seed: Int) {
  var rng = random.new(seed)
  leaders = List.filled_by(9, product => if rng.chance(0.3) { rng.below(9) } else { product })
  lines = List.filled_by([20, 60, 400][rng.below(3)], number => {
    chance = if number == 0 { 1.0 } else { [0.2, 0.5, 0.8][rng.below(3)] }
    bought = List.filled_by(9, _ => rng.chance(chance))
    products = List.filled_by(9, n => n).filter(n => bought[leaders[n]] or (n > 5 and bought[n]))
    products.map(product => "{product}").join(",")
  })

  doubt_sizes = List<Size>.filled_by(40, _ => rng.between(2, 9))
  expect_plain_rivals(edit rng, lines, 9, doubt_sizes)
}

// Most of the order's products are seldom missing. A few are only on the first receipts, and on
// some of the others, so a suggestion can come true far more often than its rivals do.
test "so it is in a standing order, among other receipts" (seed: Int) {
  var rng = random.new(seed)
  usual = [0.8, 0.9, 0.97][rng.below(3)]
  chances = List.filled_by(14, n => if n < 10 { usual } else { [0.0, 0.6, 0.8, 0.85][n - 10] })
  lines = List.filled_by([30, 100, 300][rng.below(3)], number => {
    share = if rng.chance(0.2) { 0.3 } else { 1.0 }
    products = List.filled_by(14, n => n).filter(n => number < 3 or rng.chance(share * chances[n]))
    products.map(product => "{product}").join(",")
  })

  expect_plain_rivals(edit rng, lines, 14, List.filled(12, 14) + [13, 13, 12])
}
