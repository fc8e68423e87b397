import random
import ./samples

// Here a set of products is a number, with a bit for each. Some products are on the same receipts
// as another, or on all of its receipts.
test "a rival is found just when some choice of the given products is one" (seed: Int) {
  var rng = random.new(seed), counts = List.filled(1 << 9, 0)
  leaders = List.filled_by(9, product => if rng.chance(0.3) { rng.below(9) } else { product })
  lines = List.filled_by([20, 60, 400][rng.below(3)], number => {
    chance = if number == 0 { 1.0 } else { [0.2, 0.5, 0.8][rng.below(3)] }
    bought = List.filled_by(9, _ => rng.chance(chance))
    products = List.filled_by(9, n => n).filter(n => bought[leaders[n]] or (n > 5 and bought[n]))
    products.map(product => "{product}").join(",")
  })

  index = samples.index_of(lines, 1)
  for basket in samples.baskets_in(index, lines) {
    bits = basket.sum(product => 1 << product)
    for set in 0..counts.size { counts[set] += Int(set & bits == set) }
  }

  sets = List.filled_by(40, _ => rng.sample(List.filled_by(9, n => u32(n)), rng.between(2, 9)))
  sorted = sets.map(set => set.sorted())
  var doubts = List<Doubt>(), expected = List<Bool>()
  for at, set in sets {
    (all, subject, suggested) = (set.sum(product => 1 << product), 1 << set[0], 1 << set[1])
    (both, given) = (counts[all], counts[all - suggested])
    evidence = Evidence { given: u32(given), suggested: u32(counts[suggested]), both: u32(both) }
    doubts.push(Doubt { subject: set[0], products: sorted[at], product: set[1], evidence })
    expected.push(any fewer in 1..counts.size {
      fewer & (all - subject - suggested) == fewer
        and counts[fewer + suggested] > both
        and 10 * both * counts[fewer] < 11 * counts[fewer + suggested] * given
    })
  }

  for few in [0, 3, 7] {
    expect have_rivals(index, doubts, [0, 1 << 20][rng.below(2)], few) == expected
  }
}
