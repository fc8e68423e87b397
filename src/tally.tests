import random
import ./samples

test "any set of products gets its plain count" (seed: Int) {
  var rng = random.new(seed)
  lines = samples.long_tail_lines(seed, 300, 200)
  index = samples.index_of(lines, 1, batch_lines: [7, 300][rng.below(2)])
  baskets = samples.baskets_in(index, lines)
  sets = baskets.map(basket => rng.sample(basket, rng.between(1, min(basket.size, 5))).sorted())
  tally = count_all(index, Set.of(sets), [0, 2000, 1 << 20][rng.below(3)])
  for set in sets {
    expect tally[set] == baskets.count(basket => set.all(product => basket.has(product)))
  }
}

test "a set's baskets can take several tiles" {
  lines: List<Text> = ["a,b,c", "a,c", "b,c", "a,b", "a,b"]
  index = samples.index_of(lines.repeat(12_000), 1, batch_lines: 25_000)
  sets: List<List<Product>> = [[2], [0, 2], [0, 1, 2]]
  tally = count_all(index, Set.of(sets), 0)
  expect sets.map(set => tally[set]) == [36_000, 24_000, 12_000]
}
