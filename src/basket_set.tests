import random

fn BasketSet.numbers(self) -> List<u32> {
  match @members {
    :list(numbers) => numbers
    :bitmap(words) => to_list(words, @count)
  }
}

test "a set becomes a bitmap once it's dense" {
  expect BasketSet.of_list([64], 65).members == :list([64])
  expect BasketSet.of_list([63], 64).members == :bitmap([1 << 63])
  expect BasketSet.of_list([0, 64], 65).members == :bitmap([1, 1])
}

test "lists and bitmaps intersect as plain lists do" (seed: Int, min_count: u8) {
  var rng = random.new(seed)
  universe = u32([1, 63, 64, 65, 1000, 6000][rng.below(6)])

  // The sets all favor the same baskets, so that even the sparse ones overlap.
  weights = List.filled_by(universe, _ => if rng.chance(0.01) { 200.0 } else { 1.0 })
  everything = List.filled_by(universe, number => u32(number))
  lists = [0.001, 0.003, 0.005, 0.02, 0.5, 1.0]
    .map(density => everything.filter(number => rng.float() < density * weights[number]))
    .sorted_by(list => list.size)
  sets = lists.map(list => BasketSet.of_list(list, universe))
  plain_sets = lists.map(list => Set.of(list))
  for first, set in sets {
    results = set.intersect_each(sets[first..], min_count)
    expect results.size == sets.size - first
    for at, common in results {
      expected = lists[first].filter(number => plain_sets[first + at].has(number))
      expect (common is none) == (expected.size < min_count)
      found = common else continue
      expect found.count == expected.size
      if set.members is :list(numbers) {
        expect found.universe == numbers.size and found.numbers().map(n => numbers[n]) == expected
      } else {
        expect found.universe == universe and found.numbers() == expected
      }
    }
  }
}
