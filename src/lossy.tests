import ./samples

fn all_roots(index: Index) -> List<Product> {
  samples.all_products(index).filter(product => product > staple_count)
}

test "no frequent pair is missed, in one span or in many, however little room there is" (
  seed: Int,
) {
  room: Size? = each(none, 0, 400)
  lines = samples.long_tail_lines(seed, 300, 200)
  min_count = [1, 3, 9, 12, 20][seed.floor_mod(5)]
  index = samples.index_of(lines, min_count, batch_lines: 25)
  mates = Map.of_pairs(likely_mates(index, all_roots(index), room))
  frequent = samples.pair_counts(samples.baskets_in(index, lines))
    .filter_map((pair, count) => if count >= min_count and pair.1 >= staple_count {
      pair
    } else {
      none
    })

  for (product, better) in frequent { expect mates[product].has(better) }
  for product, list in mates {
    expect list == Set.of(list).keys().sorted() and list.all(mate => mate < product)
  }

  // One span is exact. With no room, it comes to that if any pair is above an allowance.
  if spans_of(index, first_length(index)).size == 1 or room == 0 {
    expect mates.values().sum(list => list.size) == frequent.size
  }
}

test "a pair is found whether it's spread evenly or all in one span" {
  // The others make a and b sell worse than any staple.
  filler = List.filled_by(300, n => "{n}").join(",")
  is_spread = each(true, false)
  lines = List<Text>.filled_by(96, n => {
    if (is_spread and n % 3 == 0) or (not is_spread and n >= 64) { "a,b" } else { filler }
  })

  index = samples.index_of(lines, 32, batch_lines: 12)
  expect spans_of(index, first_length(index)).size == 4
    and likely_mates(index, [301]) == [(301, [300])]
}

test "a pair is found among more products than there are tags" {
  set_time_limit(120s)
  count = staple_count + tag_count + 5
  lines = List.filled_by(count, n => "{n}") + ["y,z"]
  index = samples.index_of(lines, 1, batch_lines: 30_000)
  expect likely_mates(index, [u32(count + 1)])[0].1.has(u32(count))
}

test "a few receipts with the whole catalog don't make every pair likely" {
  set_time_limit(120s)
  catalog = List.filled_by(1000, n => "{n}")
  lines = catalog.repeat(40) + List.filled(20, catalog.join(","))
  index = samples.index_of(lines, 40, batch_lines: 4000)
  expect likely_mates(index, all_roots(index)).sum(((_, mates)) => mates.size) == 0
}
