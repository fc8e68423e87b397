import ./samples

test "no frequent pair is missed, with a staple or without" (seed: Int) {
  lines = samples.long_tail_lines(seed, 300, 200)
  min_count = [1, 3, 9, 12, 20][seed.floor_mod(5)]
  index = samples.index_of(lines, min_count, batch_lines: 25)
  likely = likely_mates(index, samples.all_products(index))
  mates = likely.map(each => each.mates)
  plain = samples.pair_counts(samples.baskets_in(index, lines))
  frequent = plain.filter_map((pair, count) => if count >= min_count { pair } else { none })
  for (product, better) in frequent { expect mates[product].has(better) }
  for product, list in mates {
    expect list == Set.of(list).keys().sorted() and list.all(mate => mate < product)
    for at, count in likely[product].counts { expect plain.get((u32(product), list[at])) == count }
  }
}
