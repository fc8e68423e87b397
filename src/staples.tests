import ./samples

test "an aisle's counts are those of a plain list" (seed: Int) {
  lines = samples.long_tail_lines(seed, 200, 100)
  index = samples.index_of(lines, 1)
  plain = samples.pair_counts(samples.baskets_in(index, lines))
  roots = samples.all_products(index)
  aisle = seed.floor_mod(2)
  for root, counts in count_aisle(index, aisle, roots) {
    for better in aisle * aisle_size..min((aisle + 1) * aisle_size, root) {
      expect counts[better % aisle_size] == (plain.get((u32(root), u32(better))) else 0)
    }
  }
}
