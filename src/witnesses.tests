import random
import ./samples

test "each request gets its longest receipts, with all of their products" (seed: Int) {
  var rng = random.new(seed)
  lines = samples.long_tail_lines(seed, 200, 100)
  index = samples.index_of(lines, 1, batch_lines: [7, 200][rng.below(2)])
  baskets = samples.baskets_in(index, lines)
  requests =
    samples.all_products(index).map(product => Wanted { product, lacking: u32(rng.below(9)) })
  most = rng.between(1, 4)
  found = Witnesses.new(index, requests, most)
  for at, wanted in requests {
    all = baskets.filter(basket => basket.has(wanted.product) and not basket.has(wanted.lacking))
    expect found.of(at).map(products => products.list())
      == all.sorted_by(basket => -basket.size).first_items(most)
  }
}
