import ./samples

test "the companions of over an aisle of hosts have the plain counts" (seed: Int) {
  lines = samples.long_tail_lines(seed, 200, 150)
  index = samples.index_of(lines, 1, batch_lines: [7, 200][seed.floor_mod(2)])
  shared = samples.pair_counts(samples.baskets_in(index, lines))
  products = samples.all_products(index)
  hosts = products.reversed().map(product => Host { product, min_count: 1 + product % 5 })
  for at, found in find(index, hosts) {
    Host { product: own, min_count } = hosts[at]
    counts = products.map(other => {
      pair = (max(own, other), min(own, other))
      (other, if other == own { Int(index.sales[own]) } else { shared.get(pair) else 0 })
    })

    expect found.map(each => (each.product, Int(each.evidence.both)))
      == counts.filter(((_, count)) => count >= min_count)
  }
}
