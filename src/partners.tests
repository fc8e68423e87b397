import ./samples

test "the companions of over an aisle of subjects have the plain counts" (seed: Int) {
  lines = samples.long_tail_lines(seed, 200, 150)
  index = samples.index_of(lines, 1, batch_lines: [7, 200][seed.floor_mod(2)])
  shared = samples.pair_counts(samples.baskets_in(index, lines))
  products = samples.all_products(index)
  subjects = products.reversed().map(product => Subject { product, min_count: 1 + product % 5 })
  for at, found in companions(index, subjects) {
    Subject { product: own, min_count } = subjects[at]
    counts = products.map(other => {
      pair = (max(own, other), min(own, other))
      (other, if other == own { Int(index.sales[own]) } else { shared.get(pair) else 0 })
    })

    expect found.map(each => (each.product, Int(each.evidence.both)))
      == counts.filter(((_, count)) => count >= min_count)
  }
}

test "partners beat chance, and go by lift, then by receipts and then by name" {
  lines: List<Text> = ["p,z,b,weak,even,bag", "p,z,B,é,weak,bag", "weak,even,bag", "bag"]
  index = samples.index_of(lines, 1)
  product = u32(try index.names.find("p"))
  all = companions(index, [Subject { product, min_count: 1 }])
  top = each(0, 2, 9)
  expected: List<Text> = ["z", "B", "b", "é", "weak"]
  expect strongest(index, product, all[0], top).map(partner => partner.name)
    == expected.first_items(top)
}
