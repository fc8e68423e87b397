import ./samples

test "frequent products are ranked by their sales, and then by name" {
  index = samples.index_of(["tea,jam,ham", "egg", "tea,ham", "jam,tea"], 2)
  expect index.receipt_count == 4
  expect index.names == ["tea", "ham", "jam"] and index.sales == [3, 2, 2]
}

test "a hidden product isn't indexed, though its receipts count" {
  input = samples.input_of(["bag,tea", "bag", "Bag,bag,tea"], batch_lines: each(1, 3))
  index = Index.new(input, 1, hidden: Set.of(["bag", "unsold"]))
  expect index.receipt_count == 3
  expect index.names == ["tea", "Bag"] and index.sales == [2, 1]
}

fn expect_baskets(lines: [Text], min_count: Int) {
  index = samples.index_of(lines, min_count, batch_lines: 7)
  for product, name in index.names {
    var listed = List<Int>(), earlier = 0
    for shelf in index.shelves {
      listed.append(shelf.baskets_of(product).map(basket => earlier + basket))
      earlier += shelf.size
    }

    expect listed == List.filled_by(lines.size, n => n).filter(n => lines[n].split(',').has(name))
  }
}

test "each product lists just the baskets that it's in" (seed: Int, count: u8) {
  expect_baskets(samples.random_lines(seed, count), 3)
}

test "baskets of every size are listed" {
  expect_baskets(
    List.filled_by(50, size => List.filled_by(size, n => "{n * 37 % 53}").reversed().join(",")),
    1,
  )
}

test "only the last of some products with the same baskets is a root" {
  index = samples.index_of(["a,b,c,d", "a,b,c", "d,e"], 1, batch_lines: each(1, 3))
  expect index.names == ["a", "b", "c", "d", "e"] and index.roots() == [2, 3, 4]
}

test "two bundles get a root each, though they share a receipt and their names alternate" {
  index = samples.index_of(["a,b,c,d,e,f", "a,c,e", "b,d,f"], 1)
  expect index.roots() == [4, 5]
}

// Bit n of a product's pattern says whether it's on receipt n.
test "each set of receipts has one root, which is the last product on just those" (
  patterns: List<u8>,
) {
  products = List.filled_by(patterns.size, n => n)
  lines = List.filled_by(4, line => {
    products.filter(n => (patterns[n] >> line) & 1 == 1).map(n => "{n}").join(",")
  })

  index = samples.index_of(lines, 1, batch_lines: each(1, 2, 4))
  holders = index.names.map(name => lines.map(line => line.split(',').has(name)))
  expect index.roots()
    == samples.all_products(index).filter(n => not holders[n + 1..].has(holders[n]))
}
