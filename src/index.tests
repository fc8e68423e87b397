import ./samples

test "frequent products are ranked by their sales, and then by name" {
  index = samples.index_of(["tea,jam,ham", "egg", "tea,ham", "jam,tea"], 2)
  expect index.receipt_count == 4
  expect index.names == ["tea", "ham", "jam"] and index.sales == [3, 2, 2]
}

fn expect_baskets(lines: [Text], min_count: Int) {
  index = samples.index_of(lines, min_count, batch_lines: 7)
  products = List.filled_by(index.names.size, product => u32(product))
  baskets = lines.map(line => products.filter(product => line.split(',').has(index.names[product])))
  for product in products {
    listed = List.filled_by(index.sales[product], number => index.basket(product, number).list())
    expect listed == baskets.filter(basket => basket.has(product))
  }
}

test "each product lists just the baskets that it's in" (seed: Int, count: u8) {
  expect_baskets(samples.random_lines(seed, count), 3)
}

test "baskets of every size are sorted" {
  expect_baskets(
    List.filled_by(50, size => List.filled_by(size, n => "{n * 37 % 53}").reversed().join(",")),
    1,
  )
}

test "gathered baskets are cut off after the product, however long or many they are" {
  names = List.filled_by(40, n => n.zero_pad(2))
  count = gather_size + 1
  index = samples.index_of(List.filled(count, names.join(",")), 1, batch_lines: count)
  for product in [u32(0), 15, 16, 31, 32, 39] {
    var gathered = List<Product>()
    index.gather(product, some_more => gathered.extend(some_more))
    expect gathered == List.filled_by(product + 1, n => u32(n)).repeat(count)
  }
}
