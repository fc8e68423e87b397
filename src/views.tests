import ./samples

test "a product's bitmap is the same whether or not it was asked for" (seed: Int) {
  index = samples.index_of(samples.long_tail_lines(seed, 600, 50), 1, batch_lines: 70)
  products = samples.all_products(index)
  requests = products[..3].map(root => Request { root, products: Set.of(products) })
  var roots = List<Product>()
  each_view(index, requests, 0, view => {
    roots.push(view.root)
    bare = View { ..view, bitmaps: Map() }
    for product in products {
      expect bare.bitmap_of(product, index) == view.bitmaps[product]
    }
  })

  expect roots == [0, 1, 2]
}
