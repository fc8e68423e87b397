import ./samples

test "a root's grid has a row for each of its baskets, and its frequent partners" (seed: Int) {
  lines = samples.long_tail_lines(seed, 300, 200)
  index = samples.index_of(lines, 3, batch_lines: [7, 300][seed.floor_mod(2)])
  baskets = samples.baskets_in(index, lines)
  products = List.filled_by(index.names.size, n => u32(n))
  asked = products.map(root => products[..root].filter(other => (root + other) % 3 != 0))
  crossed = Crossing.new(index, products, asked)
  for root in products.filter(product => product % 8 == 0) {
    rows = baskets.filter(basket => basket.has(root))
    (partners, grid) = crossed.grid_of(index, root)
    expect partners.map(each => each.product)
      == asked[root].filter(other => rows.count(basket => basket.has(other)) >= 3)
    for Partner { product, count, column } in partners {
      expect count == rows.count(basket => basket.has(product))
      for row, basket in rows {
        expect (grid.byte(column.strip, row) & column.bit != 0) == basket.has(product)
      }
    }
  }
}
