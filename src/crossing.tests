import ./samples

test "a root's grid has a row for each of its baskets, and its frequent mates" (seed: Int) {
  lines = samples.long_tail_lines(seed, 300, 200)
  index = samples.index_of(lines, 3, batch_lines: [7, 300][seed.floor_mod(2)])
  baskets = samples.baskets_in(index, lines)
  products = samples.all_products(index)
  asked = products.map(root => products[..root].filter(other => (root + other) % 3 != 0))
  likely = asked.map(mates => Likely { mates })
  var crossed = Crossing.new(index.shelves)
  crossed.cross(index.shelves, products[..9], likely)
  crossed.cross(index.shelves, products, likely)
  for root in products.filter(product => product % 8 == 0) {
    rows = baskets.filter(basket => basket.has(root))
    (mates, grid) = crossed.grid_of(root, likely[root], 3)
    expect mates.map(each => each.product)
      == asked[root].filter(other => rows.count(basket => basket.has(other)) >= 3)
    for Mate { product, count, column } in mates {
      expect count == rows.count(basket => basket.has(product))
      for row, basket in rows {
        expect (grid.byte(column.strip, row) & column.bit != 0) == basket.has(product)
      }
    }
  }
}

test "baskets with fewer than two mates are left out if their counts are known" {
  index = samples.index_of(["a,b,c", "a,c", "b,c", "c", "a,b", "a,b", "a,b"], 1)
  likely = Likely { mates: [0, 1], counts: [2, 2] }
  var crossed = Crossing.new(index.shelves)
  crossed.cross(index.shelves, [2], List.filled(3, likely))
  (mates, grid) = crossed.grid_of(2, likely, 1)
  expect mates.map(each => each.count) == [2, 2]
  expect grid.strip(0) == [u8(3)].list() + List.filled(block_rows - 1, u8(0))
}
