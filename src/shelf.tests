// Each line gets a field with no product at its end, so that an empty one is a line too.
fn deliver(edit sorter: Sorter, lines: [List<u8>], product_count: Size) -> Delivery {
  purchases = lines.flat_map(line => {
    line.map(product => purchase_of(u32(product % product_count))) + [nothing | ends_line]
  })

  sorter.sort(purchases, product_count)
}

test "a shelf lists each basket once for each of its products" (
  earlier: List<List<u8>>,
  lines: List<List<u8>>,
  most: u8,
) {
  product_count = 1 + most % 40
  plain = List.filled_by(product_count, product => {
    List
      .filled_by(lines.size, n => u16(n))
      .filter(n => lines[n].any(p => p % product_count == product))
  })

  var sorter = Sorter.new(), sales = List.filled(product_count, u32(0))
  _ = deliver(edit sorter, earlier, 7)
  delivery = deliver(edit sorter, lines, product_count)
  delivery.count_sales(edit sales)
  expect sales == plain.map(list => u32(list.size))

  // It's asked for the products backward, after two that it doesn't have.
  var wanted: List<u32?> = [none, u32(product_count)]
  for product in reverse 0..product_count { wanted.push(u32(product)) }
  shelf = Shelf.new(delivery, wanted)
  expect shelf.size == lines.size and shelf.baskets_of_range(0, 2).is_empty()
  expect List.filled_by(product_count, n => shelf.baskets_of(2 + n).list()) == plain.reversed()
}

test "a full shelf keeps its last basket" {
  var sorter = Sorter.new()
  shelf = Shelf.new(sorter.sort(List.filled(capacity, purchase_of(0) | ends_line), 1), [0])
  expect shelf.size == capacity and shelf.baskets_of(0) == List.filled_by(capacity, n => u16(n))
}
