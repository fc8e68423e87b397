// Each line gets a field with no product at its end, so that an empty one is a line too.
fn deliver(edit sorter: Sorter, lines: [List<u8>], edit sales: [u32], edit rack: Rack) {
  purchases = lines.flat_map(line => {
    line.map(product => purchase_of(u32(product % sales.size))) + [nothing | ends_line]
  })

  for chunk in purchases.chunks(37) { sorter.add(chunk, sales.size) }
  sorter.deliver(edit sales, edit rack)
}

test "a shelf lists each basket once for each of its products" (
  earlier: List<List<u8>>,
  lines: List<List<u8>>,
  most: u8,
) {
  product_count = 1 + most % 40
  plain = List.filled_by(product_count, product => {
    List
      .filled_by(lines.size, n => u16(n))
      .filter(n => lines[n].any(p => p % product_count == product))
  })

  var sorter = Sorter.new(none)
  var other_sales = [u32(0); 7]
  var sales = List.filled(product_count, u32(0))
  var rack = Rack.new()
  deliver(edit sorter, earlier, edit other_sales, edit rack)
  deliver(edit sorter, lines, edit sales, edit rack)
  expect sales == plain.map(list => u32(list.size))

  // It's asked for the products backward, after two that it doesn't have.
  var wanted: List<u32?> = [none, u32(product_count)]
  for product in reverse 0..product_count { wanted.push(u32(product)) }
  shelf = rack.into_shelves(wanted)[1]
  expect shelf.size == lines.size and shelf.baskets_of_range(0, 2).is_empty()
  expect List.filled_by(product_count, n => shelf.baskets_of(2 + n).list()) == plain.reversed()
}

test "a full shelf keeps its last basket" {
  var sorter = Sorter.new(none), sales = [u32(0)]
  sorter.add(List.filled(capacity, purchase_of(0) | ends_line), 1)
  var rack = Rack.new()
  sorter.deliver(edit sales, edit rack)
  shelf = rack.into_shelves([0])[0]
  expect shelf.size == capacity and shelf.baskets_of(0) == List.filled_by(capacity, n => u16(n))
}

test "a product that isn't listed has its purchases counted, and no baskets" (
  lines: List<List<u8>>,
) {
  var sorter = Sorter.new(1), sales = [u32(0); 2]
  var rack = Rack.new()
  deliver(edit sorter, lines, edit sales, edit rack)
  shelf = rack.into_shelves([0, 1])[0]
  with_first = List.filled_by(lines.size, n => u16(n)).filter(n => lines[n].any(p => p % 2 == 0))
  expect shelf.baskets_of(0) == with_first and shelf.baskets_of(1).is_empty()
  expect sales[0] == with_first.size and sales[1] == lines.flatten().count(p => p % 2 == 1)
}
