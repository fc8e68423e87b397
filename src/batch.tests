import ./shelf { Shelf }

// Returns each receipt as its products' names, with a + between them. They're in the order that the
// whole text first has them in.
fn receipts_in(text: [u8]) -> List<Text> {
  batch = Batch.parse(text)
  everything = List<u32?>.filled_by(batch.names.count(), product => u32(product))
  receipts = batch.deliveries.flat_map(delivery => {
    shelf = Shelf.new(delivery, everything)
    var baskets = List.filled(shelf.size, List<Text>())
    for product in 0..everything.size {
      name = batch.names.spelling(product).utf8_lossy()
      for basket in shelf.baskets_of(product) { baskets[basket].push(name) }
    }

    baskets.filter(names => not names.is_empty()).map(names => names.join("+"))
  })

  expect batch.receipt_count == receipts.size
  receipts
}

test receipts_in {
  ""                                  => []
  "tea,jam\ntea"                      => ["tea+jam", "tea"]
  " rye bread ,\tcafé \r\n"           => ["rye bread+café"]
  "\n , ,\r\ntea,,jam,\n\n"           => ["tea+jam"]
  "tea*2,jam * 0.75,ham*-1,egg*0\r\n" => ["tea+jam+ham+egg"]
  "tea,jam,tea*3, tea\ntea\n"         => ["tea+jam", "tea"]
  "5* brandy*1,12\" pizza,Tea,tea"    => ["5* brandy+12\" pizza+Tea+tea"]
}

test "a bad line is refused, with its number" {
  expect Batch.parse(['a', '\n', 0xff]) fails BadLine { line: 2, problem: :not_utf8 }
  expect Batch.parse("\n\ntea\tjam\n") fails BadLine { line: 3, problem: :unprintable }
  expect Batch.parse("tea\n\u{feff}tea") fails BadLine { line: 2, problem: :unprintable }
  expect Batch.parse("\"milk, whole\"") fails BadLine { line: 1, problem: :quoted }
  expect Batch.parse("tea, *2") fails BadLine { line: 1, problem: :no_name }
  for quantity in ["", "x", "-", ".", "1-", "1.2.3", "1 2"] {
    expect Batch.parse("tea*{quantity},jam") fails BadLine { line: 1, problem: :bad_quantity }
  }
}

table Item | text: Str {
  short    | "a"
  barcode  | "5000112637922"
  long     | "organic whole milk 1 litre"
  longer   | "organic whole milk 2 litres"
}

test "a receipt counts once for a product, whatever the quantities" (
  lines: List<List<(Item, u16?)>>,
) {
  var text = "", expected = List<Text>(), seen = List<Text>()
  for line in lines {
    var bought = List<Text>()
    for (item, quantity) in line {
      text.add(if quantity is some(n) { "{item.text}*{n}," } else { "{item.text}," })
      bought.push_unique(item.text)
      seen.push_unique(item.text)
    }

    text.add("\n")
    if not bought.is_empty() {
      expected.push(seen.filter(name => bought.has(name)).join("+"))
    }
  }

  expect receipts_in(text) == expected
  batch = Batch.parse(text)
  expect batch.line_count == lines.size
  for product in 0..batch.names.count() {
    name = batch.names.spelling(product)
    expect batch.sales[product]
      == lines.count(line => line.any(((item, _)) => item.text.bytes == name))
  }
}
