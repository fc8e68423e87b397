import random

// Returns each receipt as its products' names, with a + between them. They're in the order that the
// whole text first has them in.
fn receipts_in(text: [u8]) -> List<Text> {
  batch = Batch.parse(text)
  everything = List<u32?>.filled_by(batch.names.count(), product => u32(product))
  receipts = batch.rack.into_shelves(everything).flat_map(shelf => {
    var baskets = List.filled(shelf.size, List<Text>())
    for product in 0..everything.size {
      name = batch.names.spelling(product).utf8_lossy()
      for basket in shelf.baskets_of(product) { baskets[basket].push(name) }
    }

    baskets.filter(names => not names.is_empty()).map(names => names.join("+"))
  })

  expect batch.receipt_count == receipts.size
  receipts
}

test receipts_in {
  ""                                  => []
  "tea,jam\ntea"                      => ["tea+jam", "tea"]
  " rye bread ,\tcafé \r\n"           => ["rye bread+café"]
  "\n , ,\r\ntea,,jam,\n\n"           => ["tea+jam"]
  "tea*2,jam * 0.75,ham*-1,egg*0\r\n" => ["tea+jam+ham+egg"]
  "cheese*0,75"                       => ["cheese+75"]
  "tea,jam,tea*3, tea\ntea\n"         => ["tea+jam", "tea"]
  "5* brandy*1,12\" pizza,Tea,tea"    => ["5* brandy+12\" pizza+Tea+tea"]
}

test "a bad line is refused, with its number" {
  expect Batch.parse(['a', '\n', 0xff]) fails BadLine { line: 2, problem: :not_utf8 }
  expect Batch.parse("\n\ntea\tjam\n") fails BadLine { line: 3, problem: :unprintable }
  expect Batch.parse("tea\n\u{feff}tea") fails BadLine { line: 2, problem: :unprintable }
  expect Batch.parse("\"milk, whole\"") fails BadLine { line: 1, problem: :quoted }
  expect Batch.parse("tea, *2") fails BadLine { line: 1, problem: :no_name }
  for quantity in ["", "x", "-", ".", "1-", "1.2.3", "1 2"] {
    expect Batch.parse("tea*{quantity},jam") fails BadLine { line: 1, problem: :bad_quantity }
  }
}

table Item | text: Str {
  short    | "a"
  barcode  | "5000112637922"
  long     | "organic whole milk 1 litre"
  longer   | "organic whole milk 2 litres"
}

test "a receipt counts once for a product, whatever the quantities" (
  lines: List<List<(Item, u16?)>>,
) {
  var text = "", expected = List<Text>(), seen = List<Text>()
  for line in lines {
    var bought = List<Text>()
    for (item, quantity) in line {
      text.add(if quantity is some(n) { "{item.text}*{n}," } else { "{item.text}," })
      bought.push_unique(item.text)
      seen.push_unique(item.text)
    }

    text.add("\n")
    if not bought.is_empty() {
      expected.push(seen.filter(name => bought.has(name)).join("+"))
    }
  }

  expect receipts_in(text) == expected
  batch = Batch.parse(text)
  expect batch.line_count == lines.size
  for product in 0..batch.names.count() {
    name = batch.names.spelling(product)
    expect batch.sales[product]
      == lines.count(line => line.any(((item, _)) => item.text.bytes == name))
  }
}

// The format, read in the slow and obvious way. Returns each receipt's names, sorted.
fn plain_receipts(text: [u8]) -> List<Text> {
  var receipts = List<Text>()
  for number, line in text.split('\n').list() {
    var bought = List<Text>()
    for field in line.split(',') {
      (before, quantity) = field.cut_last('*')
      name = before.trim_chars(ascii_set(" \t\r"))
      problem: Problem? = if quantity is some(digits) and not is_quantity(digits) {
        :bad_quantity
      } else if quantity is not none and name.is_empty() {
        :no_name
      } else {
        problem_with(name)
      }

      if problem is some(found) { fail BadLine { line: number + 1, problem: found } }
      if not name.is_empty() { bought.push_unique(name.utf8_lossy()) }
    }

    if not bought.is_empty() { receipts.push(bought.sorted().join("+")) }
  }

  receipts
}

fn expect_plain_result(text: Str) {
  expected = plain_receipts(text) catch bad {
    expect Batch.parse(text) fails BadLine { line: bad.line, problem: bad.problem }
    return
  }

  expect receipts_in(text).map(each => each.split('+').list().sorted().join("+")) == expected
}

const good_fields: List<Text> = [
  "",
  " ",
  "a",
  "2",
  " a",
  "a\r",
  "a*2",
  "2*2",
  "a * 0.5",
  "a*2*2",
  "a**2",
  "*2*2",
  "a*b*2",
  "b",
  "1234567",
  "12345678",
  "123456789012345",
  "1234567890123456",
  "1234567890123457*12",
  "a*123456789012345678",
  "a".repeat(55),
  "a".repeat(54) + "b",
  "a".repeat(56),
  "a".repeat(55) + "b",
]

const bad_fields: List<Text> = ["*2", " *2", "a*", "a*b", "a*2*", "a\u{0}", "\u{0}", "\"a", "a\tb"]

// The same tokens come in different roles, after the scanner has learned them in one.
test "the scanner agrees with a plain parser, on good lines and bad" (seed: Int) {
  var rng = random.new(seed), text = ""
  fields = rng.sample(good_fields, rng.between(1, good_fields.size))
  line_chance = [0.9, 0.2, 0.0005][rng.below(3)]
  count = [3, 100, 6000][rng.below(3)]
  for number in 0..count {
    is_bad = 2 * number > count and rng.chance(1.0 / F64(count))
    text.add(
      if is_bad { bad_fields[rng.below(bad_fields.size)] } else { fields[rng.below(fields.size)] }
    )
    text.add(if rng.chance(line_chance) { "\n" } else { "," })
  }

  expect_plain_result(text)
}

test "a bad field is refused even once all of its tokens are known" {
  known = "{good_fields.join(",")}\n".repeat(100)
  expect_plain_result("{known}{bad_fields[each(0..bad_fields.size)]}\n")
}

test "lines that just fit a window, or just don't, are read" {
  expect_plain_result("{",".repeat(tokens.window_bytes + each(-4..2))}a\nb\n")
}

test "a line with no products isn't a receipt, even if it's long or has no newline" {
  expect_plain_result("a\n{" ,".repeat(each(1, tokens.window_bytes))}{each("", "\nb")}")
}

test "lines that just fit a shelf, or just don't, are all counted" {
  count = shelf.capacity + each(-1..=1)
  expect Batch.parse("a\n".repeat(count)).sales == [u32(count)]
}

test "more lines than fit on a shelf, and more names than have slots, are all counted" {
  set_time_limit(120s)
  count = 270_000
  batch = Batch.parse(List.filled_by(count, n => "{n}\n").join("").repeat(2))
  expect batch.receipt_count == 2 * count and batch.sales == List.filled(count, u32(2))
}
