// The whole report, as README.md and NOTES.md describe it. It calls none of the program's code.
//
// The model in model.tests tries every combination, so it's limited to about a dozen products. This
// one takes hundreds, and is compared with that one below.
import ./model { Receipt }
import ./samples

// Products are numbered best seller first, and a basket has them in that order.
data Basket { products: List<Int>, copies: Int }

data Suggestion { given: List<Int>, product: Int, with_given: Int, with_product: Int, both: Int }

// `holders` has the numbers of the baskets that each product is in.
type Shop { names: List<Text>, baskets: List<Basket>, holders: List<List<Int>>, total: Int }

fn Shop.new(receipts: [Receipt]) -> Shop {
  var sales = Map<Text, Int>()
  for receipt in receipts {
    for name in Set.of(receipt.names) { sales.get_or_insert(name, 0) += receipt.copies }
  }

  names = sales.keys().sorted_by(name => (-sales[name], name[..]))
  var ranks = Map<Text, Int>(), holders = List.filled(names.size, List<Int>())
  for rank, name in names { ranks[name] = rank }
  baskets = receipts.map(receipt => Basket {
    products: Set.of(receipt.names).map(name => ranks[name]).sorted(),
    copies: receipt.copies,
  })

  for number, basket in baskets {
    for product in basket.products { holders[product].push(number) }
  }

  Shop { names, baskets, holders, total: receipts.sum(receipt => receipt.copies) }
}

fn Shop.baskets_with(self, products: [Int]) -> List<Int> {
  @holders[products[0]].filter(at => products.all(product => @baskets[at].products.has(product)))
}

fn Shop.count(self, products: [Int]) -> Int {
  @baskets_with(products).sum(at => @baskets[at].copies)
}

// Returns how many of the receipts with these products have each product.
fn Shop.sales_with(self, products: [Int]) -> Map<Int, Int> {
  var sales = Map<Int, Int>()
  for at in @baskets_with(products) {
    for product in @baskets[at].products { sales.get_or_insert(product, 0) += @baskets[at].copies }
  }

  sales
}

// The largest combination on some receipts is all that they share. So this starts from each
// product, takes all that its receipts share, and does the same with one product more.
fn Shop.combinations(self, min_count: Int) -> List<(List<Int>, Int)> {
  var found = Map<List<Int>, Int>()
  var waiting = List<List<Int>>.filled_by(@names.size, product => [product])
  while waiting.pop() is some(products) {
    count = @count(products)
    if count < min_count { continue }
    sales = @sales_with(products)
    shared = sales.keys().filter(product => sales[product] == count).sorted()
    if found.has(shared) { continue }
    found[shared] = count
    for product, sold in sales {
      if min_count <= sold < count { waiting.push(products + [product]) }
    }
  }

  found.keys().sorted_by(products => (-found[products], products)).map(each => (each, found[each]))
}

// Leaves out the combinations that have a hidden product. If the rest of one is on just the same
// receipts, it had no line of its own, and gets one now.
fn Shop.shown(self, combinations: [(List<Int>, Int)], hidden: [Text]) -> List<(List<Int>, Int)> {
  combinations
    .map(((products, count)) => (products.filter(each => not hidden.has(@names[each])), count))
    .filter(((rest, count)) => rest.size > 0 and @count(rest) == count)
    .sorted_by(((rest, count)) => (-count, rest))
}

fn Shop.suggestions(self, combinations: [(List<Int>, Int)], min_percent: Int) -> List<Suggestion> {
  var ending_with = List.filled(@names.size, List<List<Int>>())
  for (products, _) in combinations { ending_with[products[products.size - 1]].push(products) }

  var found = List<Suggestion>()
  for (products, both) in combinations {
    if products.size < 2 { continue }
    smaller = products
      .flat_map(last => ending_with[last].filter(fewer => fewer.all(each => products.has(each))))
      .filter(fewer => 2 <= fewer.size < products.size)
    for product in products {
      given = without(products, product)
      (with_given, with_product) = (@count(given), @count([product]))
      beats_chance = both * @total > with_given * with_product
      has_rival = smaller.any(fewer => {
        fewer.has(product)
          and 10 * both * @count(without(fewer, product)) < 11 * @count(fewer) * with_given
      })

      if beats_chance and 100 * both >= min_percent * with_given and not has_rival {
        found.push(Suggestion { given, product, with_given, with_product, both })
      }
    }
  }

  // The counts are small, so two lifts are the same float only if they're equal.
  found.sorted_by(each => -F64(each.both) / F64(each.with_given * each.with_product))
}

fn without(products: [Int], left_out: Int) -> List<Int> {
  products.filter(each => each != left_out)
}

fn Shop.spelled(self, products: [Int]) -> Text { products.map(each => @names[each]).join(", ") }

fn two_places(hundredths: Int) -> Text { "{hundredths / 100}.{(hundredths % 100).zero_pad(2)}" }

// Takes lines that have only names and commas.
pub fn text(
  lines: [Text],
  min_count: Int,
  min_percent: Int,
  top: Size,
  hidden: [Text] = [],
) -> Text {
  shop = Shop.new(model.receipts_in(lines))
  combinations = shop.shown(shop.combinations(min_count), hidden)
  "Receipts: {shop.total}\nFrequent: on at least {min_count}\n"
    + tables(shop, combinations, shop.suggestions(combinations, min_percent).first_items(top))
}

// Picks each product's rows out of a whole report. `support` is a number, a whole percentage or
// empty.
pub fn sections(
  lines: [Text],
  names: [Text],
  support: Str,
  min_percent: Int,
  top: Size,
  hidden: [Text],
) -> Text {
  shop = Shop.new(model.receipts_in(lines))
  var report = "Receipts: {shop.total}\n"
  var wholes = Map<Int, (List<(List<Int>, Int)>, List<Suggestion>)>()
  for name in names {
    product = shop.names.find(name) else -1
    sold = if product < 0 { 0 } else { shop.count([product]) }
    min_count = least_count(support, sold)
    report.add("\nAbout: {name}\nSold: on {sold}\nFrequent: on at least {min_count}\n")

    partners = if product < 0 { [] } else { shop.partners(product, min_count) }
    strongest = partners.filter(each => not hidden.has(shop.names[each.product])).first_items(top)
    report.add("\nPartners: {strongest.size}\n")
    if strongest.size > 0 {
      report.add("      lift  confidence    receipts  also bought\n")
    }

    for each in strongest {
      report.add("{shop.figures(each)}{shop.names[each.product]}\n")
    }

    if not wholes.has(min_count) {
      all = shop.shown(shop.combinations(min_count), hidden)
      wholes[min_count] = (all, shop.suggestions(all, min_percent))
    }

    combinations = wholes[min_count].0.filter(((products, _)) => products.has(product))
    suggestions = wholes[min_count].1.filter(each => (each.given + [each.product]).has(product))
    report.add(tables(shop, combinations, suggestions.first_items(top)))
  }

  report
}

fn least_count(support: Str, sold: Int) -> Int {
  number = support.trim_suffix("%").to_int() else return max((sold + 19) / 20, 10)
  if support.ends_with("%") { max((number * sold + 99) / 100, 1) } else { number }
}

fn Shop.partners(self, named: Int, min_count: Int) -> List<Suggestion> {
  var found = List<Suggestion>()
  for product, both in @sales_with([named]) {
    (with_given, with_product) = (@count([named]), @count([product]))
    if product != named and both >= min_count and both * @total > with_given * with_product {
      found.push(Suggestion { given: [named], product, with_given, with_product, both })
    }
  }

  found.sorted_by(each => {
    (-F64(each.both) / F64(each.with_product), -each.both, @names[each.product][..])
  })
}

fn Shop.figures(self, each: Suggestion) -> Text {
  lift = two_places(100 * each.both * @total / (each.with_given * each.with_product))
  confidence = two_places(10_000 * each.both / each.with_given)
  "{lift.pad_start(10)}  {confidence.pad_start(9)}%  {"{each.both}".pad_start(10)}  "
}

fn tables(shop: Shop, combinations: [(List<Int>, Int)], strongest: [Suggestion]) -> Text {
  var report = "\nFrequent combinations: {combinations.size}\n"
  if combinations.size > 0 { report.add("  receipts  products\n") }
  for (products, count) in combinations {
    report.add("{"{count}".pad_start(10)}  {shop.spelled(products)}\n")
  }

  report.add("\nStrongest suggestions: {strongest.size}\n")
  if strongest.size > 0 {
    report.add("      lift  confidence    receipts  bought -> also bought\n")
  }

  for each in strongest {
    report.add("{shop.figures(each)}{shop.spelled(each.given)} -> {shop.names[each.product]}\n")
  }

  report
}

test "in a small shop, the plain report has what the slow model does" (seed: Int) {
  receipts = model.receipts_in(samples.random_lines(seed, 60))
  shop = Shop.new(receipts)
  combinations = shop.combinations(2)
  expect combinations.map(((all, count)) => (all.map(p => shop.names[p]).sorted(), count)).sorted()
    == model.combinations(receipts, 2)

  suggested = shop.suggestions(combinations, 50).map(each => {
    given = each.given.map(product => shop.names[product]).sorted()
    (given, shop.names[each.product], each.with_given, each.with_product, each.both)
  })

  expect suggested.sorted() == model.suggestions(receipts, 2, 50)
}
