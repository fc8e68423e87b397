// Receipts for the other modules' tests.
import random
import ./batch { Batch }
import ./combinations { Combinations }
import ./grid { Grid }
import ./index { Index, Product }
import ./receipts { Receipts }

pub fn index_of(lines: [Text], min_count: Int, batch_lines: Int = 50) -> Index {
  Index.new(input_of(lines, batch_lines), min_count)
}

pub fn input_of(lines: [Text], batch_lines: Int) -> Receipts {
  var input = Receipts.new()
  for chunk in lines.chunks(batch_lines) { input.add(Batch.parse(chunk.join("\n") + "\n")) }
  input
}

// Makes receipts for a shop that sells a to h. Some products are staples and some are rare. Some
// always or often come with another.
pub fn random_lines(seed: Int, count: Size) -> List<Text> {
  names = ["d", "a", "g", "b", "h", "c", "f", "e"]
  var rng = random.new(seed), baskets = List.filled(count, List<Text>())
  for at, name in names {
    alone = [0.0, 0.003, 0.01, 0.02, 0.3, 0.6, 0.95][rng.below(7)]
    with_leader = [0.0, 0.0, 0.7, 1.0][rng.below(4)]
    leader = names[rng.below(at + 1)]
    for edit basket in baskets {
      if rng.chance(alone) or (basket.has(leader) and rng.chance(with_leader)) { basket.push(name) }
    }
  }

  baskets.map(basket => basket.join(","))
}

// Makes receipts for a shop that sells a to e, and whose till adds up to three lines of its own.
// Each comes with every receipt, as a bag does, or with one product, as a deposit does, or with
// two, as an offer does.
pub fn till_lines(seed: Int, count: Size) -> List<Text> {
  names: List<Text> = ["a", "b", "c", "d", "e"]
  var rng = random.new(seed)
  var baskets = List.filled_by(count, _ => rng.sample(names, rng.between(1, 5)))
  for extra in 0..rng.between(1, 3) {
    causes = rng.sample(names, rng.below(3))
    for edit basket in baskets {
      if causes.all(name => basket.has(name)) { basket.push("{extra}") }
    }
  }

  baskets.map(basket => basket.join(","))
}

// Makes receipts for a shop where nearly everyone buys one product, and nearly everyone else buys
// two. So the search's bitmaps are sparse at its first two levels.
pub fn sparse_lines(seed: Int) -> List<Text> {
  names: List<Text> = ["a", "b", "c", "d", "e"]
  var rng = random.new(seed), lines = List<Text>()
  for at, name in names {
    lines.grow_by(rng.between(12_000, 13_000), name)
    for other in names[..at] { lines.grow_by(rng.between(130, 220), "{name},{other}") }
  }

  for _ in 0..5 { lines.push(rng.sample(names, rng.between(3, 5)).join(",")) }
  rng.shuffle(edit lines)
  lines
}

// Makes receipts for a shop with a few staples and a long tail. Some products are in season only at
// the end, and then come with others.
pub fn long_tail_lines(seed: Int, count: Size, products: Int) -> List<Text> {
  var rng = random.new(seed)
  List.filled_by(count, number => {
    size = if rng.chance(0.1) { rng.between(1, 90) } else { rng.between(1, 8) }
    var bought = List.filled_by(size, _ => rng.below(1 + rng.below(products)))
    if 4 * number > 3 * count { bought.grow_by(1, products + bought[0] / 4) }
    bought.map(product => "{product}").join(",")
  })
}

// Makes receipts for a shop with more frequent products than there are staples. Its recipes sell
// about `min_count` times, all year or in one burst. A hamper makes so many frequent pairs that the
// sieve gives up.
pub fn wide_lines(seed: Int, min_count: Int, has_hamper: Bool) -> List<Text> {
  var rng = random.new(seed), baskets = List<List<Int>>(), bursts = List<List<Int>>()
  products = List.filled_by(rng.between(130, 330), n => n)
  for _ in 0..40 {
    recipe = rng.sample(products, rng.between(2, 6))
    edit target = if rng.chance(0.3) { bursts } else { baskets }
    target.grow_by(min_count + rng.between(-1, 1), recipe)
    for _ in 0..rng.below(4) { target.push(recipe.filter(_ => rng.chance(0.7))) }
  }

  for _ in 0..min_count { baskets.push(rng.sample(products, rng.between(1, 25))) }
  if has_hamper {
    baskets.grow_by(min_count, rng.sample(products, 2 * products.size / 3))
  }

  // Sales of one product alone decide the ranks, so that a recipe's can be anywhere among them.
  var sales = List.filled(products.size, 0)
  for product in (baskets + bursts).flatten() { sales[product] += 1 }
  for product, sold in sales {
    if rng.chance(0.9) {
      baskets.grow_by(max(3 * min_count + rng.below(8) - sold, 0), [product])
    }
  }

  rng.shuffle(edit baskets)
  (baskets + bursts).map(basket => basket.map(product => "{product}").join(","))
}

pub fn all_products(index: Index) -> List<Product> { List.filled_by(index.names.size, n => u32(n)) }

// Reads a number as a set of products, with a bit for each.
pub fn bits_of(number: Int) -> List<Product> {
  List.filled_by(32, bit => u32(bit)).filter(bit => (number >> bit) & 1 == 1)
}

// Returns each receipt's frequent products, in ascending order.
pub fn baskets_in(index: Index, lines: [Text]) -> List<List<Product>> {
  var ranks = Map<Text, Product>()
  for rank, name in index.names { ranks[name] = u32(rank) }
  lines.map(line => Set.of(line.split(',').filter_map(name => ranks.get(name))).keys().sorted())
}

// Returns how many of the baskets have each product and each better seller.
pub fn pair_counts(baskets: [List<Product>]) -> Map<(Product, Product), Int> {
  var counts = Map<(Product, Product), Int>()
  for basket in baskets {
    for at, product in basket {
      for better in basket[..at] { counts.increment((product, better)) }
    }
  }

  counts
}

pub fn listed(found: Combinations) -> List<(List<Product>, Int)> {
  List.filled_by(found.size(), n => (found.products_of(n).list(), Int(found.count(n))))
}

// Puts combinations in the form that the model gives them in.
pub fn named(index: Index, found: Combinations) -> List<(List<Text>, Int)> {
  listed(found)
    .map(((products, count)) => (products.map(product => index.names[product]).sorted(), count))
    .sorted()
}

// Each row is a number, whose bits are its columns.
pub fn grid_of(rows: [Int], strips: Size) -> Grid {
  var grid = Grid.new(rows.size, strips)
  for strip in 0..strips {
    for at, row in rows { grid.strip(strip)[at] = u8.wrap(row >> (8 * strip)) }
  }

  grid
}

pub fn random_rows(seed: Int) -> List<Int> {
  var rng = random.new(seed)
  List.filled_by([1, 63, 64, 65, 512, 513, 1000][rng.below(7)], _ => rng.below(1 << 24))
}
