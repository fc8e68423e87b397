// Turns receipts into a list of baskets for each frequent product.
import parallel
import ./names { mix }
import ./receipts { Part, Receipts }
import ./shelf { Rack, Shelf }
import ./thresholds { Positive }

// A frequent product's rank in one Index, by its sales among that index's receipts. The best seller
// is 0. Ties go by name, but an excerpt ranks by its own receipts, with ties in the whole index's
// order. So an excerpt's products have to be renumbered before they're used outside it.
pub type Product = u32

// `names` and `sales` have each product's name, and the number of receipts that it's on.
pub type Index {
  pub readonly receipt_count: u32,
  pub readonly min_count: Positive,
  pub readonly names: List<Text>,
  pub readonly sales: List<u32>,
  pub readonly shelves: List<Shelf>,
}

pub spec fn Index.is_frequent_pair(self, product: Int, other: Int) -> Bool {
  shelf.together(@shelves, product, other) >= @min_count
}

pub spec fn is_ascending(products: [Product]) -> Bool {
  every at, product in products {
    every earlier in 0..at { products[earlier] < product }
  }
}

// Indexes the products that are on at least `min_count` receipts, apart from the hidden ones. No
// later stage knows of those, so a product that always comes with one is listed without it.
pub fn Index.new(take input: Receipts, min_count: Int, hidden: Set<Text> = Set()) -> Index {
  require min_count >= 1
  claim every name in result.names { not hidden.has(name) }

  // Hiding loses no receipt and no other frequent product, and changes no product's sales.
  claim result.receipt_count == old input.count and result.min_count == min_count
  claim every number, sold in old input.sales {
    name = (old input.catalog).spelling(number).utf8_lossy()
    sold < min_count
      or hidden.has(name)
      or any product, each in result.names { each == name and result.sales[product] == sold }
  }

  Receipts { catalog, sales, parts, count, .. } = take input
  var frequent = List.filled_by(sales.size, number => number)
  frequent.retain(number => {
    sales[number] >= min_count and not hidden.has(catalog.spelling(number).utf8_lossy())
  })

  frequent.sort_by(number => (-Int(sales[number]), catalog.spelling(number)))
  var ranks = List<Product?>.filled(sales.size, none)
  for rank, number in frequent { ranks[number] = u32(rank) }

  Index {
    receipt_count: count,
    min_count,
    names: frequent.map(number => catalog.spelling(number).utf8_lossy()),
    sales: frequent.map(number => sales[number]),
    shelves: shelve(parts, ranks, frequent.size),
  }
}

// An index of just the receipts that have `product`. `sales` says which products its shelves have,
// and on how many of those receipts, with the most first.
pub fn Index.excerpt(
  self,
  product: Product,
  min_count: Positive,
  sales: [(Product, u32)],
  take shelves: List<Shelf>,
) -> Index {
  Index {
    receipt_count: @sales[product],
    min_count,
    names: sales.map(((other, _)) => @names[other]),
    sales: sales.map(((_, sold)) => sold),
    shelves,
  }
}

fn shelve(take parts: List<Part>, ranks: [Product?], product_count: Size) -> List<Shelf> {
  var work = List<(Part, List<Shelf>)>()
  for part in take parts { work.push((part, [])) }
  work.parallel_each((_, edit item) => {
    var own_numbers = List<u32?>.filled(product_count, none)
    for own, number in item.0.products {
      if ranks[number] is some(product) { own_numbers[product] = u32(own) }
    }

    item.1 = replace(edit item.0.rack, Rack.new()).into_shelves(own_numbers)
  })

  var shelves = List<Shelf>()
  for (_, more) in take work { shelves.append(more) }
  shelves
}

// Twins have just the same baskets.
spec fn Index.are_twins(self, product: Int, other: Int) -> Bool {
  every shelf in @shelves { shelf.list(product) == shelf.list(other) }
}

spec fn Index.has_later_twin(self, product: Int) -> Bool {
  any later in product + 1..@sales.size { @are_twins(product, later) }
}

// Returns the products that need a tree of their own, best seller first. One doesn't if a later
// product has just the same baskets, so a bundle of thousands isn't searched thousands of times.
pub fn Index.roots(self) -> List<Product> {
  claim is_ascending(result)

  // A product is skipped only if a later one stands in for it.
  claim every product in 0..@sales.size { result.has(u32(product)) or @has_later_twin(product) }

  var roots = List<Product>()
  for product, stand_in in @stand_ins() {
    if stand_in == product { roots.push(stand_in) }
  }

  roots
}

// Returns the root that stands in for each product, which is itself or a later twin.
pub fn Index.stand_ins(self) -> List<Product> {
  claim result.size == @sales.size
  claim every product, root in result {
    product <= root < result.size and result[root] == root and @are_twins(product, root)
  }

  keys = parallel.filled_by(@sales.size, product => @twin_key(product))
  var stand_ins = List.filled_by(@sales.size, product => u32(product))
  var latest = Map<(u32, u64), Product>()
  for product in reverse 0..@sales.size {
    invariant every _, other in latest {
      product <= other < @sales.size and stand_ins[other] == other
    }

    if latest.get(keys[product]) is some(other)
        and @shelves.all(shelf => shelf.baskets_of(product) == shelf.baskets_of(other)) {
      stand_ins[product] = other
    } else {
      latest[keys[product]] = u32(product)
    }
  }

  stand_ins
}

// Products with the same baskets have the same key, and others hardly ever do. It's their sales,
// and a hash of their baskets if another product sells as many.
fn Index.twin_key(self, product: Size) -> (u32, u64) {
  if @shelves.all(shelf => shelf.baskets_of(product).is_empty()) {
    panic("a frequent product is in some basket")
  }

  sold = @sales[product]
  var hash = u64(sold)
  if @sales.get(product - 1) == sold or @sales.get(product + 1) == sold {
    for number, shelf in @shelves {
      for basket in shelf.baskets_of(product) { hash = mix(hash ^ (u64(number) << 16) ^ basket) }
    }
  }

  (sold, hash)
}
