// Turns receipts into a list of baskets for each frequent product.
//
// A basket is a receipt's frequent products, in ascending order. Each product numbers its own
// baskets from 0, in the order of the input.
import masks
import ./receipts { Part, Receipts }

// A frequent product's rank. The best seller is 0, and ties go by name.
pub type Product = u32

// The rank of a product that isn't frequent. It also follows each basket, to mark its end.
const no_product = u32.max_value()

// How many products fit in a vector. A shelf is padded, so that one can be loaded from any basket.
const lanes = 16

// The most products that are sorted in vectors.
const short_basket = 2 * lanes

// These are numbers of baskets. What's gathered at one time should stay in the cache.
const gather_size = 1024
const prefetch_distance = 32

// The baskets from one batch of the input, which lie end to end in `contents`. Those with product p
// begin at `starts[bounds[p]..bounds[p + 1]]`, and the first of them is p's basket number
// `earlier[p]`.
type Shelf {
  contents: List<Product>,
  starts: List<u32>,
  bounds: List<u32>,
  earlier: List<u32> = [],
}

// `names` and `sales` have each product's name, and the number of receipts that it's on.
pub type Index {
  pub readonly receipt_count: u32,
  pub readonly min_count: Int,
  pub readonly names: List<Text>,
  pub readonly sales: List<u32>,
  shelves: List<Shelf>,
}

// Indexes the products that are on at least `min_count` receipts.
pub fn Index.new(take input: Receipts, min_count: Int) -> Index {
  require min_count >= 1

  Receipts { catalog, sales, parts, count, .. } = take input
  var frequent = List.filled_by(sales.size, number => number)
  frequent.retain(number => sales[number] >= min_count)
  frequent.sort_by(number => (-Int(sales[number]), catalog.spelling(number)))
  var ranks = List.filled(sales.size, no_product)
  for rank, number in frequent { ranks[number] = u32(rank) }

  Index {
    receipt_count: count,
    min_count,
    names: frequent.map(number => catalog.spelling(number).utf8_lossy()),
    sales: frequent.map(number => sales[number]),
    shelves: shelve(parts, ranks, frequent.size),
  }
}

// Returns one of a product's baskets.
pub fn Index.basket(self, product: Product, number: Int) -> [Product] {
  require 0 <= number < @sales[product]

  shelf = @shelves[@shelves.partition_point(each => each.earlier[product] <= number) - 1]
  rest = shelf.contents[shelf.starts_of(product)[number - shelf.earlier[product]]..]
  rest[..(rest.find(no_product) else panic("every basket has an end"))]
}

// Passes `visit` all of a product's baskets in order, many at a time and end to end. Each is cut
// off after that product, so it has only the better sellers, and the product itself marks its end.
pub inline fn Index.gather(self, product: Product, visit: fn([Product])) {
  var buffer = List<Product>()
  for shelf in @shelves {
    for starts in shelf.starts_of(product).chunks(gather_size) {
      size = copy_up_to(product, shelf.contents, starts, edit buffer)
      visit(buffer[..size])
    }
  }
}

// Copies each basket as far as the product to the start of the buffer, and returns the size of all
// that. Baskets are far apart, so it fetches them early. Their sizes can't be predicted, so it
// copies whole vectors, and lets the next basket overwrite the excess.
simd fn copy_up_to(
  product: Product,
  contents: [Product],
  starts: [u32],
  edit buffer: List<Product>,
) -> Int {
  for start in starts.first_items(prefetch_distance) { prefetch_vector(contents, start) }

  var size = 0
  for number, start in starts {
    if starts.get(number + prefetch_distance) is some(later) { prefetch_vector(contents, later) }
    for from in Int(start)..contents.size by lanes {
      if buffer.size < size + lanes { buffer.grow_to(2 * (size + lanes), 0) }
      vector = contents[from..from + lanes]
      buffer[size..size + lanes].copy_from(vector)
      matches = masks.bitmask_x16(k => vector[k] == product)
      if matches != 0 {
        size += matches.trailing_zeros() + 1
        break
      }

      size += lanes
    }
  }

  size
}

// A vector usually lies across two cache lines.
inline fn prefetch_vector(contents: [Product], start: Int) {
  contents.prefetch(start)
  contents.prefetch(start + lanes - 1)
}

type Shelving = waiting(Part) | shelved(Shelf)

// Each shelf takes the place of its part, so that the input is never in memory twice.
fn shelve(take parts: List<Part>, ranks: [Product], product_count: Size) -> List<Shelf> {
  var work = List<Shelving>()
  for part in take parts { work.push(:waiting(part)) }
  work.parallel_each((_, edit item) => {
    if item is :waiting(part) { item = :shelved(Shelf.new(part, ranks, product_count)) }
  })

  var shelves = List<Shelf>(), earlier = List.filled(product_count, u32(0))
  for item in take work {
    :shelved(shelf) = take item else panic("every part has been shelved")
    later = List.filled_by(product_count, p => earlier[p] + (shelf.bounds[p + 1] - shelf.bounds[p]))
    shelves.push(Shelf { ..shelf, earlier: replace(edit earlier, later) })
  }

  shelves
}

simd fn Shelf.new(part: Part, ranks: [Product], product_count: Size) -> Shelf {
  own_ranks = part.products.map(number => ranks[number])
  var bounds = List.filled(product_count + 1, u32(0))
  for own_number, product in own_ranks {
    if product != no_product { bounds[product + 1] = part.batch.receipts_with(own_number) }
  }

  for product in 0..product_count { bounds[product + 1] += bounds[product] }

  var starts = List.filled(bounds[product_count], u32(0)), next = copy bounds
  var contents = List.filled(starts.size + part.batch.receipt_count() + lanes, no_product)
  var basket = List<Product>(), start = 0
  for number in 0..part.batch.receipt_count() {
    receipt = part.batch.receipt(number)
    basket.grow_to(receipt.size + short_basket, no_product)
    var size = 0
    for own_number in receipt {
      product = own_ranks[own_number]
      basket[size] = product
      size += Int(product != no_product)
    }

    sort_basket(basket, edit contents[start..start + size])
    for product in basket[..size] {
      starts[next[product]] = u32(start)
      next[product] += 1
    }

    start += size + 1
  }

  Shelf { contents, starts, bounds }
}

// Fills `sorted` with as many products from the start of `unsorted`, which all differ. In a short
// basket, a product's place is the number of smaller ones, which vectors can count without a
// branch.
inline fn sort_basket(unsorted: [Product], edit sorted: [Product]) {
  require unsorted.size >= max(sorted.size, short_basket)

  if sorted.size > short_basket {
    sorted.copy_from(unsorted[..sorted.size])
    sorted.sort()
    return
  }

  var places = [u32(0); short_basket]
  for product in unsorted[..sorted.size] {
    for k in 0..short_basket {
      places[k] += if product < unsorted[k] { 1 } else { 0 }
    }
  }

  for k in 0..sorted.size { sorted[places[k]] = unsorted[k] }
}

inline fn Shelf.starts_of(self, product: Product) -> [u32] {
  @starts[@bounds[product]..@bounds[product + 1]]
}
