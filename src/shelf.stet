// A shelf has some tens of thousands of consecutive baskets, as a list of baskets for each product.
//
// Memory that's out of the cache is slow to read at random, so every pass over the receipts works
// through one shelf at a time. A basket's number on its shelf takes only 16 bits.
import masks
import cpu/filters
import cpu/simd512

pub type Basket = u16

// This follows each of a Delivery's lists, so it's also how many baskets fit on a shelf.
pub const end_of_list = 0xffff
pub const capacity = end_of_list

// An aisle is a run of as many products as a word has bits. The first has the best sellers.
pub const aisle_size = 64

// This many marks fit in the nearest cache.
const marks_per_tile = 2048

// How many baskets fit in a vector.
const lanes = 32

// One field of a line. Its lowest bit says whether it ends the line. The rest are its product's
// number plus 1, or 0 if it has no product.
pub type Purchase = u32

pub const nothing: Purchase = 0
pub const ends_line: Purchase = 1

pub inline fn purchase_of(product: u32) -> Purchase { 2 * (product + 1) }

// A shelf as it comes from the parser. It lists every product's baskets in turn, by the parser's
// own numbers for them.
pub type Delivery { size: Size, lists: List<Basket> }

// Sorts purchases by product. It keeps its space from one delivery to the next.
pub type Sorter { next: List<u32> = [], lists: List<Basket> = [] }

pub fn Sorter.new() -> Sorter { Sorter {} }

// Each line is a basket, which is listed once for each product however often the line has it.
pub fn Sorter.sort(edit self, purchases: [Purchase], product_count: Size) -> Delivery {
  @next.clear()
  @next.grow_to(product_count + 1, 0)
  count_purchases(purchases, edit @next)

  @lists.grow_to(purchases.size + @next.size + lanes, 0)
  first = @next[0]
  var end = 0
  for edit next in @next {
    start = end
    end += next + 1
    @lists[end - 1] = end_of_list
    next = u32(start)
  }

  size = scatter(purchases, edit @next, edit @lists)
  kept = drop_repeats(edit @lists[first..end + lanes])
  Delivery { size, lists: copy @lists[first..first + kept] }
}

// No count can wrap, as they add up to the number of purchases.
fn count_purchases(purchases: [Purchase], edit counts: [u32]) {
  require purchases.size <= u32.max_value()

  for purchase in purchases {
    edit count = counts[purchase >> 1]
    count = count +% 1
  }
}

// Returns the number of baskets.
fn scatter(purchases: [Purchase], edit next: [u32], edit lists: [Basket]) -> Size {
  require lists.size <= u32.max_value()

  var basket: Size = 0
  for purchase in purchases {
    at = next[purchase >> 1]
    lists[at] = u16.wrap(basket)
    next[purchase >> 1] = at + 1
    basket += purchase & ends_line
  }

  if basket > capacity { panic("the lines fit on a shelf") }
  basket
}

// The lists follow one `end_of_list`, and a vector of padding follows them. This moves them to the
// start without their repeats, and returns their new size.
simd fn drop_repeats(edit lists: [Basket]) -> Size {
  require lists.size > lanes

  simd512.enable()
  var kept = 0
  for at in 1..lists.size - lanes by lanes {
    var vector = [Basket(0); lanes]
    for k in 0..lanes { vector[k] = lists[at + k] }
    fresh = masks.bitmask_x32(k => (vector[k] != lists[at + k - 1]) | (vector[k] == end_of_list))
    inside = (u64(1) << min(lists.size - lanes - at, lanes)) - 1
    kept = filters.append_selected_u16(vector, fresh & inside, edit lists, kept)
  }

  kept
}

// Product n's baskets are `@lists[result[n]..result[n + 1] - 1]`.
simd fn Delivery.bounds(self) -> List<u32> {
  simd512.enable()
  var bounds: List<u32> = [0], at = 0
  while at + 64 <= @lists.size {
    var ends = masks.bitmask_x64(k => @lists[at + k] == end_of_list)
    while ends != 0 {
      bounds.push(u32(at + ends.trailing_zeros() + 1))
      ends = masks.clear_first_set_bit(ends)
    }

    at += 64
  }

  for rest in at..@lists.size {
    if @lists[rest] == end_of_list { bounds.push(u32(rest + 1)) }
  }

  bounds
}

// Adds the size of each product's list to its sales.
pub fn Delivery.count_sales(self, edit sales: [u32]) {
  bounds = @bounds()
  for product in 0..bounds.size - 1 { sales[product] += bounds[product + 1] - bounds[product] - 1 }
}

// It has `size` baskets, and product p's are `baskets[bounds[p]..bounds[p + 1]]`, in order.
pub type Shelf { pub readonly size: Size, bounds: List<u32>, baskets: List<Basket> }

// Keeps only the wanted products, and numbers them in that order. One that's none, or newer than
// the delivery, has no baskets here.
pub fn Shelf.new(delivery: Delivery, wanted: [u32?]) -> Shelf {
  own_bounds = delivery.bounds()
  var bounds = List.filled(wanted.size + 1, u32(0))
  for product, own in wanted {
    size = if own is some(n) and n + 1 < own_bounds.size {
      own_bounds[n + 1] - own_bounds[n] - 1
    } else {
      0
    }

    bounds[product + 1] = bounds[product] + size
  }

  var baskets = List<Basket>()
  baskets.reserve_exact(bounds[wanted.size])
  for product, own in wanted {
    if bounds[product + 1] > bounds[product] and own is some(n) {
      baskets.extend(delivery.lists[own_bounds[n]..own_bounds[n + 1] - 1])
    }
  }

  Shelf { size: delivery.size, bounds, baskets }
}

pub inline fn Shelf.baskets_of(self, product: Int) -> [Basket] {
  @baskets[@bounds[product]..@bounds[product + 1]]
}

// The lists of the products from `first` up to `end`, one after another.
pub inline fn Shelf.baskets_of_range(self, first: Int, end: Int) -> [Basket] {
  @baskets[@bounds[first]..@bounds[end]]
}

// Gives each basket a mark, whose bit n says whether it has the aisle's product n. It leaves out
// the products that aren't bits of `wanted`.
pub fn Shelf.mark_aisle(self, aisle: Int, wanted: u64, edit marks: [u64]) {
  require marks.size == @size

  var rests = List<(u64, [Basket])>()
  for product in @products_in(aisle, wanted) {
    rests.push((u64(1) << (product % aisle_size), @baskets_of(product)))
  }

  for first in 0..@size by marks_per_tile {
    edit tile = marks[..min(first + marks_per_tile, @size)]
    tile[first..].fill(0)
    for edit rest in rests {
      done = mark_while_inside(rest.1, rest.0, edit tile)
      rest.1 = rest.1[done..]
      for ahead in 0..done + lanes by lanes { rest.1.prefetch(ahead) }
    }
  }
}

// Returns how many baskets it has marked.
inline fn mark_while_inside(baskets: [Basket], bit: u64, edit marks: [u64]) -> Size {
  for done, basket in baskets {
    if basket >= marks.size { return done }
    marks[basket] |= bit
  }

  baskets.size
}

// Flips the bits that `mark_aisle` would set, which is quicker if there are few.
pub fn Shelf.flip_marks(self, aisle: Int, wanted: u64, edit marks: [u64]) {
  for product in @products_in(aisle, wanted) {
    bit = u64(1) << (product % aisle_size)
    for basket in @baskets_of(product) { marks[basket] ^= bit }
  }
}

fn Shelf.products_in(self, aisle: Int, wanted: u64) -> List<u32> {
  var products = List<u32>(), rest = wanted
  while rest != 0 {
    product = aisle * aisle_size + rest.trailing_zeros()
    if product < @bounds.size - 1 { products.push(u32(product)) }
    rest = masks.clear_first_set_bit(rest)
  }

  products
}
