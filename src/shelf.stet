// A shelf has some tens of thousands of consecutive baskets, as a list of baskets for each product.
//
// Memory that's out of the cache is slow to read at random, so every pass over the receipts works
// through one shelf at a time. A basket's number on its shelf takes only 16 bits.
import masks
import cpu/filters
import cpu/simd512

pub type Basket = u16

// This follows each of a Delivery's lists, so it's also how many baskets fit on a shelf.
pub const end_of_list = 0xffff
pub const capacity = end_of_list

// An aisle is a run of as many products as a word has bits. The first has the best sellers.
pub const aisle_size = 64

// This many marks fit in the nearest cache.
const marks_per_tile = 2048

// How many baskets fit in a vector.
const lanes = 32

// One field of a line. Its lowest bit says whether it ends the line. The rest are its product's
// number plus 1, or 0 if it has no product.
pub type Purchase = u32

pub const nothing: Purchase = 0
pub const ends_line: Purchase = 1

pub inline fn purchase_of(product: u32) -> Purchase { 2 * (product + 1) }

// A shelf as it comes from the parser. It has a list of baskets for each listed product in turn, by
// the parser's own numbers for them.
pub type Delivery { size: Size, lists: List<Basket> }

// Sorts purchases by product. The first `listed` products get lists, and the rest are only counted.
// `counts` goes by a purchase's upper bits, and `waiting[..waiting_size]` has those that need
// sorting.
pub type Sorter {
  listed: u32,
  counts: List<u32> = [],
  waiting: List<Purchase> = [],
  waiting_size: Size = 0,
  lists: List<Basket> = [],
}

// With none, it lists every product.
pub fn Sorter.new(listed: u32?) -> Sorter { Sorter { listed: listed else u32.max_value() } }

pub fn Sorter.add(edit self, purchases: [Purchase], product_count: Size) {
  @counts.grow_to(product_count + 1, 0)
  count_purchases(purchases, edit @counts)
  @waiting.grow_to(@waiting_size + purchases.size + lanes, 0)
  @waiting_size += copy_listed(purchases, @listed, edit @waiting[@waiting_size..])
}

// Each line that has been added is a basket, which is listed once for each product however often
// the line has it. This adds the baskets to each product's sales, or if it has no list, its
// purchases.
pub fn Sorter.deliver(edit self, edit sales: [u32]) -> Delivery {
  listed = min(Int(@listed), sales.size)
  @counts.grow_to(sales.size + 1, 0)
  for product in listed..sales.size { sales[product] += @counts[product + 1] }

  // Each count becomes the start of its list. The lines' ends that have no product come first.
  edit next = @counts[..listed + 1]
  first = @waiting_size - next[1..].sum(count => Int(count))
  next[0] = u32(first)
  @lists.grow_to(@waiting_size + next.size + lanes, 0)
  var end = 0
  for edit each in next {
    start = end
    end += each + 1
    @lists[end - 1] = end_of_list
    each = u32(start)
  }

  size = scatter(@waiting[..@waiting_size], edit next, edit @lists)
  @counts.fill(0)
  @waiting_size = 0
  kept = drop_repeats(edit @lists[first..end + lanes])
  bounds = bounds_of(@lists[first..first + kept])
  for product in 0..listed { sales[product] += bounds[product + 1] - bounds[product] - 1 }
  Delivery { size, lists: copy @lists[first..first + kept] }
}

fn count_purchases(purchases: [Purchase], edit counts: [u32]) {
  for purchase in purchases { counts[purchase >> 1] += 1 }
}

// Copies the purchases of listed products, and the ends of lines. Returns how many there are.
simd fn copy_listed(purchases: [Purchase], listed: u32, edit target: [Purchase]) -> Size {
  simd512.enable()
  var size = 0, at = 0
  while at + 16 <= purchases.size {
    var vector = [nothing; 16]
    for k in 0..16 { vector[k] = if_listed(purchases[at + k], listed) }
    size = filters.append_selected_u32(
      vector,
      masks.bitmask_x16(k => vector[k] != nothing),
      edit target,
      size,
    )
    at += 16
  }

  for purchase in purchases[at..] {
    target[size] = if_listed(purchase, listed)
    size += Int(target[size] != nothing)
  }

  size
}

inline fn if_listed(purchase: Purchase, listed: u32) -> Purchase {
  if purchase >> 1 <= listed { purchase } else { purchase & ends_line }
}

// Returns the number of baskets.
fn scatter(purchases: [Purchase], edit next: [u32], edit lists: [Basket]) -> Size {
  require lists.size <= u32.max_value()

  var basket: Size = 0
  for purchase in purchases {
    at = next[purchase >> 1]
    lists[at] = u16.wrap(basket)
    next[purchase >> 1] = at + 1
    basket += purchase & ends_line
  }

  if basket > capacity { panic("the lines fit on a shelf") }
  basket
}

// The lists follow one `end_of_list`, and a vector of padding follows them. This moves them to the
// start without their repeats, and returns their new size.
simd fn drop_repeats(edit lists: [Basket]) -> Size {
  require lists.size > lanes

  simd512.enable()
  var kept = 0
  for at in 1..lists.size - lanes by lanes {
    var vector = [Basket(0); lanes]
    for k in 0..lanes { vector[k] = lists[at + k] }
    fresh = masks.bitmask_x32(k => (vector[k] != lists[at + k - 1]) | (vector[k] == end_of_list))
    inside = (u64(1) << min(lists.size - lanes - at, lanes)) - 1
    kept = filters.append_selected_u16(vector, fresh & inside, edit lists, kept)
  }

  kept
}

// Product n's baskets are `lists[result[n]..result[n + 1] - 1]`.
simd fn bounds_of(lists: [Basket]) -> List<u32> {
  simd512.enable()
  var bounds: List<u32> = [0], at = 0
  while at + 64 <= lists.size {
    var ends = masks.bitmask_x64(k => lists[at + k] == end_of_list)
    while ends != 0 {
      bounds.push(u32(at + ends.trailing_zeros() + 1))
      ends = masks.clear_first_set_bit(ends)
    }

    at += 64
  }

  for rest in at..lists.size {
    if lists[rest] == end_of_list { bounds.push(u32(rest + 1)) }
  }

  bounds
}

// It has `size` baskets, and product p's are `baskets[bounds[p]..bounds[p + 1]]`, in order.
pub type Shelf { pub readonly size: Size, bounds: List<u32>, baskets: List<Basket> }

// Keeps only the wanted products, and numbers them in that order. One that's none, or that the
// delivery has no list for, has no baskets here.
pub fn Shelf.new(delivery: Delivery, wanted: [u32?]) -> Shelf {
  own_bounds = bounds_of(delivery.lists)
  var bounds = List.filled(wanted.size + 1, u32(0))
  for product, own in wanted {
    size = if own is some(n) and n + 1 < own_bounds.size {
      own_bounds[n + 1] - own_bounds[n] - 1
    } else {
      0
    }

    bounds[product + 1] = bounds[product] + size
  }

  var baskets = List<Basket>()
  baskets.reserve_exact(bounds[wanted.size])
  for product, own in wanted {
    if bounds[product + 1] > bounds[product] and own is some(n) {
      baskets.extend(delivery.lists[own_bounds[n]..own_bounds[n + 1] - 1])
    }
  }

  Shelf { size: delivery.size, bounds, baskets }
}

pub inline fn Shelf.baskets_of(self, product: Int) -> [Basket] {
  @baskets[@bounds[product]..@bounds[product + 1]]
}

// The lists of the products from `first` up to `end`, one after another.
pub inline fn Shelf.baskets_of_range(self, first: Int, end: Int) -> [Basket] {
  @baskets[@bounds[first]..@bounds[end]]
}

// Gives each basket a mark, whose bit n says whether it has the aisle's product n. It leaves out
// the products that aren't bits of `wanted`.
pub fn Shelf.mark_aisle(self, aisle: Int, wanted: u64, edit marks: [u64]) {
  require marks.size == @size

  var rests = List<(u64, [Basket])>()
  for product in @products_in(aisle, wanted) {
    rests.push((u64(1) << (product % aisle_size), @baskets_of(product)))
  }

  for first in 0..@size by marks_per_tile {
    edit tile = marks[..min(first + marks_per_tile, @size)]
    tile[first..].fill(0)
    for edit rest in rests {
      done = mark_while_inside(rest.1, rest.0, edit tile)
      rest.1 = rest.1[done..]
      for ahead in 0..done + lanes by lanes { rest.1.prefetch(ahead) }
    }
  }
}

// Returns how many baskets it has marked.
inline fn mark_while_inside(baskets: [Basket], bit: u64, edit marks: [u64]) -> Size {
  for done, basket in baskets {
    if basket >= marks.size { return done }
    marks[basket] |= bit
  }

  baskets.size
}

// Flips the bits that `mark_aisle` would set, which is quicker if there are few.
pub fn Shelf.flip_marks(self, aisle: Int, wanted: u64, edit marks: [u64]) {
  for product in @products_in(aisle, wanted) {
    bit = u64(1) << (product % aisle_size)
    for basket in @baskets_of(product) { marks[basket] ^= bit }
  }
}

fn Shelf.products_in(self, aisle: Int, wanted: u64) -> List<u32> {
  var products = List<u32>(), rest = wanted
  while rest != 0 {
    product = aisle * aisle_size + rest.trailing_zeros()
    if product < @bounds.size - 1 { products.push(u32(product)) }
    rest = masks.clear_first_set_bit(rest)
  }

  products
}
