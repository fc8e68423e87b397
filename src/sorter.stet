// Turns the purchases on some lines into a list of baskets for each product.
import masks
import cpu/filters
import cpu/simd512
import ./shelf { Basket, Rack, capacity, end_of_list }

// How many baskets fit in a vector.
const lanes = 32

// One field of a line. Its lowest bit says whether it ends the line. The rest are its product's
// number plus 1, or 0 if it has no product.
pub type Purchase = u32

pub const nothing: Purchase = 0
pub const ends_line: Purchase = 1

pub inline fn purchase_of(product: u32) -> Purchase { 2 * (product + 1) }

// Sorts purchases by product. The first `listed` products get lists, and the rest are only counted.
// `counts` goes by a purchase's upper bits, and `waiting[..waiting_size]` has those that need
// sorting.
pub type Sorter {
  listed: u32,
  counts: List<u32> = [],
  waiting: List<Purchase> = [],
  waiting_size: Size = 0,
  lists: List<Basket> = [],
}

// With none, it lists every product.
pub fn Sorter.new(listed: u32?) -> Sorter { Sorter { listed: listed else u32.max_value() } }

pub fn Sorter.add(edit self, purchases: [Purchase], product_count: Size) {
  @counts.grow_to(product_count + 1, 0)
  count_purchases(purchases, edit @counts)
  @waiting.grow_to(@waiting_size + purchases.size + lanes, 0)
  @waiting_size += copy_listed(purchases, @listed, edit @waiting[@waiting_size..])
}

// Each line that has been added is a basket, which is listed once for each product however often
// the line has it. This adds the baskets to each product's sales, or if it has no list, its
// purchases.
pub fn Sorter.deliver(edit self, edit sales: [u32], edit rack: Rack) {
  listed = min(Int(@listed), sales.size)
  @counts.grow_to(sales.size + 1, 0)
  for product in listed..sales.size { sales[product] += @counts[product + 1] }

  // Each count becomes the start of its list. The lines' ends that have no product come first.
  edit next = @counts[..listed + 1]
  first = @waiting_size - next[1..].sum(count => Int(count))
  next[0] = u32(first)
  @lists.grow_to(@waiting_size + next.size + lanes, 0)
  var end = 0
  for edit each in next {
    start = end
    end += each + 1
    @lists[end - 1] = end_of_list
    each = u32(start)
  }

  size = scatter(@waiting[..@waiting_size], edit next, edit @lists)
  @counts.fill(0)
  @waiting_size = 0
  kept = drop_repeats(edit @lists[first..end + lanes])
  bounds = shelf.bounds_of(@lists[first..first + kept])
  for product in 0..listed { sales[product] += bounds[product + 1] - bounds[product] - 1 }
  rack.add(size, @lists[first..first + kept])
}

fn count_purchases(purchases: [Purchase], edit counts: [u32]) {
  for purchase in purchases { counts[purchase >> 1] += 1 }
}

// Copies the purchases of listed products, and the ends of lines. Returns how many there are.
simd fn copy_listed(purchases: [Purchase], listed: u32, edit target: [Purchase]) -> Size {
  simd512.enable()
  var size = 0, at = 0
  while at + 16 <= purchases.size {
    var vector = [nothing; 16]
    for k in 0..16 { vector[k] = if_listed(purchases[at + k], listed) }
    size = filters.append_selected_u32(
      vector,
      masks.bitmask_x16(k => vector[k] != nothing),
      edit target,
      size,
    )
    at += 16
  }

  for purchase in purchases[at..] {
    target[size] = if_listed(purchase, listed)
    size += Int(target[size] != nothing)
  }

  size
}

inline fn if_listed(purchase: Purchase, listed: u32) -> Purchase {
  if purchase >> 1 <= listed { purchase } else { purchase & ends_line }
}

// Returns the number of baskets.
fn scatter(purchases: [Purchase], edit next: [u32], edit lists: [Basket]) -> Size {
  require lists.size <= u32.max_value()

  var basket: Size = 0
  for purchase in purchases {
    at = next[purchase >> 1]
    lists[at] = u16(basket)
    next[purchase >> 1] = at + 1
    basket += purchase & ends_line
  }

  if basket > capacity { panic("the lines fit on a shelf") }
  basket
}

// The lists follow one `end_of_list`, and a vector of padding follows them. This moves them to the
// start without their repeats, and returns their new size.
simd fn drop_repeats(edit lists: [Basket]) -> Size {
  require lists.size > lanes

  simd512.enable()
  var kept = 0
  for at in 1..lists.size - lanes by lanes {
    var vector = [Basket(0); lanes]
    for k in 0..lanes { vector[k] = lists[at + k] }
    fresh = masks.bitmask_x32(k => (vector[k] != lists[at + k - 1]) | (vector[k] == end_of_list))
    inside = (u64(1) << min(lists.size - lanes - at, lanes)) - 1
    kept = filters.append_selected_u16(vector, fresh & inside, edit lists, kept)
  }

  kept
}
