// Turns the purchases on some lines into a list of baskets for each product.
import masks
import cpu/filters
import cpu/simd512
import ./selection { selected }
import ./shelf { Basket, Listing, Rack, capacity, end_of_list, has_each_once, joined }

part proofs/sorter

// How many baskets fit in a vector.
const lanes = 32

// One field of a line. Its lowest bit says whether it ends the line. The rest are its product's
// number plus 1, or 0 if it has no product.
pub type Purchase = u32

pub const nothing: Purchase = 0
pub const ends_line: Purchase = 1

pub inline fn purchase_of(product: u32) -> Purchase { 2 * (product + 1) }

spec fn line_count(purchases: [Purchase]) -> Int { purchases.count(each => each & ends_line == 1) }

// A code is a purchase's upper bits.
spec fn tally(purchases: [Purchase], code: Int) -> Int {
  purchases.count(each => each >> 1 == code)
}

// The baskets are just the lines that have the product, however often each has it.
spec fn are_lines_with(baskets: [Basket], purchases: [Purchase], product: Int) -> Bool {
  has_each_once(baskets, line_count(purchases)) and every basket: Basket {
    baskets.has(basket) == is_on_line(purchases, product + 1, basket)
  }
}

spec fn is_on_line(purchases: [Purchase], code: Int, line: Int) -> Bool {
  any at, purchase in purchases {
    purchase >> 1 == code and line_count(purchases[..at]) == line
  }
}

// Sorts purchases by product. The first `listed` products get lists, and the rest are only counted.
// `counts` goes by a purchase's upper bits, and `waiting[..waiting_size]` has those that need
// sorting. `added` has all of the purchases since the last delivery.
pub type Sorter {
  listed: u32,
  counts: List<u32> = [],
  waiting: List<Purchase> = [],
  waiting_size: Size = 0,
  lists: List<Basket> = [],
  added: ProofOnly<List<Purchase>> = proof_only([]),
}
  claim @waiting_size <= @waiting.size and @waiting[..@waiting_size] == listed_only(@added, @listed)
  claim every purchase in @added { purchase >> 1 < @counts.size }
  claim every code, count in @counts { count == tally(@added, code) }

// With none, it lists every product.
pub fn Sorter.new(listed: u32?) -> Sorter { Sorter { listed: listed else u32.max_value() } }

pub fn Sorter.add(edit self, purchases: [Purchase], product_count: Size) {
  claim @added == old @added + purchases

  @counts.grow_to(product_count + 1, 0)
  count_purchases(purchases, edit @counts)
  @waiting.grow_to(@waiting_size + purchases.size + lanes, 0)
  @waiting_size += copy_listed(purchases, @listed, edit @waiting[@waiting_size..])
  @added = proof_only(@added + purchases)
}

// Each line that has been added is a basket, which is listed once for each product however often
// the line has it. This adds the baskets to each product's sales, or if it has no list, its
// purchases.
pub fn Sorter.deliver(edit self, edit sales: [u32], edit rack: Rack) {
  claim @added.is_empty() and rack.listings.size == old rack.listings.size + 1
  claim rack.listings.last() is some(listing)
    and rack.listings == old rack.listings + [listing]
    and listing.size == line_count(old @added)
    and listing.lists.size == min(@listed, sales.size)
    and every product, baskets in listing.lists {
      are_lines_with(baskets, old @added, product)
        and sales[product] == (old sales)[product] + baskets.size
    }

  claim every product in Int(@listed)..sales.size {
    sales[product] == (old sales)[product] + tally(old @added, product + 1)
  }

  listed = min(Int(@listed), sales.size)
  @counts.grow_to(sales.size + 1, 0)
  prove every code, count in @counts { count == tally(@added, code) }
  for product in listed..sales.size { sales[product] += @counts[product + 1] }

  waiting = @waiting[..@waiting_size]
  prove every code in 1..listed + 1 {
    @counts[code] == tally(waiting, code) and lines_with(waiting, code) == lines_with(@added, code)
  } by {
    listed_only_keeps_lines(@added, @listed, code)
  }

  proof listed_only_keeps_lines(@added, @listed, 0)
  (size, first, end) = sort(waiting, edit @counts[..listed + 1], edit @lists)
  spec listing = listing_of(waiting, listed)
  prove every product, baskets in listing.lists { are_lines_with(baskets, @added, product) } by {
    lines_are_listed_once(waiting, product + 1)
    lines_are_listed_once(@added, product + 1)
  }

  lists = @lists[first..end]
  prove listing.is_stored_as(size, lists)
  add_sizes(lists, proof_only(listing), edit sales[..listed])
  rack.add(size, lists, proof_only(listing))
  @counts.fill(0)
  @waiting_size = 0
  @added = proof_only([])
}

// Takes the counts of the codes that are listed, and uses them as scratch. Returns the number of
// baskets, and where their lists start and end.
fn sort(purchases: [Purchase], edit counts: [u32], edit lists: List<Basket>) -> (Size, Size, Size) {
  require counts.size > 0, (purchases.last() else ends_line) & ends_line == 1
  proved require every code in 1..counts.size { counts[code] == tally(purchases, code) }
  claim result.0 == line_count(purchases) and result.0 <= capacity
  claim result.1 <= result.2 <= lists.size
  claim lists[result.1..result.2]
    == joined(listing_of(purchases, counts.size - 1).lists, counts.size - 1)

  // The lines' ends that have no product come first.
  spec tallies = counts
  first = purchases.size - counts[1..].sum(count => Int(count))
  counts[0] = u32(first)
  lists.grow_to(purchases.size + counts.size + lanes, 0)
  spec sorted = sorted_lines(purchases, counts.size)
  proof tallies_add_up(purchases, tallies)
  end = lay_out(edit counts, edit lists, proof_only(sorted))
  size = scatter(purchases, edit counts, edit lists)
  prove first == sorted[0].size
  proof repeats_are_dropped(purchases, counts.size - 1, counts.size - 1)
  kept = drop_repeats(edit lists[first..end + lanes])
  (size, first, first + kept)
}

// Turns each count into the start of its list, and marks that list's end. Returns where they all
// end.
inline fn lay_out(
  edit counts: [u32],
  edit lists: [Basket],
  sorted: ProofOnly<List<List<Basket>>>,
) -> Size {
  proved require sorted.size == counts.size
  spec are_counts_right = every code, count in old counts { count == sorted[code].size }
  claim if are_counts_right {
    result == joined(sorted, sorted.size).size
      and result <= lists.size
      and is_laid_out(counts, lists, sorted, sorted.size)
  }

  var end = 0
  for code in 0..counts.size {
    start = end
    end += counts[code] + 1
    lists[end - 1] = end_of_list
    counts[code] = u32(start)
  }

  end
}

fn add_sizes(lists: [Basket], listing: ProofOnly<Listing>, edit sales: [u32]) {
  proved require listing.is_stored_as(listing.size, lists), listing.lists.size == sales.size
  claim every product, baskets in listing.lists {
    sales[product] == (old sales)[product] + baskets.size
  }

  bounds = shelf.bounds_of(lists)
  proof shelf.bounds_are_starts(listing, sales.size)
  for product in 0..sales.size { sales[product] += bounds[product + 1] - bounds[product] - 1 }
}

fn count_purchases(purchases: [Purchase], edit counts: [u32]) {
  claim every purchase in purchases { purchase >> 1 < counts.size }
  claim every code, count in counts { count == (old counts)[code] + tally(purchases, code) }

  for purchase in purchases { counts[purchase >> 1] += 1 }
}

// Copies the purchases of listed products, and the ends of lines. Returns how many there are.
simd fn copy_listed(purchases: [Purchase], listed: u32, edit target: [Purchase]) -> Size {
  claim result <= target.size and target[..result] == listed_only(purchases, listed)

  simd512.enable()
  var size = 0, at = 0
  while at + 16 <= purchases.size {
    invariant 0 <= at <= purchases.size
      and 0 <= size <= target.size
      and target[..size] == listed_only(purchases[..at], listed)

    var vector = [nothing; 16]
    for k in 0..16 { vector[k] = if_listed(purchases[at + k], listed) }
    wanted = masks.bitmask_x16(k => vector[k] != nothing)
    proof vector_is_listed(purchases, listed, at, vector, wanted, 16)
    spec before = size
    size = filters.append_selected_u32(vector, wanted, edit target, size)
    prove target[before..size] == selected(vector, wanted, 16)
    at += 16
  }

  for rest in at..purchases.size {
    invariant 0 <= size <= target.size and target[..size] == listed_only(purchases[..rest], listed)

    target[size] = if_listed(purchases[rest], listed)
    size += Int(target[size] != nothing)
  }

  size
}

inline fn if_listed(purchase: Purchase, listed: u32) -> Purchase {
  if purchase >> 1 <= listed { purchase } else { purchase & ends_line }
}

// Returns the number of baskets.
fn scatter(purchases: [Purchase], edit next: [u32], edit lists: [Basket]) -> Size {
  require lists.size <= u32.max_value()
  spec sorted = sorted_lines(purchases, next.size)
  spec is_ready = is_laid_out(old next, old lists, sorted, next.size)
  claim result == line_count(purchases) and result <= capacity
  claim every purchase in purchases { purchase >> 1 < next.size }
  claim if is_ready { joined(sorted, next.size).is_prefix_of(lists) }

  // Each write puts in what belongs there in the end, so none can spoil another.
  spec goal = joined(sorted, next.size)
  prove if is_ready {
    every code in 0..next.size { agrees_at(lists, goal, next[code] + sorted[code].size) }
  } by {
    prove every code in 0..next.size { agrees_at(lists, goal, next[code] + sorted[code].size) }
  }

  var basket: Size = 0
  for done, purchase in purchases {
    invariant basket == line_count(purchases[..done])
    invariant every code, start in old next { next[code] == start + tally(purchases[..done], code) }
    invariant if is_ready {
      every code, start in old next {
        agrees_at(lists, goal, start + sorted[code].size)
          and every at in Int(start)..Int(next[code]) { agrees_at(lists, goal, at) }
      }
    }

    at = next[purchase >> 1]
    proof purchase_has_its_place(purchases, next.size, done)
    lists[at] = u16(basket)
    next[purchase >> 1] = at + 1
    basket += purchase & ends_line
  }

  if basket > capacity { panic("the lines fit on a shelf") }
  prove if is_ready { goal.is_prefix_of(lists) } by {
    lists_make_the_whole(lists, sorted, next.size)
  }

  basket
}

// The lists follow one `end_of_list`, and a vector of padding follows them. This moves them to the
// start without their repeats, and returns their new size.
simd fn drop_repeats(edit lists: [Basket]) -> Size {
  require lists.size > lanes
  spec given = (old lists)[..lists.size - lanes]
  claim result <= lists.size and lists[..result] == fresh_items(given)

  simd512.enable()
  var kept = 0
  for at in 1..lists.size - lanes by lanes {
    invariant 0 <= kept < at
      and kept <= lists.size
      and lists[..kept] == fresh_items(given[..min(at, given.size)])
    invariant every later in at - 1..lists.size { lists[later] == (old lists)[later] }

    var vector = [Basket(0); lanes]
    for k in 0..lanes { vector[k] = lists[at + k] }
    fresh = masks.bitmask_x32(k => (vector[k] != lists[at + k - 1]) | (vector[k] == end_of_list))
    inside = (u64(1) << min(lists.size - lanes - at, lanes)) - 1
    proof selection.low_bits_are_kept(fresh, min(given.size - at, lanes))
    proof vector_is_fresh(given, at, vector, fresh & inside, lanes)
    spec before = kept
    kept = filters.append_selected_u16(vector, fresh & inside, edit lists, kept)
    prove lists[before..kept] == selected(vector, fresh & inside, lanes)
  }

  kept
}
