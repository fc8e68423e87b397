// A shelf has some tens of thousands of consecutive baskets, as a list of baskets for each product.
//
// Memory that's out of the cache is slow to read at random, so every pass over the receipts works
// through one shelf at a time. A basket's number on its shelf takes only 16 bits.
import masks
import cpu/simd512

part proofs/shelf

pub type Basket = u16

// This follows each of a Delivery's lists, so it's also how many baskets fit on a shelf.
pub const end_of_list = 0xffff
pub const capacity = end_of_list

// An aisle is a run of as many products as a word has bits. The first has the best sellers.
pub const aisle_size = 64

// This many marks fit in the nearest cache.
const marks_per_tile = 2048

// How many baskets fit in a vector.
const lanes = 32

// A shelf as it comes from the parser. It has `size` baskets, and its lists are those from `start`
// up to `end` in its rack. There's one for each listed product in turn, by the parser's own
// numbers.
data Delivery { size: Size, start: Size, end: Size }

// What a Delivery stands for.
pub spec data Listing { size: Int, lists: List<List<Basket>> }

pub spec fn Listing.is_stored_as(self, size: Int, stored: [Basket]) -> Bool {
  @size == size
    and size <= capacity
    and stored == joined(@lists, @lists.size)
    and every list in @lists { has_each_once(list, size) }
}

// The baskets are in order, with no repeats, and are among the first `size`.
pub spec fn has_each_once(baskets: [Basket], size: Int) -> Bool {
  every at, basket in baskets {
    basket < size and every earlier in 0..at { baskets[earlier] < basket }
  }
}

// The first `count` lists, each followed by `end_of_list`.
pub spec fn joined(lists: [List<Basket>], count: Int) -> [Basket] {
  decreases count

  if count <= 0 or count > lists.size { return [] }
  joined(lists, count - 1) + lists[count - 1] + [end_of_list]
}

// A batch's shelves. They share one list, because the allocator would round each up by about a
// tenth.
pub type Rack {
  lists: List<Basket> = [],
  deliveries: List<Delivery> = [],
  pub readonly listings: ProofOnly<List<Listing>> = proof_only([]),
}
  claim @listings.size == @deliveries.size
  claim every number, delivery in @deliveries {
    delivery.start <= delivery.end <= @lists.size
      and @listings[number].is_stored_as(delivery.size, @lists[delivery.start..delivery.end])
      and every earlier in 0..number { @deliveries[earlier].end <= delivery.start }
  }

pub fn Rack.new() -> Rack { Rack {} }

pub fn Rack.add(edit self, size: Size, lists: [Basket], listing: ProofOnly<Listing>) {
  proved require listing.is_stored_as(size, lists)
  claim @listings == old @listings + [listing]

  @listings = proof_only(@listings + [listing])
  @deliveries.push(Delivery { size, start: @lists.size, end: @lists.size + lists.size })
  @lists.extend(lists)
}

// Makes room for this many times as much again. A list is copied each time that it
// grows, while room that's never written takes no memory.
pub fn Rack.expect_growth(edit self, times: Size) { @lists.reserve_exact(@lists.size * times) }

// Product n's baskets are `lists[result[n]..result[n + 1] - 1]`.
pub simd fn bounds_of(lists: [Basket]) -> List<u32> {
  claim are_bounds(result, lists, lists.size)

  simd512.enable()
  var bounds: List<u32> = [0], at = 0
  while at + 64 <= lists.size {
    invariant 0 <= at <= lists.size and are_bounds(bounds, lists, at)

    var ends = masks.bitmask_x64(k => lists[at + k] == end_of_list)
    spec var from = at
    while ends != 0 {
      invariant at <= from <= at + 64 and are_bounds(bounds, lists, from)
      invariant every k in 0..64 {
        has_bit(ends, k) == (at + k >= from and lists[at + k] == end_of_list)
      }

      end = at + masks.first_set_bit(ends)
      proof no_bounds_between(lists, from, end)
      bounds.push(u32(end + 1))
      ends = masks.clear_first_set_bit(ends)
      spec from = end + 1
    }

    proof no_bounds_between(lists, from, at + 64)
    at += 64
  }

  for rest in at..lists.size {
    invariant are_bounds(bounds, lists, rest)

    if lists[rest] == end_of_list { bounds.push(u32(rest + 1)) }
  }

  bounds
}

// It has `size` baskets, and product p's are `rack[bounds[p]..bounds[p + 1]]`, in order.
pub type Shelf { pub readonly size: Size, bounds: List<u32>, rack: Frozen<List<Basket>> }
  // No receipt is listed twice for a product.
  claim every product in 0..@bounds.size - 1 {
    @bounds[product] <= @bounds[product + 1] <= @rack.value.size
      and has_each_once(@rack.value[@bounds[product]..@bounds[product + 1]], @size)
  }

pub fn Shelf.new(size: Size, take bounds: List<u32>, take baskets: List<Basket>) -> Shelf {
  proved require every product in 0..bounds.size - 1 {
    bounds[product] <= bounds[product + 1] <= baskets.size
      and has_each_once(baskets[bounds[product]..bounds[product + 1]], size)
  }

  Shelf { size, bounds, rack: Frozen.of(baskets) }
}

// This is `baskets_of`, for any number.
pub spec fn Shelf.list(self, product: Int) -> [Basket] {
  opaque

  claim has_each_once(result, @size)

  if 0 <= product < @bounds.size - 1 {
    @rack.value[@bounds[product]..@bounds[product + 1]]
  } else {
    []
  }
}

pub spec fn Shelf.lists(self, first: Int, end: Int) -> [Basket] {
  decreases end - first

  if end <= first { [] } else { @lists(first, end - 1) + @list(end - 1) }
}

pub spec fn Shelf.has(self, product: Int, basket: Int) -> Bool { is_among(basket, @list(product)) }

// How many receipts have both products.
pub spec fn Shelf.shared(self, product: Int, other: Int) -> Int {
  @list(product).count(basket => @has(other, basket))
}

pub spec fn together(shelves: [Shelf], product: Int, other: Int) -> Int {
  shelves.sum(shelf => shelf.shared(product, other))
}

pub spec fn is_among(basket: Int, baskets: [Basket]) -> Bool {
  any each in baskets { each == basket }
}

spec fn Listing.list(self, product: u32?) -> [Basket] {
  if product is some(number) and number < @lists.size { @lists[number] } else { [] }
}

// Keeps only the wanted products, and numbers them in that order. One that's none, or that a
// delivery has no list for, has no baskets there. It works in place, so the input is never in
// memory twice.
pub fn Rack.into_shelves(take self, wanted: [u32?]) -> List<Shelf> {
  claim result.size == old @listings.size
  claim every number, listing in old @listings {
    result[number].size == listing.size
      and every product, own in wanted { result[number].list(product) == listing.list(own) }
  }

  Rack { lists: delivered, deliveries, listings } = take self
  var lists = delivered, kept = List<Basket>(), all_bounds = List<List<u32>>(), start = 0
  for number, delivery in deliveries {
    invariant 0 <= start <= lists.size
      and lists.size == old @lists.size
      and all_bounds.size == number

    // The deliveries that are still to be read haven't been overwritten.
    invariant every later in number..deliveries.size { start <= deliveries[later].start }

    // Those that are done lie before `start`.
    invariant every done, bounds in all_bounds {
      are_kept(listings[done], wanted, bounds, lists[..start], 0)
    }

    bounds = keep_wanted(
      lists[delivery.start..delivery.end],
      proof_only(listings[number]),
      wanted,
      start,
      edit kept,
    )
    if start + kept.size > delivery.end { panic("no list is wanted twice") }
    lists[start..start + kept.size].copy_from(kept)
    start += kept.size

    all_bounds.push(bounds)
  }

  // Shrinking takes a copy, which is only worth its time if it frees a lot.
  is_mostly_used = 4 * start > 3 * lists.size
  lists.truncate(start)
  if not is_mostly_used { lists.shrink_to_fit() }
  rack = Frozen.of(lists)
  var shelves = List<Shelf>()
  for number, bounds in take all_bounds {
    invariant shelves.size == number

    prove are_kept(listings[number], wanted, bounds, rack.value, 0)

    shelves.push(Shelf { size: deliveries[number].size, bounds, rack })
  }

  shelves
}

// Copies the wanted lists into `kept`, and returns the bounds that they'll have once that's at
// `start`.
fn keep_wanted(
  delivered: [Basket],
  listing: ProofOnly<Listing>,
  wanted: [u32?],
  start: Size,
  edit kept: List<Basket>,
) -> List<u32> {
  proved require listing.is_stored_as(listing.size, delivered)
  claim are_kept(listing, wanted, result, kept, start)

  own_bounds = bounds_of(delivered)
  proof bounds_are_starts(listing, listing.lists.size)
  var bounds = List.filled(wanted.size + 1, u32(start))
  kept.clear()
  for product, own in wanted {
    invariant bounds.size == wanted.size + 1 and bounds[product] == start + kept.size
    invariant every done in 0..product {
      lies_between(listing.list(wanted[done]), kept, bounds[done] - start, bounds[done + 1] - start)
    }

    if own is some(n) and n + 1 < own_bounds.size {
      proof joined_has_list(listing.lists, listing.lists.size, n)
      kept.extend(delivered[own_bounds[n]..own_bounds[n + 1] - 1])
    }

    bounds[product + 1] = u32(start + kept.size)
  }

  bounds
}

pub inline fn Shelf.baskets_of(self, product: Int) -> [Basket] {
  claim result == @list(product)

  @rack.value[@bounds[product]..@bounds[product + 1]]
}

// The lists of the products from `first` up to `end`, one after another.
pub inline fn Shelf.baskets_of_range(self, first: Int, end: Int) -> [Basket] {
  require first <= end
  claim result == @lists(first, end)

  @rack.value[@bounds[first]..@bounds[end]]
}

// Gives each basket a mark, whose bit n says whether it has the aisle's product n. It leaves out
// the products that aren't bits of `wanted`.
pub fn Shelf.mark_aisle(self, aisle: Int, wanted: u64, edit marks: [u64]) {
  require marks.size == @size, aisle >= 0
  claim every basket, mark in marks {
    every k in 0..aisle_size {
      has_bit(mark, k) == (has_bit(wanted, k) and @has(aisle * aisle_size + k, basket))
    }
  }

  products = @products_in(aisle, wanted)
  var rests = List<(u64, [Basket])>()
  for number, product in products {
    invariant rests.size == number

    rests.push((u64(1) << (product % aisle_size), @baskets_of(product)))
  }

  for first in 0..@size by marks_per_tile {
    edit tile = marks[..min(first + marks_per_tile, @size)]
    tile[first..].fill(0)
    for number in 0..rests.size {
      invariant every at, rest in rests {
        @is_rest_of(products[at], rest, if at < number { tile.size } else { first })
      }

      invariant every basket in 0..first { @is_mark_of(tile[basket], basket, aisle, products) }
      invariant every basket in first..tile.size {
        @is_mark_of(tile[basket], basket, aisle, products[..number])
      }

      edit rest = rests[number]
      spec unmarked = tile
      done = mark_while_inside(rest.1, rest.0, edit tile)
      proof @tile_gets_product(aisle, products, number, rest, done, first, unmarked, tile)
      rest.1 = rest.1[done..]
      for ahead in 0..done + lanes by lanes { rest.1.prefetch(ahead) }
    }
  }
}

// Returns how many baskets it has marked.
inline fn mark_while_inside(baskets: [Basket], bit: u64, edit marks: [u64]) -> Size {
  claim has_marked(baskets, result, bit, old marks, marks)

  for done, basket in baskets {
    if basket >= marks.size { return done }
    marks[basket] |= bit
  }

  baskets.size
}

// Flips the bits that `mark_aisle` would set, which is quicker if there are few.
pub fn Shelf.flip_marks(self, aisle: Int, wanted: u64, edit marks: [u64]) {
  require aisle >= 0
  claim every basket, mark in marks {
    every k in 0..aisle_size {
      (has_bit(mark, k) != has_bit((old marks)[basket], k))
        == (has_bit(wanted, k) and @has(aisle * aisle_size + k, basket))
    }
  }

  products = @products_in(aisle, wanted)
  for product in products { @prefetch(product) }
  for number, product in products {
    invariant every basket, mark in marks {
      every k in 0..aisle_size {
        (has_bit(mark, k) != has_bit((old marks)[basket], k))
          == (is_one_of(aisle * aisle_size + k, products[..number])
            and @has(aisle * aisle_size + k, basket))
      }
    }

    proof next_product_is_new(products, number, aisle)
    flip_bit(@baskets_of(product), product % aisle_size, edit marks)
  }
}

inline fn flip_bit(baskets: [Basket], bit: Int, edit marks: [u64]) {
  require 0 <= bit < aisle_size
  proved require has_each_once(baskets, 1 << 16)
  claim every basket, mark in marks {
    every k in 0..aisle_size {
      (has_bit(mark, k) != has_bit((old marks)[basket], k))
        == (k == bit and is_among(basket, baskets))
    }
  }

  for basket in baskets { marks[basket] ^= u64(1) << bit }
}

// Starts to fetch the first few cache lines of a product's list.
pub inline fn Shelf.prefetch(self, product: Int) {
  baskets = @baskets_of(product).first_items(8 * lanes)
  for at in 0..baskets.size + lanes by lanes { baskets.prefetch(at) }
}

fn Shelf.products_in(self, aisle: Int, wanted: u64) -> List<u32> {
  require aisle >= 0
  claim are_of_aisle(result, aisle)
  claim every k in 0..aisle_size {
    if is_one_of(aisle * aisle_size + k, result) {
      has_bit(wanted, k)
    } else {
      not has_bit(wanted, k) or @list(aisle * aisle_size + k).is_empty()
    }
  }

  var products = List<u32>(), rest = wanted
  spec var from = 0
  while rest != 0 {
    invariant every k in 0..aisle_size { has_bit(rest, k) == (k >= from and has_bit(wanted, k)) }
    invariant are_of_aisle(products, aisle)
      and every each in products { each < aisle * aisle_size + from }
    invariant every k in 0..aisle_size {
      is_one_of(aisle * aisle_size + k, products)
        == (k < from and has_bit(wanted, k) and aisle * aisle_size + k < @bounds.size - 1)
    }

    product = aisle * aisle_size + masks.first_set_bit(rest)
    spec from = masks.first_set_bit(rest) + 1
    if product < @bounds.size - 1 { products.push(u32(product)) }
    rest = masks.clear_first_set_bit(rest)
  }

  products
}
