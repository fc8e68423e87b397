part of shelf

pub proof fn joined_has_list(lists: [List<Basket>], count: Int, number: Int) {
  require 0 <= number < count <= lists.size

  spec start = joined(lists, number).size
  spec end = start + lists[number].size
  claim joined(lists, number + 1).size == end + 1 and end < joined(lists, count).size
  claim joined(lists, count)[start..end] == lists[number]
  claim joined(lists, count)[end] == end_of_list

  if number + 1 < count { joined_has_list(lists, count - 1, number) }
}

// 0, and what follows each `end_of_list` before `end`.
pub spec fn bounds_in(stored: [Basket], end: Int) -> [Int] {
  decreases end

  if end <= 0 or end > stored.size { return [0] }
  bounds_in(stored, end - 1) + if stored[end - 1] == end_of_list { [end] } else { [] }
}

pub spec fn are_bounds(bounds: [u32], stored: [Basket], end: Int) -> Bool {
  bounds.size == bounds_in(stored, end).size
    and every at, bound in bounds { bound == bounds_in(stored, end)[at] }
}

proof fn no_bounds_between(stored: [Basket], start: Int, end: Int) {
  require 0 <= start <= end <= stored.size, every at in start..end { stored[at] != end_of_list }
  claim bounds_in(stored, end) == bounds_in(stored, start)
}

pub proof fn bounds_are_starts(listing: Listing, count: Int) {
  spec stored = joined(listing.lists, listing.lists.size)

  require listing.is_stored_as(listing.size, stored), 0 <= count <= listing.lists.size

  spec bounds = bounds_in(stored, joined(listing.lists, count).size)
  claim bounds.size == count + 1
  claim every number, bound in bounds { bound == joined(listing.lists, number).size }

  if count > 0 {
    bounds_are_starts(listing, count - 1)
    joined_has_list(listing.lists, listing.lists.size, count - 1)
    (start, list) = (joined(listing.lists, count - 1).size, listing.lists[count - 1])
    no_bounds_between(stored, start, start + list.size)
  }
}

spec fn lies_between(list: [Basket], stored: [Basket], start: Int, end: Int) -> Bool {
  0 <= start <= end <= stored.size and stored[start..end] == list
}

// `stored` has the wanted lists, at these bounds less `offset`.
spec fn are_kept(
  listing: Listing,
  wanted: [u32?],
  bounds: [u32],
  stored: [Basket],
  offset: Int,
) -> Bool {
  bounds.size == wanted.size + 1 and every product, own in wanted {
    lies_between(listing.list(own), stored, bounds[product] - offset, bounds[product + 1] - offset)
  }
}

spec fn is_one_of(product: Int, products: [u32]) -> Bool {
  any each in products { each == product }
}

// They're in ascending order too.
spec fn are_of_aisle(products: [u32], aisle: Int) -> Bool {
  every at, product in products {
    product / aisle_size == aisle and every earlier in 0..at { products[earlier] < product }
  }
}

proof fn next_product_is_new(products: [u32], number: Int, aisle: Int) {
  require are_of_aisle(products, aisle), 0 <= number < products.size
  claim not is_one_of(products[number], products[..number])
    and is_one_of(products[number], products)
  claim products[number] == aisle * aisle_size + products[number] % aisle_size
  claim every k in 0..aisle_size {
    is_one_of(aisle * aisle_size + k, products[..number + 1])
      == (k == products[number] % aisle_size
        or is_one_of(aisle * aisle_size + k, products[..number]))
  }
}

// It has the product's bit, and its baskets from `first` on.
spec fn Shelf.is_rest_of(self, product: u32, rest: (u64, [Basket]), first: Int) -> Bool {
  rest.0 == u64(1) <<% (product % aisle_size)
    and has_each_once(rest.1, @size)
    and every basket in 0..@size {
      is_among(basket, rest.1) == (basket >= first and @has(product, basket))
    }
}

spec fn Shelf.is_mark_of(self, mark: u64, basket: Int, aisle: Int, products: [u32]) -> Bool {
  every k in 0..aisle_size {
    has_bit(mark, k)
      == (is_one_of(aisle * aisle_size + k, products) and @has(aisle * aisle_size + k, basket))
  }
}

// The first `done` baskets are those before any that's outside, and have been given the bit.
spec fn has_marked(baskets: [Basket], done: Int, bit: u64, unmarked: [u64], marks: [u64]) -> Bool {
  0 <= done <= baskets.size
    and marks.size == unmarked.size
    and (done == baskets.size or baskets[done] >= marks.size)
    and (every at in 0..done { baskets[at] < marks.size })
    and every at, mark in unmarked {
      marks[at] == if is_among(at, baskets[..done]) { mark | bit } else { mark }
    }
}

proof fn Shelf.tile_gets_product(
  self,
  aisle: Int,
  products: [u32],
  number: Int,
  rest: (u64, [Basket]),
  done: Int,
  first: Int,
  unmarked: [u64],
  marks: [u64],
) {
  require are_of_aisle(products, aisle),
    0 <= number < products.size,
    0 <= first <= marks.size <= @size
  require @is_rest_of(products[number], rest, first),
    has_marked(rest.1, done, rest.0, unmarked, marks)
  require every basket in first..marks.size {
    @is_mark_of(unmarked[basket], basket, aisle, products[..number])
  }

  claim @is_rest_of(products[number], (rest.0, rest.1[done..]), marks.size)
  claim every basket in 0..first { marks[basket] == unmarked[basket] }
  claim every basket in first..marks.size {
    @is_mark_of(marks[basket], basket, aisle, products[..number + 1])
  }
}
