// Combinations and their counts. There can be millions, so their products lie end to end in one
// list.
import parallel
import ./index { Product }
import ./names

// How many combinations ahead to fetch what's far apart in memory.
const prefetch_distance = 16

// `count` is how many receipts have all of the products.
data Entry { count: u32, size: u32, start: Size }

pub type Combinations { entries: List<Entry> = [], products: List<Product> = [] }

pub fn Combinations.new() -> Combinations { Combinations {} }

pub fn Combinations.size(self) -> Size { @entries.size }

pub inline fn Combinations.count(self, number: Int) -> u32 { @entries[number].count }

pub inline fn Combinations.products_of(self, number: Int) -> [Product] {
  @entries[number].products_in(@products)
}

inline fn Entry.products_in(self, products: [Product]) -> [Product] {
  from products

  products[@start..@start + @size]
}

// The products have to be in ascending order.
pub fn Combinations.add(edit self, products: [Product], count: u32) {
  @entries.push(Entry { count, size: u32(products.size), start: @products.size })
  @products.extend(products)
}

pub fn Combinations.add_all(edit self, more: Combinations) {
  for entry in more.entries {
    @entries.push(Entry { ..entry, start: @products.size + entry.start })
  }

  @products.extend(more.products)
}

// Puts the commonest first, with ties by their products. No two combinations tie on both, so it
// leaves no trace of the order that they were found in.
//
// It also drops a combination that's the start of another with the same count, which is one that a
// worse seller always comes with. If there's any such other, the next in order is one.
pub fn Combinations.into_report(take self) -> Combinations {
  var entries = take @entries
  parallel.sort_by_int(edit entries, entry => -Int(entry.count))

  // Those that tie are put side by side in memory before they're compared.
  var products = List<Product>(), ties: List<Int> = [0]
  products.reserve_exact(@products.size)
  for number in 0..entries.size {
    if entries.get(number + prefetch_distance) is some(later) { @products.prefetch(later.start) }
    if number > 0 and entries[number].count != entries[number - 1].count { ties.push(number) }
    start = products.size
    products.extend(entries[number].products_in(@products))
    entries[number].start = start
  }

  ties.push(entries.size)
  parallel.parts(edit entries, ties, (_, edit tied) => {
    parallel.sort_with(edit tied, (a, b) => a.products_in(products) < b.products_in(products))
  })

  var kept = 0
  for number in 0..entries.size {
    entry = entries[number]
    is_covered = entries.get(number + 1) is some(next)
      and next.count == entry.count
      and next.products_in(products).starts_with(entry.products_in(products))
    entries[kept] = entry
    kept += Int(not is_covered)
  }

  entries.truncate(kept)
  Combinations { entries, products }
}

// A hash table that finds a combination by its products. A slot has a combination's number plus 1,
// or 0 if it's free. The number of slots is a power of two, and at least a third of them are free.
// Item n of `sizes` says whether any combination has n products.
pub type Lookup { combinations: read Combinations, slots: List<Size>, sizes: List<Bool> }

pub fn Lookup.new(combinations: Combinations) -> Lookup {
  slot_count = 1 << (combinations.size() * 3 / 2).bit_width()
  homes = parallel.filled_by(combinations.size(), number => {
    home_slot(combinations.products_of(number), slot_count)
  })

  var slots = List<Size>.filled(slot_count, 0)
  for number, home in homes {
    if homes.get(number + prefetch_distance) is some(later) { slots.prefetch(later) }
    var at = home
    while slots[at] != 0 { at = (at + 1) & (slot_count - 1) }
    slots[at] = number + 1
  }

  var sizes = List<Bool>()
  for entry in combinations.entries {
    sizes.grow_to(entry.size + 1, false)
    sizes[entry.size] = true
  }

  Lookup { combinations, slots, sizes }
}

pub fn Lookup.has_any_of_size(self, size: Int) -> Bool { @sizes.get(size) == true }

pub fn Lookup.count_of(self, products: [Product]) -> u32? {
  var at = home_slot(products, @slots.size)
  while @slots[at] != 0 {
    number = @slots[at] - 1
    if @combinations.products_of(number) == products { return @combinations.count(number) }
    at = (at + 1) & (@slots.size - 1)
  }

  none
}

fn home_slot(products: [Product], slot_count: Int) -> Int {
  var hash = u64(products.size)
  for product in products { hash = names.mix(hash ^ product) }
  Int(hash & u64(slot_count - 1))
}
