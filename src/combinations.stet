// Combinations and their counts. There can be millions, so their products lie end to end in one
// list.
import parallel
import ./index { Product }
import ./names

part proofs/combinations

// How many combinations ahead to fetch what's far apart in memory.
const prefetch_distance = 16

// A combination with more products than this is slow to look up.
const most_short = 32

// `count` is how many receipts have all of the products.
data Entry { count: u32, size: u32, start: Size }

pub type Combinations { entries: List<Entry> = [], products: List<Product> = [] }
  claim every entry in @entries { entry.start + entry.size <= @products.size }

// A combination, as claims see it.
pub spec data Row { count: u32, products: List<Product> }

pub spec fn Combinations.rows(self) -> [Row] { rows_of(@entries, @products) }

spec fn rows_of(entries: [Entry], products: [Product]) -> [Row] {
  entries.map(entry => entry.row_in(products))
}

spec fn Entry.row_in(self, products: [Product]) -> Row {
  opaque

  claim result.count == @count

  Row {
    count: @count,
    products: if @start + @size <= products.size { products[@start..@start + @size] } else { [] },
  }
}

// The commonest come first, with ties by their products.
spec fn Row.precedes(self, other: Row) -> Bool {
  @count > other.count or (@count == other.count and @products < other.products)
}

// It has all of the other's products and as many receipts, so they're the same receipts.
spec fn Row.covers(self, other: Row) -> Bool {
  @count == other.count and other.products.is_prefix_of(@products)
}

// The report has those rows that no other covers, each once and in order.
spec fn is_report_of(report: [Row], found: [Row]) -> Bool {
  report.strictly_sorted((a, b) => a.precedes(b))
    and (every row in report { found.has(row) })
    and every row in found { report.has(row) == not is_covered(row, found) }
}

spec fn is_covered(row: Row, found: [Row]) -> Bool {
  any other in found { other != row and other.covers(row) }
}

pub fn Combinations.new() -> Combinations { Combinations {} }

pub fn Combinations.size(self) -> Size {
  claim result == @rows().size

  @entries.size
}

pub inline fn Combinations.count(self, number: Int) -> u32 {
  claim 0 <= number < @rows().size and result == @rows()[number].count

  @entries[number].count
}

pub inline fn Combinations.products_of(self, number: Int) -> [Product] {
  claim 0 <= number < @rows().size and result == @rows()[number].products

  @entries[number].products_in(@products)
}

inline fn Entry.products_in(self, products: [Product]) -> [Product] {
  from products

  products[@start..@start + @size]
}

// The products have to be in ascending order.
pub fn Combinations.add(edit self, products: [Product], count: u32) {
  claim @rows() == old @rows() + [Row { count, products }]

  @entries.push(Entry { count, size: u32(products.size), start: @products.size })
  @products.extend(products)
}

pub fn Combinations.add_all(edit self, more: Combinations) {
  claim @rows() == old @rows() + more.rows()

  for entry in more.entries {
    @entries.push(Entry { ..entry, start: @products.size + entry.start })
  }

  @products.extend(more.products)
}

// Puts the commonest first, with ties by their products. No two combinations tie on both, so it
// leaves no trace of the order that they were found in.
//
// It also drops a combination that's the start of another with the same count, which is one that a
// worse seller always comes with.
pub fn Combinations.into_report(take self) -> Combinations {
  claim is_report_of(result.rows(), old @rows())

  Combinations { entries: found, products: scattered } = take self
  var entries = found
  parallel.sort_by_int(edit entries, entry => -Int(entry.count))
  products = gather(edit entries, scattered)
  spec unsorted = entries
  sort_ties(edit entries, products)
  proof reordering_keeps_rows(entries, unsorted, products)
  spec sorted = rows_of(entries, products)
  drop_covered(edit entries, products)
  proof same_rows_have_the_same_report(rows_of(entries, products), sorted, old @rows())
  Combinations { entries, products }
}

// Puts the entries' products side by side in memory, so that they're quick to compare.
fn gather(edit entries: [Entry], scattered: [Product]) -> List<Product> {
  claim every at, entry in entries {
    entry.start + entry.size <= result.size
      and entry.row_in(result) == (old entries)[at].row_in(scattered)
  }

  claim rows_of(entries, result) == rows_of(old entries, scattered)

  var products = List<Product>()
  products.reserve_exact(scattered.size)
  for number in 0..entries.size {
    if entries.get(number + prefetch_distance) is some(later) { scattered.prefetch(later.start) }
    start = products.size
    products.extend(entries[number].products_in(scattered))
    entries[number].start = start
  }

  products
}

// Sorts each run of entries that have the same count.
fn sort_ties(edit entries: [Entry], products: [Product]) {
  proved require every at, entry in entries {
    entry.start + entry.size <= products.size
      and every earlier in 0..at { entries[earlier].count >= entry.count }
  }

  claim is_permutation(entries, old entries) and is_in_order(rows_of(entries, products))

  ties = ties_in(entries)
  parallel.parts(edit entries, ties, (run, edit tied) => {
    invariant every at, entry in entries { entry.count == (old entries)[at].count }
    invariant every at in 0..ties[run] {
      every earlier in 0..at {
        not entries[at].row_in(products).precedes(entries[earlier].row_in(products))
      }
    }

    sort_by_products(edit tied, products)
  })
}

fn sort_by_products(edit entries: [Entry], products: [Product]) {
  proved require every entry in entries {
    entry.start + entry.size <= products.size and entry.count == entries[0].count
  }

  claim is_permutation(entries, old entries)
  claim every at, entry in entries {
    entry.count == (old entries)[at].count and every earlier in 0..at {
      not entry.row_in(products).precedes(entries[earlier].row_in(products))
    }
  }

  parallel.sort_with(edit entries, (a, b) => a.products_in(products) < b.products_in(products))
}

// Returns the bounds of the runs that have the same count.
fn ties_in(entries: [Entry]) -> List<Int> {
  claim result.first() == 0 and result.last() == entries.size
  claim every run in 1..result.size { is_run(entries, result[run - 1], result[run]) }

  var ties: List<Int> = [0]
  for number in 1..entries.size {
    invariant ties[ties.size - 1] < number
      and is_run(entries, ties[ties.size - 1], min(number, entries.size))

    if entries[number].count != entries[number - 1].count { ties.push(number) }
  }

  ties.push(entries.size)
  ties
}

// If any other row covers one, the next in order does.
fn drop_covered(edit entries: List<Entry>, products: [Product]) {
  spec rows = rows_of(old entries, products)
  proved require is_in_order(rows_of(entries, products))
  claim every entry in entries { (old entries).has(entry) }
  claim is_report_of(rows_of(entries, products), rows)

  var kept = 0
  for number in 0..entries.size {
    invariant every later in number..entries.size { entries[later] == (old entries)[later] }
    invariant rows_of(entries[..kept], products) == uncovered(rows, number)

    entry = entries[number]
    is_dropped = entries.get(number + 1) is some(next)
      and next.count == entry.count
      and next.products_in(products).starts_with(entry.products_in(products))
    entries[kept] = entry
    kept += Int(not is_dropped)
  }

  proof uncovered_rows_are_the_report(rows)
  entries.truncate(kept)
}

// A hash table that finds a combination by its products. A slot has a combination's number plus 1,
// or 0 if it's free. The number of slots is a power of two, and at least a third of them are free.
// Item n of `sizes` says whether any combination has n products, and `rank_sums` has the size and
// the `rank_sum_of` of each long one.
pub type Lookup {
  pub readonly combinations: read Combinations,
  slots: List<Size>,
  sizes: List<Bool>,
  rank_sums: Set<(Int, Int)>,
}
  claim @slots.size > 0 and has_rows(@slots, @combinations.rows(), @combinations.rows().size)
  claim every row in @combinations.rows() { @sizes.get(row.products.size) == true }
  claim every row in @combinations.rows() { has_rank_sum(@rank_sums, row.products) }

pub spec fn Combinations.count_of(self, products: [Product]) -> u32? {
  opaque

  at = try @rows().find_where(row => row.products == products)
  @rows()[at].count
}

pub fn Lookup.new(combinations: Combinations) -> Lookup {
  claim identical(result.combinations, combinations)

  Lookup {
    combinations,
    slots: slots_for(combinations),
    sizes: sizes_in(combinations),
    rank_sums: rank_sums_in(combinations),
  }
}

fn slots_for(combinations: Combinations) -> List<Size> {
  spec rows = combinations.rows()
  claim result.size > 0 and has_rows(result, rows, rows.size)

  slot_count = 1 << (combinations.size() * 3 / 2).bit_width()
  homes = parallel.filled_by(combinations.size(), number => {
    home_slot(hash_all(combinations.products_of(number)), slot_count)
  })

  var slots = List<Size>.filled(slot_count, 0)
  for number, home in homes {
    invariant slots.size == slot_count and has_rows(slots, rows, number)

    if homes.get(number + prefetch_distance) is some(later) { slots.prefetch(later) }
    var at = home
    while slots[at] != 0 {
      invariant is_filled(slots, home, at, number)

      at = next_slot(at, slot_count)
    }

    slots[at] = number + 1
  }

  slots
}

fn sizes_in(combinations: Combinations) -> List<Bool> {
  claim every row in combinations.rows() { result.get(row.products.size) == true }

  var sizes = List<Bool>()
  for number in 0..combinations.size() {
    size = combinations.products_of(number).size
    sizes.grow_to(size + 1, false)
    sizes[size] = true
  }

  sizes
}

// Adds up the products' ranks. Unlike a hash, that's quick to work out again for all but one of the
// products.
pub inline fn rank_sum_of(products: [Product]) -> Int {
  claim result == sum_of(products)

  products.sum(product => Int(product))
}

pub spec fn sum_of(products: [Product]) -> Int { products.sum(product => Int(product)) }

spec fn has_rank_sum(rank_sums: Set<(Int, Int)>, products: [Product]) -> Bool {
  products.size <= most_short or rank_sums.has((products.size, sum_of(products)))
}

fn rank_sums_in(combinations: Combinations) -> Set<(Int, Int)> {
  claim every row in combinations.rows() { has_rank_sum(result, row.products) }

  var rank_sums = Set<(Int, Int)>()
  for number in 0..combinations.size() {
    products = combinations.products_of(number)
    if products.size > most_short { rank_sums.add((products.size, rank_sum_of(products))) }
  }

  rank_sums
}

pub fn Lookup.may_have(self, size: Int, rank_sum: Int) -> Bool {
  claim result or every row in @combinations.rows() {
    row.products.size != size or sum_of(row.products) != rank_sum
  }

  @sizes.get(size) == true and (size <= most_short or @rank_sums.has((size, rank_sum)))
}

pub fn Lookup.count_of(self, products: [Product]) -> u32? {
  claim result == @combinations.count_of(products)

  @count_of_hashed(products, hash_all(products))
}

pub fn Lookup.count_of_hashed(self, products: [Product], hash: u64) -> u32? {
  proved require hash == hash_of(products)
  claim result == @combinations.count_of(products)

  var at = home_slot(hash, @slots.size)
  while @slots[at] != 0 {
    invariant if @combinations.rows().find_where(row => row.products == products) is some(first) {
      leads_to(@slots, at, first)
    }

    number = @slots[at] - 1
    if @combinations.products_of(number) == products { return @combinations.count(number) }
    at = next_slot(at, @slots.size)
  }

  none
}

inline fn next_slot(at: Int, slot_count: Int) -> Int {
  if at + 1 == slot_count { 0 } else { at + 1 }
}

inline fn home_slot(hash: u64, slot_count: Size) -> Int { Int(hash & u64(slot_count - 1)) }

// It mustn't be all zeros or all ones, which `mix` leaves as they are.
pub const empty_hash = u64(0x243f_6a88_85a3_08d3)

pub inline fn hash_with(hash: u64, product: Product) -> u64 { names.mix(hash ^ product) }

pub spec fn hash_of(products: [Product]) -> u64 {
  last = products.last() else return empty_hash
  hash_with(hash_of(products[..products.size - 1]), last)
}

fn hash_all(products: [Product]) -> u64 {
  claim result == hash_of(products)

  var hash = empty_hash
  for product in products { hash = hash_with(hash, product) }

  hash
}
