// Finds the products that share receipts with a named one, and picks its strongest partners.
import parallel
import cpu/simd512
import ./index { Index, Product }
import ./shelf { Shelf, aisle_size }
import ./sieve
import ./staples { Counts }
import ./strength { Evidence }
import ./thresholds { Positive }

// A named product, and its section's least count.
pub data Subject { product: Product, min_count: Positive }

// A product that's on at least the least count of a subject's receipts. The evidence is for
// suggesting it, given the subject.
pub data Companion { product: Product, evidence: Evidence }

// Returns each subject's companions, best seller first. A frequent subject is one of its own.
pub fn companions(index: Index, subjects: [Subject]) -> List<List<Companion>> {
  groups = parallel.map(subjects.chunks(aisle_size).list(), group => {
    table = count_group(index, group)
    List.filled_by(group.size, k => companions_in(index, table, k, group[k]))
  })

  groups.flatten()
}

fn companions_in(index: Index, table: [Counts], k: Int, subject: Subject) -> List<Companion> {
  var found = List<Companion>()
  for product, counts in table {
    if counts[k] < subject.min_count { continue }
    (given, suggested) = (index.sales[subject.product], index.sales[product])
    evidence = Evidence { given, suggested, both: counts[k] }
    found.push(Companion { product: u32(product), evidence })
  }

  found
}

// Returns how many receipts each product shares with each of the subjects. They're counted as an
// aisle of staples is, with a bit for each in a basket's mark.
fn count_group(index: Index, group: [Subject]) -> List<Counts> {
  rows = index.sales.size
  parts = staples.parts_of(index.shelves, rows)
  tables = parallel.filled_by(parts.size, part => count_shelves(parts[part], group, rows))
  staples.add_up(tables, rows)
}

fn count_shelves(shelves: [Shelf], group: [Subject], rows: Size) -> List<Counts> {
  var table = List<Counts>.filled(rows, [0; aisle_size])
  for shelf in shelves { count_shelf(shelf, group, edit table) }

  table
}

simd fn count_shelf(shelf: Shelf, group: [Subject], edit table: [Counts]) {
  simd512.enable()
  var marks = List.filled(shelf.size, u64(0))
  for k, subject in group {
    sieve.set_bit(shelf.baskets_of(subject.product), k, edit marks)
  }

  for product in 0..table.size {
    staples.add_marks(shelf.baskets_of(product), marks, edit table[product])
  }
}

// Returns the first `top` of the companions that are partners.
pub fn strongest(index: Index, subject: Product, all: [Companion], top: Size) -> List<Companion> {
  var found =
    all.filter(each => each.product != subject and each.evidence.beats_chance(index.receipt_count))
  found.sort_with((a, b) => a.comes_before(b, index))
  found.truncate(top)
  found
}

fn Companion.comes_before(self, other: Companion, index: Index) -> Bool {
  if @evidence.has_more_lift(other.evidence) { return true }
  if other.evidence.has_more_lift(@evidence) { return false }
  if @evidence.both != other.evidence.both { return @evidence.both > other.evidence.both }
  index.names[@product] < index.names[other.product]
}
