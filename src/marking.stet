// Counts how many receipts a product shares with each of 64 others at once. Each basket gets a
// mark, which is a word with a bit for each of those, and a vector adds up the marks' bits.
import parallel
import cpu/simd512
import ./index { Product }
import ./shelf { Basket, Shelf, aisle_size, is_among, together }

// The shelves are divided into at most this many parts, whose tables may take this much in all.
const most_parts = 16
const most_table_bytes = 64 << 20

// A byte can count this many baskets.
const most_in_a_byte = 255

// For each bit of a mark, the number of some root's baskets that have it.
pub type Counts = [u32; aisle_size]

pub spec fn cell(table: [Counts], row: Int, k: Int) -> Int {
  if 0 <= row < table.size and 0 <= k < aisle_size { table[row][k] } else { 0 }
}

// Says what the bits of a mark stand for, and sets them. The roots are counted in turn, and the
// marks may change from one to the next.
pub trait Marker {
  // If each bit stands for just one product, the counts are exact. Otherwise they're upper bounds.
  const is_exact: Bool

  // While the root is counted, every basket that has the product has this bit.
  spec stands_for(self, bit: Int, product: Int, root: Int) -> Bool

  pure first_marks(self, shelf: Shelf) -> List<u64>
    claim are_marks(result, self, shelf, 0)

  // Takes the last root's marks, and makes them the next one's. By default, they stay the same.
  pure advance(self, shelf: Shelf, last: Product, next: Product, edit marks: [u64]) {
    claim if are_marks(old marks, self, shelf, last) { are_marks(marks, self, shelf, next) }
  }
}

spec fn are_marks<M: Marker>(marks: [u64], marker: M, shelf: Shelf, root: Int) -> Bool {
  marks.size == shelf.size and every k in 0..aisle_size {
    every product: Int {
      if marker.stands_for(k, product, root) {
        every basket, mark in marks {
          if shelf.has(product, basket) {
            has_bit(mark, k)
          } else {
            not (M.is_exact and has_bit(mark, k))
          }
        }
      }
    }
  }
}

spec fn is_count(counted: Int, shared: Int, is_exact: Bool) -> Bool {
  counted == shared or (counted > shared and not is_exact)
}

// Each root's row has what it shares with the products that the bits stand for.
spec fn are_counts<M: Marker>(
  table: [Counts],
  shelves: [Shelf],
  roots: [Product],
  marker: M,
) -> Bool {
  table.size == roots.size and every at, root in roots {
    every k in 0..aisle_size {
      every product: Int {
        if marker.stands_for(k, product, root) {
          is_count(cell(table, at, k), together(shelves, root, product), M.is_exact)
        }
      }
    }
  }
}

// Returns the counts for each of the roots, after one pass over the shelves.
pub fn count<M: Marker>(shelves: [Shelf], roots: [Product], marker: M) -> List<Counts> {
  claim are_counts(result, shelves, roots, marker)

  parts = parts_of(shelves, roots.size)
  tables = parallel.filled_by(parts.size, part => count_shelves(parts[part], roots, marker))
  prove every at, root in roots {
    every k in 0..aisle_size {
      every product: Int {
        if marker.stands_for(k, product, root) {
          is_count(
            tables.sum(table => cell(table, at, k)),
            together(shelves, root, product),
            M.is_exact,
          )
        }
      }
    }
  } by {
    parts_add_up(tables, at, k, parts, root, product)
  }

  add_up(tables, roots.size)
}

// Divides the shelves among threads, which each fill a table of this many rows.
fn parts_of(shelves: [Shelf], rows: Size) -> List<[Shelf]> {
  claim if rows > 0 { identical(result.flat_map(part => part), shelves) }

  if rows == 0 or shelves.is_empty() { return [] }
  parts = (most_table_bytes / (4 * aisle_size * rows)).clamp(1, most_parts)
  shelves.chunks(shelves.size.ceil_div(parts)).list()
}

fn add_up(tables: [List<Counts>], rows: Size) -> List<Counts> {
  claim result.size == rows
  claim every at in 0..rows {
    every k in 0..aisle_size {
      cell(result, at, k) == tables.sum(table => cell(table, at, k))
    }
  }

  List.filled_by(rows, at => add_up_row(tables, at))
}

inline fn add_up_row(tables: [List<Counts>], at: Int) -> Counts {
  claim every k in 0..aisle_size { result[k] == tables.sum(table => cell(table, at, k)) }

  var sums: Counts = [0; aisle_size]
  for done, table in tables {
    invariant every k in 0..aisle_size { sums[k] == tables[..done].sum(each => cell(each, at, k)) }

    for k in 0..aisle_size { sums[k] += table[at][k] }
  }

  sums
}

proof fn parts_add_up(
  tables: [List<Counts>],
  at: Int,
  k: Int,
  parts: [[Shelf]],
  root: Int,
  other: Int,
) {
  require tables.size == parts.size
  require every part, table in tables { cell(table, at, k) >= together(parts[part], root, other) }

  spec excess =
    tables.sum(table => cell(table, at, k)) - together(parts.flat_map(part => part), root, other)
  claim excess >= 0
  claim if every part, table in tables {
    cell(table, at, k) == together(parts[part], root, other)
  } {
    excess == 0
  }

  if not parts.is_empty() {
    parts_add_up(tables[..parts.size - 1], at, k, parts[..parts.size - 1], root, other)
  }
}

fn count_shelves<M: Marker>(shelves: [Shelf], roots: [Product], marker: M) -> List<Counts> {
  claim are_counts(result, shelves, roots, marker)

  var table = List<Counts>.filled(roots.size, [0; aisle_size])
  for shelf in shelves { count_shelf(shelf, roots, marker, edit table) }

  table
}

simd fn count_shelf<M: Marker>(shelf: Shelf, roots: [Product], marker: M, edit table: [Counts]) {
  claim every at, root in roots {
    every k in 0..aisle_size {
      every product: Int {
        if marker.stands_for(k, product, root) {
          is_count(
            cell(table, at, k) - cell(old table, at, k),
            shelf.shared(root, product),
            M.is_exact,
          )
        }
      }
    }
  }

  simd512.enable()
  var marks = marker.first_marks(shelf), last: Product = 0
  for at, root in roots {
    // The marks are right for the root that was counted last.
    invariant are_marks(marks, marker, shelf, last)

    // Each root that's done has had this shelf's receipts added to its row.
    invariant every row, each in roots {
      every k in 0..aisle_size {
        every product: Int {
          if marker.stands_for(k, product, each) {
            is_count(
              cell(table, row, k) - cell(old table, row, k),
              if row < at { shelf.shared(each, product) } else { 0 },
              M.is_exact,
            )
          }
        }
      }
    }

    marker.advance(shelf, last, root, edit marks)
    add_marks(shelf.baskets_of(root), marks, edit table[at])
    last = root
  }
}

spec fn marked(baskets: [Basket], marks: [u64], bit: Int) -> Int {
  baskets.count(basket => basket < marks.size and has_bit(marks[basket], bit))
}

// Counts each bit of the baskets' marks. The sums can't wrap, since each gets few enough baskets.
inline fn add_marks(baskets: [Basket], marks: [u64], edit counts: Counts) {
  claim every k in 0..aisle_size { counts[k] == (old counts)[k] + marked(baskets, marks, k) }

  for first in 0..baskets.size by most_in_a_byte {
    invariant every k in 0..aisle_size {
      counts[k] == (old counts)[k] + marked(baskets[..min(first, baskets.size)], marks, k)
    }

    some_baskets = baskets[first..min(first + most_in_a_byte, baskets.size)]
    var sums = [u8(0); aisle_size]
    for at, basket in some_baskets {
      invariant every k in 0..aisle_size { sums[k] == marked(some_baskets[..at], marks, k) }

      mark = marks[basket]
      for k in 0..aisle_size {
        sums[k] = if (mark >> k) & 1 != 0 { sums[k] +% 1 } else { sums[k] }
      }
    }

    for k in 0..aisle_size { counts[k] += sums[k] }
  }
}

pub inline fn set_bit(baskets: [Basket], bit: Int, edit marks: [u64]) {
  require 0 <= bit < aisle_size
  claim every basket, mark in marks {
    every k in 0..aisle_size {
      has_bit(mark, k)
        == (has_bit((old marks)[basket], k) or (k == bit and is_among(basket, baskets)))
    }
  }

  for basket in baskets { marks[basket] |= u64(1) << bit }
}
