// Counts how often each product sells with each of the very best sellers. Most pairs on a receipt
// have one of those, and a vector counts a whole aisle of them at once.
import parallel
import cpu/simd512
import ./index { Index, Product }
import ./shelf { Basket, Shelf, aisle_size, together }

// The staples are the products of this many aisles.
pub const staple_aisles = 2
pub const staple_count = staple_aisles * aisle_size

// The shelves are divided into at most this many parts, whose tables may take this much in all.
const most_parts = 16
const most_table_bytes = 64 << 20

// A byte can count this many baskets.
const most_in_a_byte = 255

// For each of an aisle's products, the number of receipts that it shares with some root.
pub type Counts = [u32; aisle_size]

pub spec fn cell(table: [Counts], row: Int, k: Int) -> Int {
  if 0 <= row < table.size and 0 <= k < aisle_size { table[row][k] } else { 0 }
}

// Returns the counts for each of the roots.
pub fn count_aisle(index: Index, aisle: Int, roots: [Product]) -> List<Counts> {
  claim are_counts(result, index.shelves, aisle, roots)

  parts = parts_of(index.shelves, roots.size)
  tables = parallel.filled_by(parts.size, part => count_shelves(parts[part], aisle, roots))
  prove every at, root in roots {
    every k in 0..aisle_size {
      tables.sum(table => cell(table, at, k))
        == together(index.shelves, root, aisle * aisle_size + k)
    }
  } by {
    parts_add_up(tables, at, k, parts, root, aisle * aisle_size + k)
  }

  add_up(tables, roots.size)
}

spec fn are_counts(table: [Counts], shelves: [Shelf], aisle: Int, roots: [Product]) -> Bool {
  table.size == roots.size and every at, root in roots {
    every k in 0..aisle_size {
      cell(table, at, k) == together(shelves, root, aisle * aisle_size + k)
    }
  }
}

// Divides the shelves among threads, which each fill a table of this many rows.
pub fn parts_of(shelves: [Shelf], rows: Size) -> List<[Shelf]> {
  claim if rows > 0 { identical(result.flat_map(part => part), shelves) }

  if rows == 0 or shelves.is_empty() { return [] }
  parts = (most_table_bytes / (4 * aisle_size * rows)).clamp(1, most_parts)
  shelves.chunks(shelves.size.ceil_div(parts)).list()
}

pub fn add_up(tables: [List<Counts>], rows: Size) -> List<Counts> {
  claim result.size == rows
  claim every at in 0..rows {
    every k in 0..aisle_size {
      cell(result, at, k) == tables.sum(table => cell(table, at, k))
    }
  }

  List.filled_by(rows, at => add_up_row(tables, at))
}

inline fn add_up_row(tables: [List<Counts>], at: Int) -> Counts {
  claim every k in 0..aisle_size { result[k] == tables.sum(table => cell(table, at, k)) }

  var sums: Counts = [0; aisle_size]
  for done, table in tables {
    invariant every k in 0..aisle_size { sums[k] == tables[..done].sum(each => cell(each, at, k)) }

    for k in 0..aisle_size { sums[k] += table[at][k] }
  }

  sums
}

pub proof fn parts_add_up(
  tables: [List<Counts>],
  at: Int,
  k: Int,
  parts: [[Shelf]],
  root: Int,
  other: Int,
) {
  require tables.size == parts.size
  require every part, table in tables { cell(table, at, k) >= together(parts[part], root, other) }

  spec excess =
    tables.sum(table => cell(table, at, k)) - together(parts.flat_map(part => part), root, other)
  claim excess >= 0
  claim if every part, table in tables {
    cell(table, at, k) == together(parts[part], root, other)
  } {
    excess == 0
  }

  if not parts.is_empty() {
    parts_add_up(tables[..parts.size - 1], at, k, parts[..parts.size - 1], root, other)
  }
}

fn count_shelves(shelves: [Shelf], aisle: Int, roots: [Product]) -> List<Counts> {
  claim are_counts(result, shelves, aisle, roots)

  var table = List<Counts>.filled(roots.size, [0; aisle_size])
  for shelf in shelves { count_shelf(shelf, aisle, roots, edit table) }

  table
}

simd fn count_shelf(shelf: Shelf, aisle: Int, roots: [Product], edit table: [Counts]) {
  claim every at, root in roots {
    every k in 0..aisle_size {
      cell(table, at, k) == cell(old table, at, k) + shelf.shared(root, aisle * aisle_size + k)
    }
  }

  simd512.enable()
  var marks = List.filled(shelf.size, u64(0))
  shelf.mark_aisle(aisle, u64.max_value(), edit marks)
  for at, root in roots {
    invariant every row, each in roots {
      every k in 0..aisle_size {
        cell(table, row, k)
          == cell(old table, row, k)
            + if row < at { shelf.shared(each, aisle * aisle_size + k) } else { 0 }
      }
    }

    add_marks(shelf.baskets_of(root), marks, edit table[at])
  }
}

pub spec fn marked(baskets: [Basket], marks: [u64], bit: Int) -> Int {
  baskets.count(basket => basket < marks.size and has_bit(marks[basket], bit))
}

// Counts each bit of the baskets' marks. The sums can't wrap, since each gets few enough baskets.
pub inline fn add_marks(baskets: [Basket], marks: [u64], edit counts: Counts) {
  claim every k in 0..aisle_size { counts[k] == (old counts)[k] + marked(baskets, marks, k) }

  for first in 0..baskets.size by most_in_a_byte {
    invariant every k in 0..aisle_size {
      counts[k] == (old counts)[k] + marked(baskets[..min(first, baskets.size)], marks, k)
    }

    some_baskets = baskets[first..min(first + most_in_a_byte, baskets.size)]
    var sums = [u8(0); aisle_size]
    for at, basket in some_baskets {
      invariant every k in 0..aisle_size { sums[k] == marked(some_baskets[..at], marks, k) }

      mark = marks[basket]
      for k in 0..aisle_size {
        sums[k] = if (mark >> k) & 1 != 0 { sums[k] +% 1 } else { sums[k] }
      }
    }

    for k in 0..aisle_size { counts[k] += sums[k] }
  }
}
