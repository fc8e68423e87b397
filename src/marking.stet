// Counts how many receipts a product shares with each of 64 others at once. Each basket gets a
// mark, which is a word with a bit for each of those, and a vector adds up the marks' bits.
import ./shelf { Basket, Shelf, aisle_size, is_among, together }

// The shelves are divided into at most this many parts, whose tables may take this much in all.
const most_parts = 16
const most_table_bytes = 64 << 20

// A byte can count this many baskets.
const most_in_a_byte = 255

// For each bit of a mark, the number of some root's baskets that have it.
pub type Counts = [u32; aisle_size]

pub spec fn cell(table: [Counts], row: Int, k: Int) -> Int {
  if 0 <= row < table.size and 0 <= k < aisle_size { table[row][k] } else { 0 }
}

// Divides the shelves among threads, which each fill a table of this many rows.
pub fn parts_of(shelves: [Shelf], rows: Size) -> List<[Shelf]> {
  claim if rows > 0 { identical(result.flat_map(part => part), shelves) }

  if rows == 0 or shelves.is_empty() { return [] }
  parts = (most_table_bytes / (4 * aisle_size * rows)).clamp(1, most_parts)
  shelves.chunks(shelves.size.ceil_div(parts)).list()
}

pub fn add_up(tables: [List<Counts>], rows: Size) -> List<Counts> {
  claim result.size == rows
  claim every at in 0..rows {
    every k in 0..aisle_size {
      cell(result, at, k) == tables.sum(table => cell(table, at, k))
    }
  }

  List.filled_by(rows, at => add_up_row(tables, at))
}

inline fn add_up_row(tables: [List<Counts>], at: Int) -> Counts {
  claim every k in 0..aisle_size { result[k] == tables.sum(table => cell(table, at, k)) }

  var sums: Counts = [0; aisle_size]
  for done, table in tables {
    invariant every k in 0..aisle_size { sums[k] == tables[..done].sum(each => cell(each, at, k)) }

    for k in 0..aisle_size { sums[k] += table[at][k] }
  }

  sums
}

pub proof fn parts_add_up(
  tables: [List<Counts>],
  at: Int,
  k: Int,
  parts: [[Shelf]],
  root: Int,
  other: Int,
) {
  require tables.size == parts.size
  require every part, table in tables { cell(table, at, k) >= together(parts[part], root, other) }

  spec excess =
    tables.sum(table => cell(table, at, k)) - together(parts.flat_map(part => part), root, other)
  claim excess >= 0
  claim if every part, table in tables {
    cell(table, at, k) == together(parts[part], root, other)
  } {
    excess == 0
  }

  if not parts.is_empty() {
    parts_add_up(tables[..parts.size - 1], at, k, parts[..parts.size - 1], root, other)
  }
}

pub spec fn marked(baskets: [Basket], marks: [u64], bit: Int) -> Int {
  baskets.count(basket => basket < marks.size and has_bit(marks[basket], bit))
}

// Counts each bit of the baskets' marks. The sums can't wrap, since each gets few enough baskets.
pub inline fn add_marks(baskets: [Basket], marks: [u64], edit counts: Counts) {
  claim every k in 0..aisle_size { counts[k] == (old counts)[k] + marked(baskets, marks, k) }

  for first in 0..baskets.size by most_in_a_byte {
    invariant every k in 0..aisle_size {
      counts[k] == (old counts)[k] + marked(baskets[..min(first, baskets.size)], marks, k)
    }

    some_baskets = baskets[first..min(first + most_in_a_byte, baskets.size)]
    var sums = [u8(0); aisle_size]
    for at, basket in some_baskets {
      invariant every k in 0..aisle_size { sums[k] == marked(some_baskets[..at], marks, k) }

      mark = marks[basket]
      for k in 0..aisle_size {
        sums[k] = if (mark >> k) & 1 != 0 { sums[k] +% 1 } else { sums[k] }
      }
    }

    for k in 0..aisle_size { counts[k] += sums[k] }
  }
}

pub inline fn set_bit(baskets: [Basket], bit: Int, edit marks: [u64]) {
  require 0 <= bit < aisle_size
  claim every basket, mark in marks {
    every k in 0..aisle_size {
      has_bit(mark, k)
        == (has_bit((old marks)[basket], k) or (k == bit and is_among(basket, baskets)))
    }
  }

  for basket in baskets { marks[basket] |= u64(1) << bit }
}
