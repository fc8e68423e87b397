// Counts how often each product sells with each of the very best sellers. Most pairs on a receipt
// have one of those, and a vector counts a whole aisle of them at once.
import parallel
import cpu/simd512
import ./index { Index, Product }
import ./shelf { Basket, Shelf, aisle_size }

// The staples are the products of this many aisles.
pub const staple_aisles = 2
pub const staple_count = staple_aisles * aisle_size

// The shelves are divided into at most this many parts, whose tables may take this much in all.
const most_parts = 16
const most_table_bytes = 64 << 20

// A byte can count this many baskets.
const most_in_a_byte = 255

// For each of an aisle's products, the number of receipts that it shares with some root.
pub type Counts = [u32; aisle_size]

// Returns the counts for each of the roots.
pub fn count_aisle(index: Index, aisle: Int, roots: [Product]) -> List<Counts> {
  sum_over_shelves(
    index,
    roots.size,
    (shelf, edit table) => count_shelf(shelf, aisle, roots, edit table),
  )
}

// Returns a table that `add` has added each shelf to.
pub inline fn sum_over_shelves(
  index: Index,
  rows: Size,
  add: pure fn(Shelf, edit [Counts]),
) -> List<Counts> {
  if rows == 0 { return [] }
  parallel.fold(
    index.shelves.size,
    (most_table_bytes / (4 * aisle_size * rows)).clamp(1, most_parts),
    List<Counts>.filled(rows, [0; aisle_size]),
    (edit table, number) => add(index.shelves[number], edit table),
    (edit table, take more) => {
      for at, counts in more {
        for k in 0..aisle_size { table[at][k] += counts[k] }
      }
    },
  )
}

simd fn count_shelf(shelf: Shelf, aisle: Int, roots: [Product], edit table: [Counts]) {
  simd512.enable()
  var marks = List.filled(shelf.size, u64(0))
  shelf.mark_aisle(aisle, u64.max_value(), edit marks)
  for at, root in roots { add_marks(shelf.baskets_of(root), marks, edit table[at]) }
}

// Counts each bit of the baskets' marks. The sums can't wrap, since each gets few enough baskets.
pub inline fn add_marks(baskets: [Basket], marks: [u64], edit counts: Counts) {
  for some_baskets in baskets.chunks(most_in_a_byte) {
    var sums = [u8(0); aisle_size]
    for basket in some_baskets {
      mark = marks[basket]
      for k in 0..aisle_size {
        sums[k] = if (mark >> k) & 1 != 0 { sums[k] +% 1 } else { sums[k] }
      }
    }

    for k in 0..aisle_size { counts[k] += sums[k] }
  }
}
