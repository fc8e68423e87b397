// Counts how often each product sells with each of the very best sellers. Most pairs on a receipt
// have one of those, and a vector counts a whole aisle of them at once.
import parallel
import cpu/simd512
import ./index { Index, Product }
import ./marking { Counts, cell }
import ./shelf { Shelf, aisle_size, together }

// The staples are the products of this many aisles.
pub const staple_aisles = 2
pub const staple_count = staple_aisles * aisle_size

// Returns the counts for each of the roots.
pub fn count_aisle(index: Index, aisle: Int, roots: [Product]) -> List<Counts> {
  claim are_counts(result, index.shelves, aisle, roots)

  parts = marking.parts_of(index.shelves, roots.size)
  tables = parallel.filled_by(parts.size, part => count_shelves(parts[part], aisle, roots))
  prove every at, root in roots {
    every k in 0..aisle_size {
      tables.sum(table => cell(table, at, k))
        == together(index.shelves, root, aisle * aisle_size + k)
    }
  } by {
    marking.parts_add_up(tables, at, k, parts, root, aisle * aisle_size + k)
  }

  marking.add_up(tables, roots.size)
}

spec fn are_counts(table: [Counts], shelves: [Shelf], aisle: Int, roots: [Product]) -> Bool {
  table.size == roots.size and every at, root in roots {
    every k in 0..aisle_size {
      cell(table, at, k) == together(shelves, root, aisle * aisle_size + k)
    }
  }
}

fn count_shelves(shelves: [Shelf], aisle: Int, roots: [Product]) -> List<Counts> {
  claim are_counts(result, shelves, aisle, roots)

  var table = List<Counts>.filled(roots.size, [0; aisle_size])
  for shelf in shelves { count_shelf(shelf, aisle, roots, edit table) }

  table
}

simd fn count_shelf(shelf: Shelf, aisle: Int, roots: [Product], edit table: [Counts]) {
  claim every at, root in roots {
    every k in 0..aisle_size {
      cell(table, at, k) == cell(old table, at, k) + shelf.shared(root, aisle * aisle_size + k)
    }
  }

  simd512.enable()
  var marks = List.filled(shelf.size, u64(0))
  shelf.mark_aisle(aisle, u64.max_value(), edit marks)
  for at, root in roots {
    invariant every row, each in roots {
      every k in 0..aisle_size {
        cell(table, row, k)
          == cell(old table, row, k)
            + if row < at { shelf.shared(each, aisle * aisle_size + k) } else { 0 }
      }
    }

    marking.add_marks(shelf.baskets_of(root), marks, edit table[at])
  }
}
