// Counts how often each product sells with each of the very best sellers. Most pairs on a receipt
// have one of those, and a vector counts a whole aisle of them at once.
import ./index { Index, Product }
import ./marking { Counts, Marker, cell }
import ./shelf { Shelf, aisle_size, together }

// The staples are the products of this many aisles.
pub const staple_aisles = 2
pub const staple_count = staple_aisles * aisle_size

// Returns the counts for each of the roots.
pub fn count_aisle(index: Index, aisle: Int, roots: [Product]) -> List<Counts> {
  claim are_counts(result, index.shelves, aisle, roots)

  marking.count(index.shelves, roots, Aisle { number: aisle })
}

spec fn are_counts(table: [Counts], shelves: [Shelf], aisle: Int, roots: [Product]) -> Bool {
  table.size == roots.size and every at, root in roots {
    every k in 0..aisle_size {
      cell(table, at, k) == together(shelves, root, aisle * aisle_size + k)
    }
  }
}

// A mark has a bit for each of the aisle's products.
data Aisle { number: Size }

Aisle is Marker {
  is_exact = true

  spec fn stands_for(self, bit: Int, product: Int, _root: Int) -> Bool {
    product == @number * aisle_size + bit
  }

  fn first_marks(self, shelf: Shelf) -> List<u64> {
    var marks = List.filled(shelf.size, u64(0))
    shelf.mark_aisle(@number, u64.max_value(), edit marks)
    marks
  }
}
