// A section's suggestions depend on receipts that lack its product. A view has what's needed of
// those: some products' bitmaps, with a row for each basket of a root.
import parallel
import ./crossing { Crossing }
import ./grid { block_rows }
import ./groups
import ./index { Index, Product }
import ./pairs { Likely }

pub data Request { root: Product, products: Set<Product> }

pub data View { root: Product, row_count: u32, bitmaps: Map<Product, List<u64>> }

// Gives `visit` the view for each request in turn. The roots have to differ.
pub fn each_view(index: Index, requests: [Request], group_bytes: Int, visit: fn(View)) {
  var likely = List.filled(index.sales.size, Likely {})
  for request in requests {
    likely[request.root].mates = request.products.keys().sorted()
  }

  roots = requests.map(request => request.root)
  grouped = groups.split(roots, group_bytes, root => crossing.bytes_for(index, root, likely[root]))
  var crossed = Crossing.new(index.shelves)
  for group in grouped {
    crossed.cross(index.shelves, group, likely)
    for view in parallel.map(group, root => view_of(index, crossed, root, likely[root])) {
      visit(view)
    }
  }
}

fn view_of(index: Index, crossed: Crossing, root: Product, likely: Likely) -> View {
  (mates, grid) = crossed.grid_of(root, likely, min_count: 0)
  var view = View { root, row_count: index.sales[root], bitmaps: Map() }
  for mate in mates {
    var bitmap = List.filled(grid.blocks, u64(0))
    grid.write_bitmap(mate.column, 0, edit bitmap)
    view.bitmaps[mate.product] = bitmap
  }

  view
}

// If the product wasn't asked for, this looks up each of its baskets among the root's.
pub fn View.bitmap_of(self, product: Product, index: Index) -> List<u64> {
  if @bitmaps.get(product) is some(known) { return known }

  var bitmap = List.filled(Int(@row_count).ceil_div(block_rows), u64(0)), first_row = 0
  for shelf in index.shelves {
    baskets = shelf.baskets_of(@root)
    for basket in shelf.baskets_of(product) {
      at = baskets.partition_point(each => each < basket)
      row = first_row + at
      if baskets.get(at) == basket { bitmap[row / block_rows] |= u64(1) << (row % block_rows) }
    }

    first_row += baskets.size
  }

  bitmap
}
