// Rules out most of the pairs that have no staple, without listing any of them.
//
// The other products are dealt into at most 64 groups, so that a basket's groups fit in a mark. A
// root makes no frequent pair with anything in a group unless it makes one with the group as a
// whole. A second deal, into a different number of groups, says which members that might be.
import cpu/simd512
import ./index { Index, Product }
import ./shelf { Shelf, aisle_size }
import ./staples { Counts, staple_count }

// Product p is in group p % n of a deal into n groups. These two have no common factor.
const first_deal = aisle_size
const second_deal = aisle_size - 1

// The groups that a root is frequent with, as the bits of a word.
data Groups { root: Product, bits: u64 }

// `narrowed` has the products that each root may be frequent with, if it has any. If the groups are
// too coarse for that to be short, `crowded` has those roots.
pub type Sifted = narrowed(List<(Product, List<Product>)>) | crowded(List<Product>)

// The roots come after the staples, in ascending order.
pub fn sift(index: Index, roots: [Product]) -> Sifted {
  first = frequent_groups(index, roots, first_deal)
  left = first.map(each => each.root)
  if not is_worth_a_second_deal(index, first) { return :crowded(left) }

  second = frequent_groups(index, left, second_deal)
  :narrowed(second.map(each => {
    bits = first[left.partition_point(root => root < each.root)].bits
    var partners = List<Product>()
    for other in staple_count..each.root {
      is_in_both = (bits >> (other % first_deal)) & (each.bits >> (other % second_deal)) & 1
      if is_in_both == 1 { partners.push(u32(other)) }
    }

    (each.root, partners)
  }))
}

// Each pair that's left is checked on all of its root's baskets. Counting all pairs costs about as
// much as checking a few for each product.
fn is_worth_a_second_deal(index: Index, first: [Groups]) -> Bool {
  checks = first.sum(each => {
    share = F64(each.bits.count_ones()) / F64(first_deal)
    F64(index.sales[each.root]) * F64(each.root - staple_count) * share * share
  })

  checks
    <= 4.0 * F64(index.sales.last_items(max(index.sales.size - staple_count, 0)).sum(n => Int(n)))
}

// Leaves out the roots that have none.
fn frequent_groups(index: Index, roots: [Product], deal: Int) -> List<Groups> {
  table = staples.sum_over_shelves(index, roots.size, (shelf, edit sums) => {
    count_shelf(shelf, roots, deal, edit sums)
  })

  var found = List<Groups>()
  for at, counts in table {
    var bits: u64 = 0
    for group, count in counts { bits |= u64(Int(count >= index.min_count)) << group }
    if bits != 0 { found.push(Groups { root: roots[at], bits }) }
  }

  found
}

// A product is marked just after it's counted, so it meets only the better sellers.
simd fn count_shelf(shelf: Shelf, roots: [Product], deal: Int, edit table: [Counts]) {
  require 0 < deal <= aisle_size

  simd512.enable()
  var marks = List.filled(shelf.size, u64(0)), product = staple_count
  for at, root in roots {
    while product < root {
      bit = u64(1) << (product % deal)
      for basket in shelf.baskets_of(product) { marks[basket] |= bit }
      product += 1
    }

    staples.add_marks(shelf.baskets_of(root), marks, edit table[at])
  }
}
