// Rules out most of the pairs that have no staple, without listing any of them.
//
// The other products are dealt into at most 64 groups, so that a basket's groups fit in a mark. A
// root makes no frequent pair with anything in a group unless it makes one with the group as a
// whole. A second deal, into a different number of groups, says which members that might be.
import masks
import ./index { Index, Product, is_ascending }
import ./marking { Counts, Marker, cell }
import ./shelf { Shelf, aisle_size, together }
import ./staples { staple_count }

// Product p is in group p % n of a deal into n groups. These two have no common factor.
const first_deal = aisle_size
const second_deal = aisle_size - 1

// The groups that a root is frequent with, as the bits of a word.
data Groups { root: Product, bits: u64 }

spec fn Groups.has(self, root: Product, other: Int, deal: Int) -> Bool {
  @root == root and has_bit(@bits, group_of(other, deal))
}

spec fn group_of(product: Int, deal: Int) -> Int {
  opaque

  claim 0 <= result < max(deal, 1)

  if product >= 0 and deal > 0 { product % deal } else { 0 }
}

// `narrowed` has the products that each root may be frequent with, if it has any. If the groups are
// too coarse for that to be short, `crowded` has those roots.
pub type Sifted = narrowed(List<(Product, List<Product>)>) | crowded(List<Product>)

pub spec fn lists_pair(found: [(Product, List<Product>)], root: Product, other: Int) -> Bool {
  any each in found {
    each.0 == root and any mate in each.1 { mate == other }
  }
}

// The roots come after the staples.
pub fn sift(index: Index, roots: [Product]) -> Sifted {
  proved require is_ascending(roots)

  // No frequent pair is sifted out.
  claim every root in roots {
    every other in staple_count..Int(root) {
      if index.is_frequent_pair(root, other) {
        match result {
          :narrowed(found) => lists_pair(found, root, other)
          :crowded(left) => left.has(root)
        }
      }
    }
  }

  claim if result is :crowded(left) { is_ascending(left) }

  first = frequent_groups(index, roots, first_deal)
  left = first.map(each => each.root)
  prove every at, each in first { left[at] == each.root }
  if not is_worth_a_second_deal(index, first) { return :crowded(left) }

  second = frequent_groups(index, left, second_deal)
  var found = List<(Product, List<Product>)>()
  for done, each in second {
    invariant every earlier in second[..done] {
      every groups in first {
        every other in staple_count..Int(earlier.root) {
          if groups.has(earlier.root, other, first_deal)
              and earlier.has(earlier.root, other, second_deal) {
            lists_pair(found, earlier.root, other)
          }
        }
      }
    }

    bits = first[left.partition_point(root => root < each.root)].bits
    prove every at, groups in first {
      if left[at] == each.root { groups.bits == bits }
    }

    found.push((each.root, members_of_both(each.root, bits, each.bits)))
  }

  :narrowed(found)
}

fn members_of_both(root: Product, first_bits: u64, second_bits: u64) -> List<Product> {
  claim every other in staple_count..Int(root) {
    if has_bit(first_bits, other % first_deal) and has_bit(second_bits, other % second_deal) {
      any each in result { each == other }
    }
  }

  var mates = List<Product>()
  for other in staple_count..root {
    is_in_both = (first_bits >> (other % first_deal)) & (second_bits >> (other % second_deal)) & 1
    if is_in_both == 1 { mates.push(u32(other)) }
  }

  mates
}

// Each pair that's left is checked on all of its root's baskets. Counting all pairs costs about as
// much as checking a few for each product.
fn is_worth_a_second_deal(index: Index, first: [Groups]) -> Bool {
  checks = first.sum(each => {
    share = F64(each.bits.count_ones()) / F64(first_deal)
    F64(index.sales[each.root]) * F64(each.root - staple_count) * share * share
  })

  checks
    <= 4.0 * F64(index.sales.last_items(max(index.sales.size - staple_count, 0)).sum(n => Int(n)))
}

// Leaves out the roots that have none.
fn frequent_groups(index: Index, roots: [Product], deal: Int) -> List<Groups> {
  require 0 < deal <= aisle_size
  proved require is_ascending(roots)
  claim is_ascending(result.map(each => each.root))
  claim every root in roots {
    every other in staple_count..Int(root) {
      if index.is_frequent_pair(root, other) {
        any groups in result { groups.has(root, other, deal) }
      }
    }
  }

  table = count_groups(index.shelves, roots, deal)
  var found = List<Groups>()
  for at, counts in table {
    invariant every groups in found {
      every later in at..roots.size { groups.root < roots[later] }
    }

    bits = masks.bitmask_x64(group => counts[group] >= index.min_count)
    if bits != 0 { found.push(Groups { root: roots[at], bits }) }
  }

  found
}

// A root's count with a group is at least its count with any better seller in it.
spec fn are_upper_bounds(table: [Counts], shelves: [Shelf], roots: [Product], deal: Int) -> Bool {
  table.size == roots.size and every at, root in roots {
    every other in staple_count..Int(root) {
      cell(table, at, group_of(other, deal)) >= together(shelves, root, other)
    }
  }
}

fn count_groups(shelves: [Shelf], roots: [Product], deal: Int) -> List<Counts> {
  require 0 < deal <= aisle_size
  claim are_upper_bounds(result, shelves, roots, deal)

  marking.count(shelves, roots, Deal { groups: deal })
}

// A mark has a bit for each group.
data Deal { groups: Int } where 0 < groups <= aisle_size

Deal is Marker {
  is_exact = false

  spec fn stands_for(self, bit: Int, product: Int, root: Int) -> Bool {
    staple_count <= product < root and bit == group_of(product, @groups)
  }

  fn first_marks(self, shelf: Shelf) -> List<u64> { List.filled(shelf.size, u64(0)) }

  // A product is marked just after it's counted, so it meets only the better sellers.
  fn advance(self, shelf: Shelf, last: Product, next: Product, edit marks: [u64]) {
    for product in max(Int(last), staple_count)..next {
      marking.set_bit(shelf.baskets_of(product), product % @groups, edit marks)
    }
  }
}
