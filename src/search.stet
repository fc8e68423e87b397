// Eclat, for closed combinations: those that no larger one shares all of its receipts with.
//
// The search is a tree. A branch has a combination and the products that may still join it, rarest
// first. Its child n adds product n, and may later add only those after n, so no combination can be
// reached twice. Two rules keep it to closed combinations:
// - A product that may still join, and is in all of the baskets, joins at once.
// - If any other product is in all of the baskets, the branch is dropped. Nothing below it could be
//   closed, and the combinations that include that product are found elsewhere.
import ./basket_set { BasketSet }
import ./index { Index, Product }
import ./pairs { Extension }

// What an intersection costs however small its sets are, mostly to allocate its result.
const work_per_set = 32

// The products are in ascending order, and `count` is how many receipts have them all.
pub data Combination { products: List<Product>, count: u32 }

// Says which baskets a set's numbers stand for. Number n is root's basket `picked[n]`, or just its
// basket n if nothing has been renumbered.
type Numbering { root: Product, picked: Frozen<List<u32>>? = none }

// `sets[n]` has the baskets with both the combination and `candidates[n]`.
pub type Branch {
  pub readonly combination: Combination,
  numbering: Numbering,
  candidates: List<Product>,
  sets: List<BasketSet>,
}

// Returns the branch with all the combinations whose worst seller is `root`, if there are any.
pub fn Branch.of_product(index: Index, root: Product) -> Branch? {
  count = index.sales[root]
  is_covered = index.basket(root, 0).any(other => {
    other > root and every number in 1..count { index.basket(root, number).has(other) }
  })

  if is_covered { return none }
  Branch.new([root], count, Numbering { root }, pairs.extensions_of(index, root))
}

pub fn Branch.child_count(self) -> Size { @candidates.size }

// Returns none if the child has no closed combinations.
pub fn Branch.child(self, index: Index, at: Int) -> Branch? {
  baskets = @sets[at]
  products = @combination.products + [@candidates[at]]
  later = @candidates[at + 1..]
  is_covered = @numbering.basket(index, baskets.first()).any(other => {
    not products.has(other) and not later.has(other) and @is_in_every_basket(index, at, other)
  })

  if is_covered { return none }
  var extensions = List<Extension>()
  for n, common in take baskets.intersect_each(@sets[at + 1..], index.min_count) {
    if take common is some(set) {
      extensions.push(Extension { product: later[n], baskets: set })
    }
  }

  Branch.new(products, baskets.count, @numbering.inside(baskets), extensions)
}

// Tests a product that can't join the child. An earlier candidate has no more baskets than the
// child does, so it's in them all only if their sets are equal. That's far quicker than reading
// them.
fn Branch.is_in_every_basket(self, index: Index, at: Int, product: Product) -> Bool {
  if @candidates[..at].find(product) is some(earlier) { return @sets[earlier] == @sets[at] }
  @sets[at].all(number => @numbering.basket(index, number).has(product))
}

// Estimates the work of making a child, as the number of words and list items that are read.
pub fn Branch.work_for(self, at: Int) -> Int {
  (@sets.size - at) * (work_per_set + @sets[at].stored_size())
}

fn Branch.new(
  take products: List<Product>,
  count: u32,
  take numbering: Numbering,
  take extensions: List<Extension>,
) -> Branch {
  extensions.sort_by(extension => extension.baskets.count)
  var candidates = List<Product>(), sets = List<BasketSet>()
  for extension in take extensions {
    if extension.baskets.count == count {
      products.push(extension.product)
    } else {
      candidates.push(extension.product)
      sets.push(extension.baskets)
    }
  }

  products.sort()
  Branch { combination: Combination { products, count }, numbering, candidates, sets }
}

fn Numbering.of_root(self, number: u32) -> u32 {
  if @picked is some(picked) { picked.value[number] } else { number }
}

fn Numbering.basket(self, index: Index, number: u32) -> [Product] {
  index.basket(@root, @of_root(number))
}

// Returns the numbering that the results of `set.intersect_each` use.
fn Numbering.inside(self, set: BasketSet) -> Numbering {
  :list(numbers) = set.members else return self
  Numbering { root: @root, picked: Frozen.of(numbers.map(number => @of_root(number))) }
}
