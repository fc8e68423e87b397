// Eclat, for closed combinations: those that no larger one shares all of its receipts with.
//
// Each product is the root of a tree, which has the combinations whose worst seller it is. A branch
// has a combination and the products that may still join it, rarest first. Its child n adds product
// n, and may later add only those after n, so no combination can be reached twice. Three rules keep
// it to closed combinations:
// - A product that may still join, and is in all of the baskets, joins at once.
// - If a product that was passed over is in all of the baskets, the branch is dropped. Nothing
//   below it could be closed, and the combinations that include that product are found elsewhere.
// - A tree knows nothing of worse sellers than its root. If one of those is in all of the baskets,
//   `Combinations.into_report` drops the combination.
import masks
import cpu/simd512
import ./combinations { Combinations }
import ./crossing { Partner }
import ./grid { Column, Grid, PairCounts, block_rows }
import ./index { Product }

// What a child costs however few its baskets are, in the units of `Branch.work_for`.
const work_per_child = 256

// `column` is in its branch's grid, and `root_column` is in the root's.
data Candidate { product: Product, count: u32, column: Column, root_column: Column }

// Some columns of one strip.
data Columns { strip: u32, bits: u8 }

// What a branch needs of the root's grid. Its baskets are the rows that have all of `chosen`, and
// none comes before `first_block`. `passed_over` has the products that might be in them all.
type Lineage { chosen: List<Column> = [], passed_over: List<Columns> = [], first_block: Size = 0 }

// `grid` has a row for each basket of the combination, whose products are in ascending order.
pub type Branch {
  products: List<Product>,
  candidates: List<Candidate>,
  grid: Frozen<Grid>,
  pair_counts: PairCounts,
  root_grid: Frozen<Grid>,
  lineage: Lineage,
  min_count: Int,
}

// Adds the root's own combination to `found`, and returns its branch if it has any children.
pub fn Branch.of_root(
  root: Product,
  count: u32,
  partners: [Partner],
  take grid: Grid,
  min_count: Int,
  edit found: Combinations,
) -> Branch? {
  var products: List<Product> = [root]
  var candidates = partners.map(each => Candidate {
    product: each.product,
    count: each.count,
    column: each.column,
    root_column: each.column,
  })

  settle(edit products, count, edit candidates, edit found)
  if candidates.is_empty() { return none }
  pair_counts = grid.pair_counts(candidates.map(each => each.column))
  shared = Frozen.of(grid)
  Branch {
    products,
    candidates,
    grid: shared,
    pair_counts,
    root_grid: shared,
    lineage: Lineage {},
    min_count,
  }
}

// Moves the candidates that are in all of the baskets into the combination, and records it. The
// rest are left rarest first.
fn settle(
  edit products: List<Product>,
  count: u32,
  edit candidates: List<Candidate>,
  edit found: Combinations,
) {
  candidates.sort_by(each => each.count)
  while candidates.last() is some(last) and last.count == count {
    products.push(last.product)
    candidates.pop()
  }

  products.sort()
  found.add(products, count)
}

pub fn Branch.child_count(self) -> Size { @candidates.size }

// Adds the child's combination to `found`, unless it isn't closed. Returns the child's branch if it
// has children of its own.
pub fn Branch.child(self, at: Int, edit found: Combinations) -> Branch? {
  added = @candidates[at]
  if any earlier in 0..at { @pair_counts.get(earlier, at) == added.count } { return none }
  first_block = try @lineage.first_block_unless_covered(@root_grid.value, added.root_column)

  var products = @products + [added.product], candidates = List<Candidate>()
  for later in at + 1..@candidates.size {
    count = @pair_counts.get(at, later)
    if count >= @min_count { candidates.push(Candidate { ..@candidates[later], count }) }
  }

  settle(edit products, added.count, edit candidates, edit found)
  if candidates.is_empty() { return none }

  // A lone candidate has its count already, and nothing to be intersected with.
  grid = if candidates.size == 1 {
    @grid
  } else {
    Frozen.of(@grid.within(added.column, added.count, renumber_strips(edit candidates)))
  }

  Branch {
    products,
    pair_counts: grid.pair_counts(candidates.map(each => each.column)),
    candidates,
    grid,
    root_grid: @root_grid,
    lineage: @lineage_of(at, first_block),
    min_count: @min_count,
  }
}

// Estimates the work of making a child, as the number of vectors that are read.
pub fn Branch.work_for(self, at: Int) -> Int {
  later = @candidates.size - at
  work_per_child + later * (@grid.blocks / 4 + later * (1 + @candidates[at].count / 1024))
}

// Returns the strips that the candidates are in, and makes their columns count only those.
fn renumber_strips(edit candidates: [Candidate]) -> List<u32> {
  var strips = candidates.map(each => each.column.strip).sorted()
  strips.dedup()
  for edit each in candidates {
    each.column.strip = u32(strips.partition_point(strip => strip < each.column.strip))
  }

  strips
}

// A product that's rare in the child can't be in all of the baskets of anything below it.
fn Branch.lineage_of(self, at: Int, first_block: Size) -> Lineage {
  var passed_over = copy @lineage.passed_over
  for earlier in 0..at {
    if @pair_counts.get(earlier, at) < @min_count { continue }
    Column { strip, bit } = @candidates[earlier].root_column
    place = passed_over.partition_point(each => each.strip < strip)
    if passed_over.get(place)?.strip != strip {
      passed_over.insert(place, Columns { strip, bits: 0 })
    }

    passed_over[place].bits |= bit
  }

  Lineage { chosen: @lineage.chosen + [@candidates[at].root_column], passed_over, first_block }
}

// Looks at the baskets that have the added column too. Returns none if a product that was passed
// over is in them all, which the first few usually rule out. Otherwise returns a block that none of
// them comes before.
simd fn Lineage.first_block_unless_covered(self, root_grid: Grid, added: Column) -> Size? {
  simd512.enable()
  if @passed_over.is_empty() { return @first_block }

  var suspects = copy @passed_over, first_block = root_grid.blocks
  for block in @first_block..root_grid.blocks {
    var rows = root_grid.word(added, block)
    for column in @chosen { rows &= root_grid.word(column, block) }
    while rows != 0 {
      first_block = min(first_block, block)
      row = block * block_rows + rows.trailing_zeros()
      rows = masks.clear_first_set_bit(rows)
      var left = 0
      for at in 0..suspects.size {
        Columns { strip, bits } = suspects[at]
        suspects[left] = Columns { strip, bits: bits & root_grid.byte(strip, row) }
        left += Int(suspects[left].bits != 0)
      }

      if left == 0 { return first_block }
      suspects.truncate(left)
    }
  }

  none
}
