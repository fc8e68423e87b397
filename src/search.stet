// Eclat, for closed combinations: those that no larger one shares all of its receipts with.
//
// Each product is the root of a tree, which has the combinations whose worst seller it is. A branch
// has a combination and the products that may still join it, rarest first. Its child n adds product
// n, and may later add only those after n, so no combination can be reached twice. Three rules keep
// it to closed combinations:
// - A product that may still join, and is in all of the baskets, joins at once.
// - If a product that was passed over is in all of the baskets, the branch is dropped. Nothing
//   below it could be closed, and the combinations that include that product are found elsewhere.
// - A tree knows nothing of worse sellers than its root. If one of those is in all of the baskets,
//   `Combinations.into_report` drops the combination.
import masks
import ./combinations { Combinations, Row }
import ./crossing { Mate }
import ./bitmaps { Bitmaps, PairCounts }
import ./grid { Column, Grid, block_rows }
import ./index { Product }

// What a child costs however few its baskets are, in the units of `Branch.work_for`.
const work_per_child = 256

// Where a product is in a Sheet.
data Place { column: Column, bitmap: u32 }

// `place` is in its branch's sheet, and `root_place` is in the root's.
data Candidate { product: Product, count: u32, place: Place, root_place: Place }

// Some products' baskets among those of one combination, both as a grid and as bitmaps.
type Sheet { grid: Grid, bitmaps: Bitmaps }

// Some columns of one strip.
data Columns { strip: u32, bits: u8 }

// What a branch needs of the root's sheet. Its baskets are the rows that have all of `chosen`, and
// none comes before `first_block`. `passed_over` has the products that might be in them all.
type Lineage { chosen: List<u32> = [], passed_over: List<Columns> = [], first_block: Size = 0 }

// The row is one of the baskets that have the added bitmap too.
spec fn Lineage.has(self, root: Sheet, added: u32, row: Int) -> Bool {
  @first_block * block_rows <= row < root.grid.blocks * block_rows
    and root.bitmaps.has(added, row)
    and every number in @chosen { root.bitmaps.has(number, row) }
}

// A product that was passed over is in all of those baskets.
spec fn Lineage.is_covered(self, root: Sheet, added: u32) -> Bool {
  any strip: u32 {
    any k in 0..8 {
      @is_suspect(root, added, strip, k, root.grid.blocks * block_rows)
    }
  }
}

// The strip's product k was passed over, and is in all of those baskets before `end`.
spec fn Lineage.is_suspect(self, root: Sheet, added: u32, strip: u32, k: Int, end: Int) -> Bool {
  include(@passed_over, strip, k) and every row in 0..end {
    if @has(root, added, row) { has_bit(root.grid.rows(strip).get(row) else 0, k) }
  }
}

spec fn include(columns: [Columns], strip: u32, k: Int) -> Bool {
  any each in columns { each.strip == strip and has_bit(each.bits, k) }
}

// The products are in ascending order. The sheet may be an ancestor's, and then `inside` says which
// of its rows are the combination's baskets.
pub type Branch {
  products: List<Product>,
  candidates: List<Candidate>,
  sheet: Frozen<Sheet>,
  inside: List<u64>? = none,
  pair_counts: PairCounts,
  root_sheet: Frozen<Sheet>,
  lineage: Lineage,
  min_count: Int,
}

// Adds the root's own combination to `found`, and returns its branch if it has any children. The
// grid may leave out baskets with fewer than two of the mates.
pub fn Branch.of_root(
  root: Product,
  count: u32,
  mates: [Mate],
  take grid: Grid,
  min_count: Int,
  edit found: Combinations,
) -> Branch? {
  var products: List<Product> = [root]
  var candidates = mates.map(each => {
    place = Place { column: each.column, bitmap: 0 }
    Candidate { product: each.product, count: each.count, place, root_place: place }
  })

  settle(edit products, count, edit candidates, edit found)
  if candidates.is_empty() { return none }
  (sheet, pair_counts) = sheet_for(grid, edit candidates)
  for edit each in candidates { each.root_place = each.place }
  Branch {
    products,
    candidates,
    sheet,
    pair_counts,
    root_sheet: sheet,
    lineage: Lineage {},
    min_count,
  }
}

// Gives each candidate a bitmap.
fn sheet_for(take grid: Grid, edit candidates: [Candidate]) -> (Frozen<Sheet>, PairCounts) {
  (bitmaps, pair_counts) = Bitmaps.of_columns(grid, candidates.map(each => each.place.column))
  for number, edit each in candidates { each.place.bitmap = u32(number) }
  (Frozen.of(Sheet { grid, bitmaps }), pair_counts)
}

// Moves the candidates that are in all of the baskets into the combination, and records it. The
// rest are left rarest first.
fn settle(
  edit products: List<Product>,
  count: u32,
  edit candidates: List<Candidate>,
  edit found: Combinations,
) {
  claim found.rows() == old found.rows() + [Row { count, products }] and products.is_sorted()

  // A product joins only if it's in all of the baskets, and no other candidate is lost.
  claim every product in products {
    (old products).has(product)
      or any each in old candidates { each.product == product and each.count == count }
  }

  claim every product in old products { products.has(product) }
  claim every each in old candidates { candidates.has(each) or products.has(each.product) }

  candidates.sort_by(each => each.count)
  while candidates.last() is some(last) and last.count == count {
    invariant every each in candidates { (old candidates).has(each) }

    invariant every each in old candidates { candidates.has(each) or products.has(each.product) }

    products.push(last.product)
    candidates.pop()
  }

  products.sort()
  found.add(products, count)
}

pub fn Branch.child_count(self) -> Size { @candidates.size }

// Adds the child's combination to `found`, unless it isn't closed. Returns the child's branch if it
// has children of its own.
pub fn Branch.child(self, at: Int, edit found: Combinations) -> Branch? {
  require 0 <= at < @candidates.size

  // It's left out only if an earlier candidate, or one that was passed over, is in all its baskets.
  claim if found.rows() == old found.rows() {
    (any earlier in 0..at { @pair_counts.of(earlier, at) == @candidates[at].count })
      or @lineage.is_covered(@root_sheet.value, @candidates[at].root_place.bitmap)
  } else {
    found.rows().last() is some(row)
      and found.rows() == old found.rows() + [row]
      and row.count == @candidates[at].count
      and every product in @products + [@candidates[at].product] { row.products.has(product) }
  }

  added = @candidates[at]
  if any earlier in 0..at { @pair_counts.get(earlier, at) == added.count } { return none }
  first_block = try @lineage.first_block_unless_covered(@root_sheet.value, added.root_place.bitmap)

  var products = @products + [added.product], candidates = List<Candidate>()
  for later in at + 1..@candidates.size {
    count = @pair_counts.get(at, later)
    if count >= @min_count { candidates.push(Candidate { ..@candidates[later], count }) }
  }

  settle(edit products, added.count, edit candidates, edit found)
  if candidates.is_empty() { return none }

  var sheet = @sheet, inside: List<u64>? = none, pair_counts = PairCounts.empty()

  // A lone candidate has its count already, and nothing to be intersected with.
  if candidates.size > 1 {
    own = @sheet.bitmaps.get(added.place.bitmap)
    baskets = if @inside is some(rows) { bitmaps.intersection(rows, own) } else { copy own }
    if deserves_a_sheet(candidates.size, added.count, @sheet.grid.blocks * block_rows) {
      grid = @sheet.grid.within(baskets, bitmaps.count(baskets), renumber_strips(edit candidates))
      (sheet, pair_counts) = sheet_for(grid, edit candidates)
    } else {
      pair_counts = @sheet.bitmaps.pair_counts(candidates.map(each => each.place.bitmap), baskets)
      inside = baskets
    }
  }

  lineage = @lineage_of(at, first_block)
  Branch {
    products,
    candidates,
    sheet,
    inside,
    pair_counts,
    root_sheet: @root_sheet,
    lineage,
    min_count: @min_count,
  }
}

// A sheet of its own costs as much as dozens of intersections. It pays if there are enough
// candidates to make that many, and if it leaves out enough rows to make them cheaper.
fn deserves_a_sheet(candidates: Size, count: Size, rows: Size) -> Bool {
  claim never panics

  candidates >= 4 and rows > 512 and i128(candidates - 3) * (rows - count) > 2 * count + rows / 2
}

// Estimates the work of making a child, as the number of vectors that are read.
pub fn Branch.work_for(self, at: Int) -> Int {
  later = @candidates.size - at
  work_per_child + later * (@sheet.grid.blocks / 8 + later * (1 + @candidates[at].count / 1024))
}

// Returns the strips that the candidates are in, and makes their columns count only those.
fn renumber_strips(edit candidates: [Candidate]) -> List<u32> {
  var strips = candidates.map(each => each.place.column.strip).sorted()
  strips.dedup()
  for edit each in candidates {
    each.place.column.strip = u32(strips.partition_point(strip => strip < each.place.column.strip))
  }

  strips
}

// A product that's rare in the child can't be in all of the baskets of anything below it.
fn Branch.lineage_of(self, at: Int, first_block: Size) -> Lineage {
  var passed_over = copy @lineage.passed_over
  for earlier in 0..at {
    if @pair_counts.get(earlier, at) < @min_count { continue }
    Column { strip, bit } = @candidates[earlier].root_place.column
    place = passed_over.partition_point(each => each.strip < strip)
    if passed_over.get(place)?.strip != strip {
      passed_over.insert(place, Columns { strip, bits: 0 })
    }

    passed_over[place].bits |= bit
  }

  Lineage {
    chosen: @lineage.chosen + [@candidates[at].root_place.bitmap],
    passed_over,
    first_block,
  }
}

// Looks at the baskets that have the added bitmap too. Returns none if a product that was passed
// over is in them all, which the first few usually rule out. Otherwise returns a block that none of
// them comes before.
fn Lineage.first_block_unless_covered(self, root: Sheet, added: u32) -> Size? {
  claim (result is none) == @is_covered(root, added)
  claim if result is some(block) {
    every row in 0..block * block_rows { not @has(root, added, row) }
  }

  if @passed_over.is_empty() { return @first_block }

  var suspects = copy @passed_over, first_block = root.grid.blocks
  for block in @first_block..root.grid.blocks {
    invariant @has_looked(root, added, block * block_rows, suspects, first_block)

    var rows = @rows_in(root, added, block)
    spec var from = 0
    while rows != 0 {
      invariant 0 <= from <= block_rows
        and @has_looked(root, added, block * block_rows + from, suspects, first_block)
      invariant every k in 0..block_rows {
        has_bit(rows, k) == (k >= from and @has(root, added, block * block_rows + k))
      }

      first_block = min(first_block, block)
      row = block * block_rows + masks.first_set_bit(rows)

      prove @has(root, added, row)
      spec from = masks.first_set_bit(rows) + 1
      rows = masks.clear_first_set_bit(rows)
      keep_those_in(root.grid, row, edit suspects)
      if suspects.is_empty() { return first_block }
    }
  }

  if first_block == root.grid.blocks { panic("a frequent combination is in some basket") }
  prove any k in 0..8 {
    has_bit(suspects[0].bits, k) and include(suspects, suspects[0].strip, k)
  }

  none
}

// The suspects and the first block are right for the rows before `end`.
spec fn Lineage.has_looked(
  self,
  root: Sheet,
  added: u32,
  end: Int,
  suspects: [Columns],
  first_block: Int,
) -> Bool {
  not suspects.is_empty()
    and (first_block == root.grid.blocks or suspects[0].bits != 0)
    and (every row in 0..min(end, first_block * block_rows) { not @has(root, added, row) })
    and every strip: u32 {
      every k in 0..8 {
        include(suspects, strip, k) == @is_suspect(root, added, strip, k, end)
      }
    }
}

inline fn Lineage.rows_in(self, root: Sheet, added: u32, block: Int) -> u64 {
  proved require @first_block <= block < root.grid.blocks
  claim every k in 0..block_rows {
    has_bit(result, k) == @has(root, added, block * block_rows + k)
  }

  var rows = root.bitmaps.get(added)[block]
  for number in @chosen { rows &= root.bitmaps.get(number)[block] }

  rows
}

// Drops the suspects that the row lacks.
inline fn keep_those_in(grid: Grid, row: Int, edit suspects: List<Columns>) {
  claim every each in suspects { each.bits != 0 }
  claim every strip: u32 {
    every k in 0..8 {
      include(suspects, strip, k)
        == (include(old suspects, strip, k) and has_bit(grid.rows(strip).get(row) else 0, k))
    }
  }

  var left = 0
  for at in 0..suspects.size {
    invariant every number: u32 {
      every k in 0..8 {
        include(suspects[..left], number, k)
          == (include((old suspects)[..at], number, k)
            and has_bit(grid.rows(number).get(row) else 0, k))
      }
    }

    Columns { strip, bits } = suspects[at]
    suspects[left] = Columns { strip, bits: bits & grid.byte(strip, row) }
    left += Int(suspects[left].bits != 0)
  }

  suspects.truncate(left)
}
