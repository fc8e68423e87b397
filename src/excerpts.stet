// Finds the closed combinations that have some product. They're just those of the receipts that
// have it, so the usual search runs on an excerpt, which is an index of only those receipts.
import masks
import parallel
import ./capped { Abridged }
import ./combinations { Combinations }
import ./crossing { Crossing }
import ./grid { Column, Grid, block_rows }
import ./groups
import ./index { Index, Product }
import ./pairs { Likely }
import ./partners { Subject }
import ./shelf { Basket, Shelf, has_each_once }

// An excerpt ranks the subject's companions by its own sales. `order` has their positions in turn.
data Plan { subject: read Subject, order: List<Int> }

fn Plan.new(subject: Subject) -> Plan {
  var order = List.filled_by(subject.companions.size, at => at)
  order.sort_by_int(at => -Int(subject.companions[at].evidence.both))
  Plan { subject, order }
}

// Returns each of the excerpt's products, by its rank among all of the receipts.
fn Plan.products(self) -> List<Product> { @order.map(at => @subject.companions[at].product) }

// The most memory that the excerpt's lists and their bounds take.
fn Plan.bytes(self, index: Index) -> Int {
  shelves = min(index.shelves.size, index.sales[@subject.product])
  @subject.companions.sum(each => 2 * Int(each.evidence.both) + 4 * shelves)
}

// The subjects that have too many combinations, in the order they were given in.
pub data TooLarge { names: List<Text> }

// Returns each subject's combinations, in the order of the whole report, or fails if any has more
// than `most`. The subjects have to be different products.
pub fn find_combinations(
  index: Index,
  subjects: [Subject],
  most: Size,
  threads: Int,
  group_bytes: Int,
) -> List<Combinations> {
  plans = List.filled_by(subjects.size, at => Plan.new(subjects[at]))
  var found = List<Abridged>(), refused = List<Text>()
  for group in groups.split(plans, group_bytes, plan => plan.bytes(index)) {
    for at, shelves in take cut_shelves(index, group) {
      Plan { subject, order } = group[at]
      all = subject.companions
      sales = order.map(each => (all[each].product, all[each].evidence.both))
      excerpt = index.excerpt(subject.product, subject.min_count, sales, shelves)
      match capped.find_at_most(excerpt, most, threads) {
        some(own) => if refused.is_empty() { found.push(own) }
        none => refused.push(index.names[subject.product])
      }
    }
  }

  if not refused.is_empty() { fail TooLarge { names: refused } }

  // This can take far more memory, so it waits until no section can be refused.
  var listed = List<Combinations>()
  for at, each in take found { listed.push(each.in_full(plans[at].products())) }
  listed
}

// Returns each plan's shelves. It crosses a shelf at a time, since a whole grid of a staple's
// thousands of companions would be far larger than their lists.
fn cut_shelves(index: Index, plans: [Plan]) -> List<List<Shelf>> {
  var likely = List.filled(index.sales.size, Likely {})
  for plan in plans {
    likely[plan.subject.product].mates = plan.subject.companions.map(each => each.product)
  }

  pieces = parallel.filled_by(index.shelves.size, number => cut_shelf(index, number, plans, likely))
  var shelves = List.filled(plans.size, List<Shelf>())
  for piece in take pieces {
    for (at, shelf) in take piece { shelves[at].push(shelf) }
  }

  shelves
}

// Returns the position of each plan whose subject is on the shelf, and its part of the shelf.
fn cut_shelf(index: Index, number: Int, plans: [Plan], likely: [Likely]) -> List<(Int, Shelf)> {
  whole = index.shelves[number..number + 1]
  roots = plans.map(plan => plan.subject.product)
  var crossed = Crossing.new(whole), parts = List<(Int, Shelf)>()
  crossed.cross(whole, roots.filter(root => not whole[0].baskets_of(root).is_empty()), likely)
  for at, root in roots {
    size = whole[0].baskets_of(root).size
    if size == 0 { continue }
    (mates, grid) = crossed.grid_of(root, likely[root], min_count: 0)
    columns = plans[at].order.map(each => mates[each].column)
    parts.push((at, shelf_of(grid, size, columns, mates.sum(each => Int(each.count)))))
  }

  parts
}

// Lists the rows that have each column. `purchases` is how many that makes in all.
fn shelf_of(grid: Grid, size: Size, columns: [Column], purchases: Size) -> Shelf {
  var bounds = List.filled(columns.size + 1, u32(0)), baskets = List<Basket>()
  var bitmap = List.filled(grid.blocks, u64(0)), rows = List<Basket>()
  baskets.reserve_exact(purchases)
  for at, column in columns {
    invariant bounds.size == columns.size + 1 and bounds[at] == baskets.size
    invariant every done in 0..at {
      bounds[done] <= bounds[done + 1] <= baskets.size
        and has_each_once(baskets[bounds[done]..bounds[done + 1]], size)
    }

    grid.write_bitmap(column, 0, edit bitmap)
    list_rows(bitmap, edit rows)
    if rows.last() is some(last) and last >= size { panic("a grid's padding is empty") }
    baskets.extend(rows)
    bounds[at + 1] = u32(baskets.size)
  }

  Shelf.new(size, bounds, baskets)
}

inline fn list_rows(bitmap: [u64], edit rows: List<Basket>) {
  claim has_each_once(rows, bitmap.size * block_rows)

  rows.clear()
  for block, word in bitmap {
    var rest = word
    while rest != 0 {
      rows.push(u16(block * block_rows + masks.first_set_bit(rest)))
      rest = masks.clear_first_set_bit(rest)
    }
  }
}
