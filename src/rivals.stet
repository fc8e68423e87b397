// Applies the test of 1.1 times to a section's suggestions, for the smaller combinations that lack
// its subject. There can be billions of those, so it searches for one that does about as well.
//
// It needn't know which are listed. Take any of the given products, with the suggested one. If
// they're on more receipts than the whole combination, the listed combination on those receipts is
// a smaller one inside it, whose confidence is at least as high.
import parallel
import ./bitmaps
import ./index { Index, Product }
import ./prospects { Counted }
import ./staples { staple_count }
import ./strength { Evidence }
import ./tally { Tally }
import ./views { Request, View }

// With up to this many given products, it's quicker to count every choice of them than to search,
// since most are staples, whose counts many suggestions share.
const default_few = 6

// With up to this many candidates, it's quicker to try them all than to see which are promising.
const few_candidates = 8

// Each pass over the receipts takes this many times as many roots as the last.
const pass_growth = 4

// A suggestion of `product`, from the subject's combination `products`.
pub data Doubt { subject: Product, products: [Product], product: Product, evidence: Evidence }

// Whether one of the combination's products can be among a rival's given ones.
fn Doubt.may_use(self, product: Product, index: Index) -> Bool {
  product != @subject and product != @product and index.sales[product] > @evidence.both
}

// Those of them from `first` up to `end`.
fn Doubt.given_between(self, first: Int, end: Int, index: Index) -> List<Product> {
  from = @products.partition_point(product => product < first)
  to = @products.partition_point(product => product < end)
  @products[from..to].filter(product => @may_use(product, index))
}

// Says whether each has a rival.
pub fn have_rivals(
  index: Index,
  doubts: [Doubt],
  group_bytes: Int,
  few: Int = default_few,
) -> List<Bool> {
  var has_rival = List.filled(doubts.size, false), short = List<Int>(), long = List<Int>()
  var sets = Set<List<Product>>()
  for at, doubt in doubts {
    if doubt.products.size - 2 > few {
      long.push(at)
      continue
    }

    short.push(at)
    for given in doubt.choices() { sets.extend([given, doubt.with_suggested(given)]) }
  }

  counts = tally.count_all(index, sets, group_bytes)
  found = parallel.map(short, at => doubts[at].has_rival_among(counts))
    + search(index, long.map(at => doubts[at]), group_bytes)
  for number, at in short + long { has_rival[at] = found[number] }
  has_rival
}

// Every choice of at least one of the given products, without the subject.
fn Doubt.choices(self) -> List<List<Product>> {
  var all = List<List<Product>>()
  for product in @products {
    if product == @subject or product == @product { continue }
    all.append(all.map(given => given + [product]))
    all.push([product])
  }

  all
}

fn Doubt.with_suggested(self, given: [Product]) -> List<Product> { (given + [@product]).sorted() }

fn Doubt.has_rival_among(self, counts: Tally) -> Bool {
  @choices().any(given => is_rival(@evidence, counts[given], counts[@with_suggested(given)]))
}

// Takes the counts of some of the given products, without the suggested one and with it.
fn is_rival(own: Evidence, given: u32, both: u32) -> Bool {
  claim result == (both > own.both and 10 * own.both * given < 11 * both * own.given)

  both > own.both and not own.improves_on(Evidence { ..own, given, both })
}

// A rival is looked for among the baskets of its worst-selling given product, which is its root.
// The rarest roots come first, since they're the quickest to search.
fn search(index: Index, doubts: [Doubt], group_bytes: Int) -> List<Bool> {
  var has_rival = List.filled(doubts.size, false), is_root = List.filled(index.sales.size, false)
  var open = List.filled_by(doubts.size, at => at)
  open.retain(at => doubts[at].evidence.suggested > doubts[at].evidence.both)
  for at in open {
    for root in doubts[at].given_between(0, is_root.size, index) { is_root[root] = true }
  }

  roots = List.filled_by(is_root.size, root => root).filter(root => is_root[root])
  var end = roots.size, length = pass_growth
  while end > 0 and not open.is_empty() {
    first = max(end - length, 0)
    var askers = Map<Product, List<Int>>()
    for at in open {
      for root in doubts[at].given_between(roots[first], roots[end - 1] + 1, index) {
        askers.get_or_insert(root, []).push(at)
      }
    }

    search_roots(index, doubts, askers, group_bytes, edit has_rival)
    open.retain(at => not has_rival[at])
    (end, length) = (first, length * pass_growth)
  }

  has_rival
}

// `askers` has the positions of the doubts that may use each root.
fn search_roots(
  index: Index,
  doubts: [Doubt],
  askers: Map<Product, List<Int>>,
  group_bytes: Int,
  edit has_rival: [Bool],
) {
  requests = parallel.map(askers.keys().sorted().reversed(), root => {
    var products = Set<Product>()
    for at in askers[root] {
      products.extend(doubts[at].given_between(0, root, index))

      // A staple's view would be huge if it had every slow seller that's suggested.
      if not (root < staple_count <= doubts[at].product) { products.add(doubts[at].product) }
    }

    Request { root, products }
  })

  views.each_view(index, requests, group_bytes, view => {
    open = askers[view.root].filter(at => not has_rival[at]).sorted_by(at => doubts[at].product)
    found = parallel.map(open.chunks_by(at => doubts[at].product), alike => {
      suggested = view.bitmap_of(doubts[alike[0]].product, index)
      parallel.map(alike, at => doubts[at].has_rival_in(view, suggested, index))
    })

    for number, is_found in found.flatten() { has_rival[open[number]] = is_found }
  })
}

fn Doubt.has_rival_in(self, view: View, suggested: [u64], index: Index) -> Bool {
  candidates = @given_between(0, view.root, index).map(product => view.bitmaps[product][..])
  Branch { rows: view.rows, suggested, candidates, passed_over: [] }.has_rival(@evidence)
}

// It has a row for each receipt with some given products. The bitmaps are those of the suggested
// product, of the products that may still be given, and of those that earlier branches added.
data Branch { rows: u32, suggested: [u64], candidates: List<[u64]>, passed_over: List<[u64]> }

// This is Eclat on the rows with the suggested product, with the rules that search.stet has for
// products that are in all of them. Giving one of those can only raise the confidence.
fn Branch.has_rival(self, own: Evidence) -> Bool {
  both = u32(bitmaps.count(@suggested))
  if both <= own.both { return false }
  if is_rival(own, @rows, both) { return true }

  passed = @useful(@passed_over, own)
  if passed.any(each => each.both == both) { return false }
  counted = @useful(@candidates, own)
  (candidates, passed_over) = (counted.map(each => each.bitmap), passed.map(each => each.bitmap))
  if candidates.is_empty() { return false }

  // No choice of candidates can lose the rows that have them all and lack the suggested product.
  misses = bitmaps.count_common(candidates) - bitmaps.count_common(candidates + [@suggested])
  if not is_rival(own, u32(both + misses), both) { return false }

  optional = counted.partition_point(each => each.both < both)
  if optional < candidates.size {
    var rows = copy candidates[optional]
    for bitmap in candidates[optional + 1..] { rows = bitmaps.intersection(rows, bitmap) }
    return @has_rival_within(rows, candidates[..optional], passed_over, own)
  }

  @has_rival_with_any(counted.reversed(), passed_over, Evidence { ..own, given: @rows, both }, own)
}

// Gives each candidate in turn, from the last. Each one that fails can rule out more of the rest.
fn Branch.has_rival_with_any(
  self,
  take candidates: List<Counted>,
  take passed_over: List<[u64]>,
  rows: Evidence,
  own: Evidence,
) -> Bool {
  loop {
    if candidates.size > few_candidates {
      prospects.keep_promising(edit candidates, @suggested, rows, own)
    }

    next = candidates.pop() else return false
    if @has_rival_within(next.bitmap, candidates.map(each => each.bitmap), passed_over, own) {
      return true
    }

    passed_over.push(next.bitmap)
  }
}

// Returns the bitmaps that leave more receipts than the suggestion has, rarest first.
fn Branch.useful(self, all: [[u64]], own: Evidence) -> List<Counted> {
  all
    .map(bitmap => Counted { bitmap, both: bitmaps.count_common([bitmap, @suggested]) })
    .filter(each => each.both > own.both)
    .sorted_by(each => each.both)
}

fn Branch.has_rival_within(
  self,
  rows: [u64],
  candidates: [[u64]],
  passed_over: [[u64]],
  own: Evidence,
) -> Bool {
  suggested = bitmaps.within(@suggested, rows)
  later = candidates.map(bitmap => bitmaps.within(bitmap, rows))
  earlier = passed_over.map(bitmap => bitmaps.within(bitmap, rows))
  child = Branch {
    rows: u32(bitmaps.count(rows)),
    suggested,
    candidates: later.map(bitmap => bitmap[..]),
    passed_over: earlier.map(bitmap => bitmap[..]),
  }

  child.has_rival(own)
}
