// Applies the test of 1.1 times to a section's suggestions, for the smaller combinations that lack
// its subject. There can be billions of those, so it searches for one that does about as well.
//
// It needn't know which are listed. Take any of the given products, with the suggested one. If
// they're on more receipts than the whole combination, the listed combination on those receipts is
// a smaller one inside it, whose confidence is at least as high.
import parallel
import ./companions { Host }
import ./index { Index, Product }
import ./staples { staple_count }
import ./strength { Evidence }
import ./tally
import ./trials { Trial, is_rival }
import ./views { Request, View }
import ./witnesses { Wanted, Witnesses }

// With up to this many given products, it's quicker to count every choice of them than to search,
// since most are staples, whose counts many suggestions share.
const default_few = 6

// With more than this many, as in a stocktake, it pays to start from the suggested product's
// receipts.
const default_many = 32

// How many of those receipts each round of guesses looks at, and how many products it takes from
// one.
const guess_rounds = [1, 8]
const guess_size = 6

// Each pass over the receipts takes this many times as many roots as the last.
const pass_growth = 4

// A suggestion of `product`, from the subject's combination `products`.
pub data Doubt { subject: Product, products: [Product], product: Product, evidence: Evidence }

// Whether one of the combination's products can be among a rival's given ones.
fn Doubt.may_use(self, product: Product, index: Index) -> Bool {
  product != @subject and product != @product and index.sales[product] > @evidence.both
}

// Those of them from `first` up to `end`.
fn Doubt.given_between(self, first: Int, end: Int, index: Index) -> List<Product> {
  from = @products.partition_point(product => product < first)
  to = @products.partition_point(product => product < end)
  @products[from..to].filter(product => @may_use(product, index))
}

// Says whether each has a rival.
pub fn have_rivals(
  index: Index,
  doubts: [Doubt],
  group_bytes: Int,
  few: Int = default_few,
  many: Int = default_many,
) -> List<Bool> {
  var short = List<Int>(), long = List<Int>(), wide = List<Int>()
  for at, doubt in doubts {
    size = doubt.products.size - 2
    edit kind = if size <= few { short } else if size <= many { long } else { wide }
    kind.push(at)
  }

  listable = short.map(at => doubts[at])
  found = try_choices(index, listable, group_bytes, at => listable[at].choices())
    + search(index, long.map(at => doubts[at]), group_bytes)
    + search_wide(index, wide.map(at => doubts[at]), group_bytes)
  var has_rival = List.filled(doubts.size, false)
  for number, at in short + long + wide { has_rival[at] = found[number] }
  has_rival
}

// Says whether any of each doubt's choices of given products is a rival.
fn try_choices(
  index: Index,
  doubts: [Doubt],
  group_bytes: Int,
  choices_for: pure fn(Int) -> List<List<Product>>,
) -> List<Bool> {
  var sets = Set<List<Product>>()
  for at, doubt in doubts {
    for given in choices_for(at) { sets.extend([given, doubt.with_suggested(given)]) }
  }

  counts = tally.count_all(index, sets, group_bytes)
  parallel.filled_by(doubts.size, at => {
    choices_for(at).any(given => {
      is_rival(doubts[at].evidence, counts[given], counts[doubts[at].with_suggested(given)])
    })
  })
}

// Every choice of at least one of the given products, without the subject.
fn Doubt.choices(self) -> List<List<Product>> {
  var all = List<List<Product>>()
  for product in @products {
    if product == @subject or product == @product { continue }
    all.append(all.map(given => given + [product]))
    all.push([product])
  }

  all
}

fn Doubt.with_suggested(self, given: [Product]) -> List<Product> { (given + [@product]).sorted() }

// A stocktake makes a suggestion of every product, and searching the whole catalog for each would
// take minutes. But what it shares with any other receipt of the product is usually a rival, since
// that's on few other receipts. A guess counts only if its exact counts make it a rival, and where
// none does, the search decides.
fn search_wide(index: Index, doubts: [Doubt], group_bytes: Int) -> List<Bool> {
  var has_rival = List.filled(doubts.size, false), open = List.filled_by(doubts.size, at => at)
  for receipts in guess_rounds {
    if open.is_empty() { break }
    left = open.map(at => doubts[at])
    requests = left.map(doubt => Wanted { product: doubt.product, lacking: doubt.subject })
    seen = Witnesses.new(index, requests, receipts)
    found = try_choices(index, left, group_bytes, at => {
      seen.of(at).filter_map(receipt => left[at].guess_from(receipt))
    })

    for number, at in open { has_rival[at] = found[number] }
    open.retain(at => not has_rival[at])
  }

  // A rival can only have products that share more receipts with the suggested one.
  hosts =
    open.map(at => Host { product: doubts[at].product, min_count: doubts[at].evidence.both + 1 })
  shared = companions.find(index, hosts)
  usable = List.filled_by(open.size, number => {
    shared[number].map(each => each.product).filter(product => doubts[open[number]].gives(product))
  })

  narrowed =
    List.filled_by(open.size, number => Doubt { ..doubts[open[number]], products: usable[number] })
  for number, is_found in search(index, narrowed, group_bytes) {
    has_rival[open[number]] = is_found
  }

  has_rival
}

// Whether it's one of the given products, other than the subject.
fn Doubt.gives(self, product: Product) -> Bool {
  product != @subject
    and product != @product
    and @products.get(@products.partition_point(each => each < product)) == product
}

// Returns the receipt's worst sellers among the given products, if it has any.
fn Doubt.guess_from(self, receipt: [Product]) -> List<Product>? {
  var given = List<Product>()
  for _, product in reverse receipt {
    if @gives(product) { given.insert(0, product) }
    if given.size == guess_size { break }
  }

  if given.is_empty() { none } else { given }
}

// A rival is looked for among the baskets of its worst-selling given product, which is its root.
// The rarest roots come first, since they're the quickest to search.
fn search(index: Index, doubts: [Doubt], group_bytes: Int) -> List<Bool> {
  var has_rival = List.filled(doubts.size, false), is_root = List.filled(index.sales.size, false)
  var open = List.filled_by(doubts.size, at => at)
  open.retain(at => doubts[at].evidence.suggested > doubts[at].evidence.both)
  for at in open {
    for root in doubts[at].given_between(0, is_root.size, index) { is_root[root] = true }
  }

  roots = List.filled_by(is_root.size, root => root).filter(root => is_root[root])
  var end = roots.size, length = pass_growth
  while end > 0 and not open.is_empty() {
    first = max(end - length, 0)
    var askers = Map<Product, List<Int>>()
    for at in open {
      for root in doubts[at].given_between(roots[first], roots[end - 1] + 1, index) {
        askers.get_or_insert(root, []).push(at)
      }
    }

    search_roots(index, doubts, askers, group_bytes, edit has_rival)
    open.retain(at => not has_rival[at])
    (end, length) = (first, length * pass_growth)
  }

  has_rival
}

// `askers` has the positions of the doubts that may use each root.
fn search_roots(
  index: Index,
  doubts: [Doubt],
  askers: Map<Product, List<Int>>,
  group_bytes: Int,
  edit has_rival: [Bool],
) {
  requests = parallel.map(askers.keys().sorted().reversed(), root => {
    var products = Set<Product>()
    for at in askers[root] {
      products.extend(doubts[at].given_between(0, root, index))

      // A staple's view would be huge if it had every slow seller that's suggested.
      if not (root < staple_count <= doubts[at].product) { products.add(doubts[at].product) }
    }

    Request { root, products }
  })

  views.each_view(index, requests, group_bytes, view => {
    open = askers[view.root].filter(at => not has_rival[at]).sorted_by(at => doubts[at].product)
    found = parallel.map(open.chunks_by(at => doubts[at].product), alike => {
      suggested = view.bitmap_of(doubts[alike[0]].product, index)
      parallel.map(alike, at => doubts[at].has_rival_in(view, suggested, index))
    })

    for number, is_found in found.flatten() { has_rival[open[number]] = is_found }
  })
}

fn Doubt.has_rival_in(self, view: View, suggested: [u64], index: Index) -> Bool {
  candidates = @given_between(0, view.root, index).map(product => view.bitmaps[product][..])
  Trial { row_count: view.row_count, suggested, candidates }.has_rival(@evidence)
}
