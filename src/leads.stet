// Searches for rivals. Each is looked for among the baskets of its worst-selling given product,
// which is its root.
import parallel
import ./companions { Host }
import ./doubts { Doubt }
import ./index { Index, Product }
import ./staples { staple_count }
import ./trials { Trial }
import ./views { Request, View }

// Each pass over the receipts takes this many times as many roots as the last.
const pass_growth = 4

// If the doubt has a rival, then it's given some of these candidates. They're in ascending order.
pub type Lead { doubt: Doubt, candidates: List<Product> }

// A rival is on more receipts than the doubt's combination, and so is each of its products.
pub fn by_sales(index: Index, take doubts: List<Doubt>) -> List<Lead> {
  doubts.map(doubt => {
    both = doubt.evidence.both
    if doubt.evidence.suggested == both { return Lead { doubt, candidates: [] } }
    candidates = doubt.products.filter(each => doubt.gives(each) and index.sales[each] > both)
    Lead { doubt, candidates }
  })
}

// Each of them also shares that many with the suggested product. This leaves far fewer candidates,
// but takes a pass over the receipts.
pub fn by_companions(index: Index, take doubts: List<Doubt>) -> List<Lead> {
  hosts = doubts.map(doubt => Host { product: doubt.product, min_count: doubt.evidence.both + 1 })
  shared = companions.find(index, hosts)
  List.filled_by(doubts.size, at => {
    candidates = shared[at].map(each => each.product).filter(product => doubts[at].gives(product))
    Lead { doubt: doubts[at], candidates }
  })
}

// Returns the doubts that have no rival. The rarest roots come first, since they're the quickest to
// search.
pub fn follow(index: Index, take leads: List<Lead>, group_bytes: Int) -> List<Doubt> {
  var is_root = List.filled(index.sales.size, false)
  for lead in leads {
    for root in lead.candidates { is_root[root] = true }
  }

  roots = List.filled_by(is_root.size, root => root).filter(root => is_root[root])
  var has_rival = List.filled(leads.size, false)
  var open = List.filled_by(leads.size, at => at).filter(at => not leads[at].candidates.is_empty())
  var end = roots.size, length = pass_growth
  while end > 0 and not open.is_empty() {
    first = max(end - length, 0)
    var askers = Map<Product, List<Int>>()
    for at in open {
      for root in leads[at].between(roots[first], roots[end - 1] + 1) {
        askers.get_or_insert(root, []).push(at)
      }
    }

    search_roots(index, leads, askers, group_bytes, edit has_rival)
    open.retain(at => not has_rival[at])
    (end, length) = (first, length * pass_growth)
  }

  List.filled_by(leads.size, at => at).filter(at => not has_rival[at]).map(at => leads[at].doubt)
}

// Returns the candidates from `first` up to `end`.
fn Lead.between(self, first: Int, end: Int) -> [Product] {
  from = @candidates.partition_point(product => product < first)
  to = @candidates.partition_point(product => product < end)
  @candidates[from..to]
}

// `askers` has the positions of the leads that have each root.
fn search_roots(
  index: Index,
  leads: [Lead],
  askers: Map<Product, List<Int>>,
  group_bytes: Int,
  edit has_rival: [Bool],
) {
  requests = parallel.map(askers.keys().sorted().reversed(), root => {
    var products = Set<Product>()
    for at in askers[root] {
      products.extend(leads[at].between(0, root))

      // A staple's view would be huge if it had every slow seller that's suggested.
      suggested = leads[at].doubt.product
      if not (root < staple_count <= suggested) { products.add(suggested) }
    }

    Request { root, products }
  })

  views.each_view(index, requests, group_bytes, view => {
    open =
      askers[view.root].filter(at => not has_rival[at]).sorted_by(at => leads[at].doubt.product)
    found = parallel.map(open.chunks_by(at => leads[at].doubt.product), alike => {
      suggested = view.bitmap_of(leads[alike[0]].doubt.product, index)
      parallel.map(alike, at => leads[at].has_rival_in(view, suggested))
    })

    for number, is_found in found.flatten() { has_rival[open[number]] = is_found }
  })
}

fn Lead.has_rival_in(self, view: View, suggested: [u64]) -> Bool {
  candidates = @between(0, view.root).map(product => view.bitmaps[product][..])
  Trial { row_count: view.row_count, suggested, candidates }.has_rival(@doubt.evidence)
}
