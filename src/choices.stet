// Looks for rivals by counting the receipts of some choices of the given products.
import parallel
import ./doubts { Doubt, is_rival }
import ./index { Index, Product }
import ./tally

// Returns the doubts that have no rival.
pub fn try_all(index: Index, take doubts: List<Doubt>, group_bytes: Int) -> List<Doubt> {
  try_some(index, doubts, group_bytes, (_, doubt) => every_choice(doubt))
}

// Returns the doubts that have no rival among their choices. `choices_for` takes one, and its
// position.
pub fn try_some(
  index: Index,
  take doubts: List<Doubt>,
  group_bytes: Int,
  choices_for: pure fn(Int, Doubt) -> List<List<Product>>,
) -> List<Doubt> {
  var sets = Set<List<Product>>()
  for at, doubt in doubts {
    for given in choices_for(at, doubt) { sets.extend([given, with_suggested(given, doubt)]) }
  }

  counts = tally.count_all(index, sets, group_bytes)
  has_rival = parallel.filled_by(doubts.size, at => {
    choices_for(at, doubts[at]).any(given => {
      is_rival(doubts[at].evidence, counts[given], counts[with_suggested(given, doubts[at])])
    })
  })

  var standing = List<Doubt>()
  for at, doubt in take doubts {
    if not has_rival[at] { standing.push(doubt) }
  }

  standing
}

// Each has at least one product.
fn every_choice(doubt: Doubt) -> List<List<Product>> {
  var all = List<List<Product>>()
  for product in doubt.products {
    if not doubt.gives(product) { continue }
    all.append(all.map(given => given + [product]))
    all.push([product])
  }

  all
}

fn with_suggested(given: [Product], doubt: Doubt) -> List<Product> {
  (given + [doubt.product]).sorted()
}
