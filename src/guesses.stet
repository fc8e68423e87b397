// Guesses at rivals. A stocktake makes a suggestion of every product, and searching the whole
// catalog for each would take minutes. But what it shares with any other receipt of the product is
// usually a rival, since that's on few other receipts. A guess counts only if its exact counts make
// it one.
import ./choices
import ./doubts { Doubt }
import ./index { Index, Product }
import ./witnesses { Wanted, Witnesses }

// How many of the suggested product's receipts each round looks at, and how many products it takes
// from one.
const guess_rounds = [1, 8]
const guess_size = 6

// Returns the doubts for which every guess failed. They may still have a rival.
pub fn try_likeliest(index: Index, take doubts: List<Doubt>, group_bytes: Int) -> List<Doubt> {
  var standing = doubts
  for receipts in guess_rounds {
    if standing.is_empty() { break }
    requests = standing.map(doubt => Wanted { product: doubt.product, lacking: doubt.subject })
    seen = Witnesses.new(index, requests, receipts)
    standing = choices.try_some(index, standing, group_bytes, (at, doubt) => {
      seen.of(at).filter_map(receipt => guess_from(receipt, doubt))
    })
  }

  standing
}

// Returns the receipt's worst sellers among the given products, if it has any.
fn guess_from(receipt: [Product], doubt: Doubt) -> List<Product>? {
  var given = List<Product>()
  for _, product in reverse receipt {
    if doubt.gives(product) { given.insert(0, product) }
    if given.size == guess_size { break }
  }

  if given.is_empty() { none } else { given }
}
