// Applies the test of 1.1 times to a section's suggestions, for the smaller combinations that lack
// its subject. There can be billions of those, so it picks the quickest way to settle each doubt.
// Every way gives the same answer.
import ./choices
import ./doubts { Doubt }
import ./guesses
import ./index { Index }
import ./leads

// With a few given products, it's quicker to count every choice of them than to search, since most
// are staples, whose counts many suggestions share. With very many, as in a stocktake, it pays to
// guess first, and to search only where that fails.
type Way = count | search | guess_first

// These are numbers of given products, other than the subject.
data Cutoffs { most_to_count: Int = 6, most_without_guesses: Int = 32 }

fn Cutoffs.way_for(self, doubt: Doubt) -> Way {
  given = doubt.products.size - 2
  if given <= @most_to_count { return :count }
  if given <= @most_without_guesses { :search } else { :guess_first }
}

// Returns the doubts that have no rival, in the order of their ids.
pub fn unrivaled(
  index: Index,
  doubts: [Doubt],
  group_bytes: Int,
  cutoffs: Cutoffs = Cutoffs {},
) -> List<Doubt> {
  var standing = List<Doubt>()
  for way in Way.all {
    suited = doubts.filter(doubt => cutoffs.way_for(doubt) == way)
    standing.append(settle(index, suited, way, group_bytes))
  }

  standing.sort_by_int(doubt => doubt.id)
  standing
}

// Returns the doubts that have no rival.
fn settle(index: Index, take doubts: List<Doubt>, way: Way, group_bytes: Int) -> List<Doubt> {
  match way {
    :count => choices.try_all(index, doubts, group_bytes)
    :search => leads.follow(index, leads.by_sales(index, doubts), group_bytes)
    :guess_first => {
      left = guesses.try_likeliest(index, doubts, group_bytes)
      leads.follow(index, leads.by_companions(index, left), group_bytes)
    }
  }
}
