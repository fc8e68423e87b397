// Runs the search with a cap on its combinations, and gives up before they fill the memory.
import ./agenda { Search, default_job_work }
import ./combinations { Combinations }
import ./index { Index, Product }
import ./pairs

// A report without its twins, since a standing order can have hundreds of those, in millions of
// combinations. `stand_ins` has the root that's there in place of each product.
pub type Abridged { combinations: Combinations, stand_ins: List<Product> }

// Returns every closed frequent combination, or none if there are more than `most`.
//
// What's found can't just be counted, since a combination is also found without its worst sellers.
// But of any two versions, one covers the other. So a report of any part of what's found has each
// at most once, and is no longer than the whole report, whichever jobs have finished.
pub fn find_at_most(
  index: Index,
  most: Size,
  threads: Int,
  job_work: Int = default_job_work,
) -> Abridged? {
  roots = index.roots()
  wanted = Set.of(roots)
  likely = pairs.likely_mates(index, roots).map(each => each.among(wanted))
  var search = Search.new(index, roots, likely, job_work)
  while not search.is_finished() {
    search.run(threads, pauses: held => is_time_to_count(held, most))
    if is_time_to_count(search.held(), most) {
      search.drop_covered()
      if search.held() > most { return none }
    }
  }

  combinations = search.into_found().into_report()
  if combinations.size() > most { return none }
  Abridged { combinations, stand_ins: index.stand_ins() }
}

// Counting sorts all that's held, and may leave as many as `most`. Pausing at `most` itself could
// then take a sort for every job. This way, half as many again are found between sorts, and that's
// all the extra memory that it takes.
fn is_time_to_count(held: Size, most: Size) -> Bool { held > most + most / 2 }

// Returns the report with its twins. Product n is called `numbers[n]` there, which can change the
// order of ties.
pub fn Abridged.in_full(self, numbers: [Product]) -> Combinations {
  var meanings = List.filled(@stand_ins.size, List<Product>())
  for product, root in @stand_ins { meanings[root].push(numbers[product]) }

  var full = Combinations.new(), products = List<Product>()
  for number in 0..@combinations.size() {
    products.clear()
    for root in @combinations.products_of(number) { products.extend(meanings[root]) }
    products.sort()
    full.add(products, @combinations.count(number))
  }

  full.into_report()
}
