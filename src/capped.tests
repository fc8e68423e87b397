import random
import ./model
import ./samples

test "a search gives up just when the report is too long, wherever it pauses" (seed: Int) {
  var rng = random.new(seed)
  lines = if rng.chance(0.5) {
    samples.till_lines(seed, 40)
  } else {
    samples.random_lines(seed, 300)
  }

  index = samples.index_of(lines, 2)
  all = model.combinations(model.receipts_in(lines), 2)
  job_work = [0, 300, 2000][rng.below(3)]
  stand_ins = index.stand_ins()
  roots_only = samples.listed(agenda.find_combinations(index, threads: 1))
    .map(((products, count)) => (products.filter(each => stand_ins[each] == each), count))
  for most in [0, all.size / 2, max(all.size - 1, 0), all.size, all.size + 1] {
    found = find_at_most(index, most, threads: 1, job_work: job_work)
    expect found.map(each => samples.listed(each.combinations).sorted())
      == if all.size <= most { roots_only.sorted() } else { none }
    if found is some(abridged) {
      expect samples.named(index, abridged.in_full(samples.all_products(index))) == all
    }
  }
}
