import random
import system
import ./agenda
import ./companions { Host }
import ./samples

test "a subject's combinations are those of the whole search that have it" (
  seed: Int,
  has_hamper: Bool,
) {
  var rng = random.new(seed)
  lines = samples.wide_lines(seed, 3, has_hamper)
  index = samples.index_of(lines, 3, batch_lines: lines.size.ceil_div(rng.between(1, 9)))
  whole = samples.listed(agenda.find_combinations(index, threads: 1))

  named = rng.sample(samples.all_products(index), 12)
  hosts = named.map(product => Host { product, min_count: rng.between(3, 5) })
  subjects = partners.subjects_for(index, hosts)
  group_bytes = [0, 2000, 1 << 20][rng.below(3)]
  expect find_combinations(index, subjects, system.no_limit, 1, group_bytes).map(samples.listed)
    == subjects.map(subject => whole.filter(((products, count)) => {
      products.has(subject.product) and count >= subject.min_count
    }))
}

test "a subject can be in every basket of a full shelf" {
  var lines = List<Text>.filled(shelf.capacity + 1, "bag")
  for at in [0, 63, 64, shelf.capacity - 1, shelf.capacity] { lines[at] = "bag,tea" }
  index = samples.index_of(lines, 1, batch_lines: shelf.capacity)
  subjects = partners.subjects_for(index, [Host { product: 0, min_count: 1 }])
  found = find_combinations(index, subjects, 2, 1, 0)
  expect samples.named(index, found[0]) == [(["bag"], lines.size), (["bag", "tea"], 5)]
}
