import ./samples { bits_of }

fn of_pairs(pairs: [(List<Product>, u32)]) -> Combinations {
  var all = Combinations.new()
  for chunk in pairs.chunks(3) {
    var more = Combinations.new()
    for (products, count) in chunk { more.add(products, count) }
    all.add_all(more)
  }

  all
}

fn Combinations.pairs(self) -> List<(List<Product>, u32)> {
  List.filled_by(@size(), number => (@products_of(number).list(), @count(number)))
}

// Item n is the count of the combination whose products are the bits of n + 1, if there is one.
fn pairs_for(counts: [u8?]) -> List<(List<Product>, u32)> {
  List.filled_by(counts.size, n => n).filter_map(n => (bits_of(n + 1), u32(try counts[n]) % 4))
}

test "the report goes by count and then by products, and drops what another goes on from" (
  counts: List<u8?>,
) {
  pairs = pairs_for(counts)
  kept = pairs.filter(((products, count)) => not pairs.any(((other, other_count)) => {
    other_count == count and other.size > products.size and other.starts_with(products)
  }))

  expect of_pairs(pairs).into_report().pairs()
    == kept.sorted_by(((products, count)) => (-Int(count), products))
}

test "a lookup finds just the combinations that are there" (counts: List<u8?>) {
  combinations = of_pairs(pairs_for(counts))
  lookup = Lookup.new(combinations)
  for n, count in counts {
    expect lookup.count_of(bits_of(n + 1)) == count.map(c => u32(c) % 4)
  }

  expect lookup.count_of(bits_of(counts.size + 1)) is none
}
