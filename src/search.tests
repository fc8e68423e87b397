import random
import ./agenda
import ./model
import ./samples

fn search(lines: [Text], min_count: Int) -> List<(List<Text>, Int)> {
  index = samples.index_of(lines, min_count)
  samples.named(index, agenda.find_combinations(index, threads: 1))
}

test search {
  [], 1                  => []
  ["a,b", "a"], 3        => []
  ["a,b", "a,b", "a"], 2 => [(["a"], 3), (["a", "b"], 2)]
  ["a*9,a,b", "b"], 2    => [(["b"], 2)]
  ["a,b,c", "c,b,a"], 1  => [(["a", "b", "c"], 2)]
}

test "every shop with three products and four receipts agrees with the model" {
  baskets: List<Text> = ["", "a", "b", "c", "a,b", "a,c", "b,c", "a,b,c"]
  for code in 0..4096 {
    lines = [0, 3, 6, 9].map(shift => baskets[(code >> shift) & 7])
    for min_count in 1..=2 {
      expect search(lines, min_count) == model.combinations(model.receipts_in(lines), min_count)
    }
  }
}

test "shops with staples, rarities and bundles agree with the model" (seed: Int) {
  lines = samples.random_lines(seed, 600)
  min_count = [1, 2, 5, 60][seed.floor_mod(4)]
  expect search(lines, min_count) == model.combinations(model.receipts_in(lines), min_count)
}

test "shops where products seldom meet agree with the model" (seed: Int) {
  lines = samples.sparse_lines(seed)
  min_count = 1 + seed.floor_mod(2)
  expect search(lines, min_count) == model.combinations(model.receipts_in(lines), min_count)
}

test "a bundle of 200 products is one combination, found without trying its subsets" {
  bundle = List.filled_by(200, n => "{n}").join(",")
  expect search([bundle, bundle, "7"], 2).map(((names, count)) => (names.size, count))
    == [(200, 2), (1, 3)]
}

// The model is too slow for a shop that's large enough for branches to get sheets of their own. So
// here a combination is a number, with a bit for each product.
test "shops with long receipts agree with a table of every combination" (seed: Int) {
  names = List.filled_by(11, n => n.zero_pad(2))
  var rng = random.new(seed), counts = List.filled(1 << names.size, 0), lines = List<Text>()
  (first, second, implied) = (rng.below(11), rng.below(11), rng.below(11))
  for _ in 0..3000 {
    chance = if rng.chance(0.3) { 0.7 } else { 0.15 }
    var bought = 0
    for bit in 0..names.size { bought |= Int(rng.chance(chance)) << bit }
    bought |= ((bought >> first) & (bought >> second) & 1) << implied
    counts[bought] += 1
    lines.push(names_in(names, bought).join(","))
  }

  for bit in 0..names.size {
    for set in 0..counts.size {
      if (set >> bit) & 1 == 0 { counts[set] += counts[set | (1 << bit)] }
    }
  }

  min_count = [3, 100][seed.floor_mod(2)]
  closed = List.filled_by(counts.size, set => set)[1..].filter(set => {
    counts[set] >= min_count and every bit in 0..names.size {
      (set >> bit) & 1 == 1 or counts[set | (1 << bit)] < counts[set]
    }
  })

  index = samples.index_of(lines, min_count, batch_lines: 1000)
  expect samples.named(index, agenda.find_combinations(index, threads: 1))
    == closed.map(set => (names_in(names, set), counts[set])).sorted()
}

fn names_in(names: [Text], set: Int) -> List<Text> {
  List.filled_by(names.size, bit => bit).filter(bit => (set >> bit) & 1 == 1).map(bit => names[bit])
}

test "a branch with over two billion baskets can choose whether to have a sheet" {
  expect not deserves_a_sheet(4, 1 << 31, 4_000_000_000)
  expect deserves_a_sheet(40, 1 << 31, 4_000_000_000)
}
