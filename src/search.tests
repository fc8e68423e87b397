import ./agenda
import ./model
import ./samples

fn search(lines: [Text], min_count: Int) -> List<(List<Text>, Int)> {
  index = samples.index_of(lines, min_count)
  samples.named(index, agenda.find_combinations(index, threads: 1))
}

test search {
  [], 1                  => []
  ["a,b", "a"], 3        => []
  ["a,b", "a,b", "a"], 2 => [(["a"], 3), (["a", "b"], 2)]
  ["a*9,a,b", "b"], 2    => [(["b"], 2)]
  ["a,b,c", "c,b,a"], 1  => [(["a", "b", "c"], 2)]
}

test "every shop with three products and four receipts agrees with the model" {
  baskets: List<Text> = ["", "a", "b", "c", "a,b", "a,c", "b,c", "a,b,c"]
  for code in 0..4096 {
    lines = [0, 3, 6, 9].map(shift => baskets[(code >> shift) & 7])
    for min_count in 1..=2 {
      expect search(lines, min_count) == model.combinations(model.receipts_in(lines), min_count)
    }
  }
}

test "shops with staples, rarities and bundles agree with the model" (seed: Int) {
  lines = samples.random_lines(seed, 600)
  min_count = [1, 2, 5, 60][seed.floor_mod(4)]
  expect search(lines, min_count) == model.combinations(model.receipts_in(lines), min_count)
}

test "shops where products seldom meet agree with the model" (seed: Int) {
  lines = samples.sparse_lines(seed)
  min_count = 1 + seed.floor_mod(2)
  expect search(lines, min_count) == model.combinations(model.receipts_in(lines), min_count)
}

test "a bundle of 200 products is one combination, found without trying its subsets" {
  bundle = List.filled_by(200, n => "{n}").join(",")
  expect search([bundle, bundle, "7"], 2).map(((names, count)) => (names.size, count))
    == [(200, 2), (1, 3)]
}
