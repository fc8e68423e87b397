import ./agenda
import ./model
import ./samples

fn suggest(
  lines: [Text],
  min_percent: Int,
  top: Size,
  chunk_size: Int = 3,
) -> List<model.Suggestion> {
  index = samples.index_of(lines, 2)
  combinations = agenda.find_combinations(index, threads: 1)
  min_confidence = Percent.of(thresholds.Points(min_percent))
  strongest(index, combinations, min_confidence, top, chunk_size).map(each => {
    names =
      others(combinations.products_of(each.combination), each.product).map(p => index.names[p])
    Evidence { given, suggested, both } = each.evidence
    (names.sorted(), index.names[each.product], Int(given), Int(suggested), Int(both))
  })
}

test "the suggestions are the model's, strongest first" (seed: Int, top: u8) {
  lines = samples.random_lines(seed, 200)
  min_percent = [0, 50, 100][seed.floor_mod(3)]
  all = suggest(lines, min_percent, 10_000)
  expect all.sorted() == model.suggestions(model.receipts_in(lines), 2, min_percent)
  expect all.is_sorted_by(((_, _, given, suggested, both)) => -F64(both) / F64(given * suggested))
  expect suggest(lines, min_percent, top) == all.first_items(top)
  expect suggest(lines, min_percent, top, chunk_size: 1000) == all.first_items(top)
}

test "whatever lines the till adds, the suggestions are the model's" (seed: Int, top: u8) {
  lines = samples.till_lines(seed, 60)
  all = suggest(lines, 0, 10_000)
  expect all.sorted() == model.suggestions(model.receipts_in(lines), 2, 0)
  expect suggest(lines, 0, top % 16) == all.first_items(top % 16)
}

test "a staple that makes no difference isn't added to a suggestion" {
  lines: List<Text> = ["chips,salsa", "chips,salsa,milk", "milk", "tea"]
  expect suggest(lines.repeat(2), 0, 10)
    == [(["salsa"], "chips", 4, 4, 4), (["chips"], "salsa", 4, 4, 4)]
}

test "two products can suggest what neither does alone" {
  lines: List<Text> = ["gin,tonic,lime", "gin", "tonic", "lime"]
  expect suggest(lines.repeat(2), 0, 1) == [(["lime", "tonic"], "gin", 2, 4, 2)]
}
