import random
import ./agenda
import ./plain_report
import ./samples
import ./sieve
import ./staples { staple_count }
import ./thresholds { Percent, Points }

fn text(index: Index, combinations: Combinations, strongest: [Suggestion]) -> Text {
  var written = List<u8>()
  write(index, combinations, strongest, piece => written.extend(piece))
  written.utf8_lossy()
}

test "a shop with hundreds of products gets the plain report, however the work is divided" (
  seed: Int,
  has_hamper: Bool,
) {
  var rng = random.new(seed)
  min_count = [2, 5, 9, 17][rng.below(4)]
  min_percent = [0, 30, 100][rng.below(3)]
  top = [1, 7, 60, 10_000][rng.below(4)]
  lines = samples.wide_lines(seed, min_count, has_hamper)

  index = samples.index_of(lines, min_count, batch_lines: lines.size.ceil_div(rng.between(1, 9)))
  combinations = agenda.find_combinations(
    index,
    threads: 1,
    job_work: [0, 1 << 20][rng.below(2)],
    group_bytes: [2000, 1 << 20][rng.below(2)],
  )

  min_confidence = Percent.of(Points(min_percent))
  strongest = suggestions.strongest(index, combinations, min_confidence, top, rng.between(1, 500))
  expect text(index, combinations, strongest)
    == plain_report.text(lines, min_count, min_percent, top)
}

test "those shops reach both the second deal and the lossy counts" {
  has_hamper = each(false, true)
  index = samples.index_of(samples.wide_lines(1, 5, has_hamper), 5, batch_lines: 2000)
  match sieve.sift(index, index.roots().filter(root => root > staple_count)) {
    :narrowed(found) => expect not has_hamper and found.size > 10
    :crowded(roots) => expect has_hamper and roots.size > 10
  }
}

// Branches here get sheets of their own, which have only some of their parents' strips.
test "a shop where each product has dozens of mates gets the plain report" (seed: Int) {
  var rng = random.new(seed), lines = List<Text>()
  names = List.filled_by(48, n => "{n}")
  for _ in 0..20 {
    lines.grow_by(rng.between(100, 140), rng.sample(names, 18).join(","))
  }

  rng.shuffle(edit lines)

  index = samples.index_of(lines, 200, batch_lines: 1000)
  combinations = agenda.find_combinations(index, threads: 1)
  strongest = suggestions.strongest(index, combinations, Percent.of(0), 30)
  expect text(index, combinations, strongest) == plain_report.text(lines, 200, 0, 30)
}

test "no row is lost or repeated where the pieces of a long report meet" {
  index = samples.index_of(["a,b"], 1)
  var combinations = Combinations.new(), rows = ""
  for number in 0..rows_per_piece * pieces_at_once + each(0, 1) {
    combinations.add([u32(number % 2)], u32(99_999 - number / 3))
    rows.add("     {99_999 - number / 3}  {["a", "b"][number % 2]}\n")
  }

  expect text(index, combinations, []).ends_with("products\n{rows}\nStrongest suggestions: 0\n")
}

fn text_hiding(lines: [Text], hidden: [Text], top: Size) -> Text {
  index = Index.new(samples.input_of(lines, batch_lines: 100), 2, Set.of(hidden))
  combinations = agenda.find_combinations(index, threads: 1)
  text(index, combinations, suggestions.strongest(index, combinations, Percent.of(20), top))
}

test "whichever products and till lines are hidden, the report is the plain one" (seed: Int) {
  var rng = random.new(seed)
  lines = if rng.chance(0.5) {
    samples.till_lines(seed, 60)
  } else {
    samples.random_lines(seed, 200)
  }

  all: List<Text> = ["a", "b", "c", "d", "e", "0", "1", "2"]
  (hidden, top) = (rng.sample(all, rng.between(1, 8)), [1, 3, 10_000][rng.below(3)])
  expect text_hiding(lines, hidden, top) == plain_report.text(lines, 2, 20, top, hidden)
}

test "a shop that hides some of its hundreds of products gets the plain report" (
  seed: Int,
  has_hamper: Bool,
) {
  var rng = random.new(seed)
  lines = samples.wide_lines(seed, 2, has_hamper)
  hidden = rng.sample(List.filled_by(130, n => "{n}"), rng.between(1, 40))
  expect text_hiding(lines, hidden, 60) == plain_report.text(lines, 2, 20, 60, hidden)
}
