import random { Rng }
import ./plain_report
import ./report
import ./samples
import ./thresholds { Points }

// The number in each section's heading.
fn sizes_in(report: Str) -> List<Size> {
  report.lines()
    .filter_map(line => Size.of(try (try line.strip_prefix("Frequent combinations: ")).to_int()))
}

// Picks the other options, and how the work is divided, at random. The limit on combinations is
// just enough, and then it's one too few for some section.
fn expect_plain_sections(
  edit rng: Rng,
  lines: [Text],
  names: [Text],
  support: Str,
  hidden: [Text] = [],
) {
  (min_percent, top) = ([0, 0, 30, 100][rng.below(4)], [0, 1, 2, 7, 10_000, 10_000][rng.below(6)])
  plain = plain_report.sections(lines, names, support, min_percent, top, hidden)
  sizes = sizes_in(plain)
  min_confidence = Percent.of(Points(min_percent))
  limits = Limits {
    min_support: Support.read(support),
    min_confidence,
    top,
    hidden: Set.of(hidden),
    most_combinations: sizes.max() else panic("a product is named"),
  }

  input = samples.input_of(lines, batch_lines: lines.size.ceil_div(rng.between(1, 5)))
  group_bytes = [0, 2000, 1 << 20][rng.below(3)]
  found = about(input, names, Limits { ..limits, group_bytes }, threads: 1)
  var written = List<u8>()
  report.write_sections(found, piece => written.extend(piece))
  expect written.utf8_lossy() == plain

  most = Size.of(sizes[rng.below(sizes.size)] - 1) else return
  refused = List.filled_by(names.size, at => at).filter(at => sizes[at] > most).map(at => names[at])
  expect about(
    input,
    names,
    Limits { ..limits, most_combinations: most },
    threads: 1,
  ) fails excerpts.TooLarge { names: refused }
}

test "shops with staples, rarities and bundles get the plain sections" (seed: Int) {
  var rng = random.new(seed)
  all: List<Text> = ["a", "b", "c", "d", "e", "f", "g", "h"]
  names = rng.sample(all, rng.between(1, 8))
  support = ["", "1", "3", "10%", "100%"][rng.below(5)]
  expect_plain_sections(edit rng, samples.random_lines(seed, 300), names, support)
}

test "whatever lines the till adds, the sections are the plain ones" (seed: Int) {
  var rng = random.new(seed)
  all: List<Text> = ["a", "b", "c", "0", "1", "2"]
  names = rng.sample(all, rng.between(1, 3))
  support = ["", "1", "2", "20%"][rng.below(4)]
  expect_plain_sections(edit rng, samples.till_lines(seed, 40), names, support)
}

test "whichever products and till lines are hidden, the sections are the plain ones" (seed: Int) {
  var rng = random.new(seed)
  lines = if rng.chance(0.5) {
    samples.till_lines(seed, 40)
  } else {
    samples.random_lines(seed, 200)
  }

  all: List<Text> = ["a", "b", "c", "d", "e", "0", "1", "2"]
  names = rng.sample(all, rng.between(1, 3))
  hidden = rng.sample(all.filter(name => not names.has(name)), rng.between(1, 5))
  expect_plain_sections(edit rng, lines, names, ["", "1", "2", "20%"][rng.below(4)], hidden)
}

test "a shop with hundreds of products gets the plain sections" (seed: Int, has_hamper: Bool) {
  set_time_limit(120s)
  var rng = random.new(seed)
  names = rng.sample(List.filled_by(140, n => "{n}"), [1, 70][rng.below(2)])
  expect_plain_sections(edit rng, samples.wide_lines(seed, 3, has_hamper), names, "3")
}
