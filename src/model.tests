// The spec, done in the slow and obvious way. It calls none of the program's code.

// Identical receipts are kept together.
pub data Receipt { names: List<Text>, copies: Int }

// Reads lines that have only names and commas.
pub fn receipts_in(lines: [Text]) -> List<Receipt> {
  var counts = Map<Text, Int>()
  for line in lines {
    if line != "" { counts.increment(line) }
  }

  counts.map((line, copies) => Receipt { names: line.split(',').map(name => "{name}"), copies })
}

fn receipts_with(receipts: [Receipt], names: [Text]) -> List<Int> {
  List
    .filled_by(receipts.size, at => at)
    .filter(at => names.all(name => receipts[at].names.has(name)))
}

pub fn count(receipts: [Receipt], names: [Text]) -> Int {
  receipts_with(receipts, names).sum(at => receipts[at].copies)
}

// Tries every combination of products, and keeps a frequent one unless a larger one appears on
// exactly the same receipts. Returns each one's sorted names and its count, in sorted order.
pub fn combinations(receipts: [Receipt], min_count: Int) -> List<(List<Text>, Int)> {
  var frequent: List<(List<Text>, List<Int>)> = [([], [])]
  for name in Set.of(receipts.flat_map(receipt => receipt.names)).keys().sorted() {
    for (names, _) in copy frequent {
      larger = names + [name]
      if count(receipts, larger) >= min_count {
        frequent.push((larger, receipts_with(receipts, larger)))
      }
    }
  }

  frequent[1..]
    .filter(
      ((names, on)) => not frequent.any(
        ((other, other_on)) => other.size > names.size and other_on == on
      )
    )
    .map(((names, _)) => (names, count(receipts, names)))
    .sorted()
}

// The given names, the suggested one, and the receipts with the first, the second and both.
pub type Suggestion = (List<Text>, Text, Int, Int, Int)

// Follows README.md, and counts the receipts afresh for every number. The result is sorted by
// names.
pub fn suggestions(receipts: [Receipt], min_count: Int, min_percent: Int) -> List<Suggestion> {
  printed = combinations(receipts, min_count).map(((names, _)) => names)
  var found = List<Suggestion>()
  for names in printed {
    smaller = printed.filter(fewer => 2 <= fewer.size < names.size and fewer.all(n => names.has(n)))
    for name in names {
      given = without(names, name)
      (with_given, with_name) = (count(receipts, given), count(receipts, [name]))
      both = count(receipts, names)
      beats_chance = both * count(receipts, []) > with_given * with_name
      has_rival = smaller.any(fewer => {
        fewer.has(name)
          and 10 * both * count(receipts, without(fewer, name))
            < 11 * count(receipts, fewer) * with_given
      })

      if beats_chance and 100 * both >= min_percent * with_given and not has_rival {
        found.push((given, name, with_given, with_name, both))
      }
    }
  }

  found.sorted()
}

fn without(names: [Text], left_out: Str) -> List<Text> { names.filter(name => name != left_out) }
