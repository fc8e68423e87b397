// Writes the report.
import ./index { Index, Product }
import ./search { Combination }
import ./suggestions { Suggestion }

// The largest count has ten digits.
const column_width = 10

type Hundredths = Decimal(2)

pub fn write<E>(
  index: Index,
  combinations: [Combination],
  strongest: [Suggestion],
  add: fn([u8]) fails E,
) {
  add("Receipts: {index.receipt_count}\n")
  add("Frequent: on at least {index.min_count}\n")

  add("\nFrequent combinations: {combinations.size}\n")
  if not combinations.is_empty() { add("  receipts  products\n") }
  for each in combinations { add(row(["{each.count}"], listed(index, each.products))) }

  add("\nStrongest suggestions: {strongest.size}\n")
  if not strongest.is_empty() {
    add("      lift  confidence    receipts  bought -> also bought\n")
  }

  for each in strongest {
    add(suggestion_row(index, combinations[each.combination], each))
  }
}

fn suggestion_row(index: Index, combination: Combination, suggestion: Suggestion) -> Text {
  evidence = suggestion.evidence
  lift = ratio(i128(evidence.both) * index.receipt_count, i128(evidence.given) * evidence.suggested)
  confidence = ratio(100 * i128(evidence.both), evidence.given)
  given = listed(index, suggestions.others(combination.products, suggestion.product))
  row(
    ["{lift}", "{confidence}%", "{evidence.both}"],
    "{given} -> {index.names[suggestion.product]}",
  )
}

// It rounds down, so that 100.00% means every time.
fn ratio(above: i128, below: i128) -> Hundredths { Hundredths.units(Int(100 * above / below)) }

fn row(numbers: [Text], products: Str) -> Text {
  var line = ""
  for number in numbers { line.add("{number.pad_start(column_width)}  ") }
  line.add("{products}\n")
  line
}

fn listed(index: Index, products: [Product]) -> Text {
  products.map(product => index.names[product][..]).join(", ")
}

test ratio {
  2, 3               => 0.66
  9_999_999, 100_000 => 99.99
}
