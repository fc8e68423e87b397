// Writes the report.
import parallel
import ./combinations { Combinations }
import ./index { Index, Product }
import ./partners { Partner }
import ./sections { Sections }
import ./strength { Evidence }
import ./suggestions { Suggestion }

// The largest count has ten digits.
const column_width = 10

// Combinations are formatted on all cores, a few megabytes at a time.
const rows_per_piece = 1024
const pieces_at_once = 32

type Hundredths = Decimal(2)

pub fn write<E>(
  index: Index,
  combinations: Combinations,
  strongest: [Suggestion],
  add: fn([u8]) fails E,
) {
  add("Receipts: {index.receipt_count}\n")
  add("Frequent: on at least {index.min_count}\n")
  write_tables(index, combinations, strongest, add)
}

pub fn write_sections<E>(found: Sections, add: fn([u8]) fails E) {
  add("Receipts: {found.index.receipt_count}\n")
  for section in found.all {
    add("\nAbout: {section.name}\n")
    add("Sold: on {section.sold}\n")
    add("Frequent: on at least {section.min_count}\n")
    write_partners(found.index, section.partners, add)
    write_tables(found.index, section.combinations, section.strongest, add)
  }
}

fn write_partners<E>(index: Index, strongest: [Partner], add: fn([u8]) fails E) {
  add("\nPartners: {strongest.size}\n")
  if not strongest.is_empty() { add("      lift  confidence    receipts  also bought\n") }
  for each in strongest { add("{figures(index, each.evidence)}{each.name}\n") }
}

fn write_tables<E>(
  index: Index,
  combinations: Combinations,
  strongest: [Suggestion],
  add: fn([u8]) fails E,
) {
  add("\nFrequent combinations: {combinations.size()}\n")
  if combinations.size() > 0 { add("  receipts  products\n") }
  for start in 0..combinations.size() by rows_per_piece * pieces_at_once {
    pieces = parallel.filled_by(pieces_at_once, piece => {
      first = start + piece * rows_per_piece
      combination_rows(index, combinations, first, min(first + rows_per_piece, combinations.size()))
    })

    for piece in pieces { add(piece) }
  }

  add("\nStrongest suggestions: {strongest.size}\n")
  if not strongest.is_empty() {
    add("      lift  confidence    receipts  bought -> also bought\n")
  }

  for each in strongest {
    add(suggestion_row(index, combinations.products_of(each.combination), each))
  }
}

fn combination_rows(index: Index, combinations: Combinations, first: Int, end: Int) -> List<u8> {
  var rows = List<u8>(), count_column = ""
  for number in first..end {
    count = combinations.count(number)
    if number == first or count != combinations.count(number - 1) {
      count_column = column("{count}")
    }

    rows.extend(count_column)
    for at, product in combinations.products_of(number) {
      if at > 0 { rows.extend(", ") }
      rows.extend(index.names[product])
    }

    rows.push('\n')
  }

  rows
}

fn suggestion_row(index: Index, products: [Product], suggestion: Suggestion) -> Text {
  given = listed(index, suggestions.others(products, suggestion.product))
  "{figures(index, suggestion.evidence)}{given} -> {index.names[suggestion.product]}\n"
}

fn figures(index: Index, evidence: Evidence) -> Text {
  lift = ratio(i128(evidence.both) * index.receipt_count, i128(evidence.given) * evidence.suggested)
  confidence = ratio(100 * i128(evidence.both), evidence.given)
  column("{lift}") + column("{confidence}%") + column("{evidence.both}")
}

// It rounds down, so that 100.00% means every time.
fn ratio(above: i128, below: i128) -> Hundredths { Hundredths.units(Int(100 * above / below)) }

fn column(number: Str) -> Text { "{number.pad_start(column_width)}  " }

fn listed(index: Index, products: [Product]) -> Text {
  products.map(product => index.names[product][..]).join(", ")
}

test ratio {
  2, 3               => 0.66
  9_999_999, 100_000 => 99.99
}
