// Writes the report.
import ./index { Index, Product }
import ./search { Combination }

// The largest count has ten digits.
const count_width = 10

pub fn write<E>(index: Index, combinations: [Combination], add: fn([u8]) fails E) {
  add("Receipts: {index.receipt_count}\n")
  add("Frequent: on at least {index.min_count}\n")

  add("\nFrequent combinations: {combinations.size}\n")
  if not combinations.is_empty() { add("  receipts  products\n") }
  for each in combinations {
    add("{count_cell(each.count)}  {listed(index, each.products)}\n")
  }
}

fn count_cell(count: u32) -> Text { "{count}".pad_start(count_width) }

fn listed(index: Index, products: [Product]) -> Text {
  products.map(product => index.names[product][..]).join(", ")
}
