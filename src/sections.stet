// Works out a section of the report for each product that a buyer names.
import ./receipts { Receipts }
import ./thresholds { Positive, Support }

// `sold` is how many receipts have the product.
pub data Section { name: Text, sold: u32, min_count: Positive }

// The input has to list the baskets of every product.
pub fn about(input: Receipts, names: [Text], min_support: Support?) -> List<Section> {
  names.map(name => {
    sold = if input.catalog.find(name, 0, name.size) is some(at) { input.sales[at] } else { 0 }
    Section { name, sold, min_count: thresholds.section_min_count(min_support, sold) }
  })
}
