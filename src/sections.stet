// Works out a section of the report for each product that a buyer names.
import ./agenda
import ./combinations { Combinations }
import ./excerpts
import ./index { Index, Product }
import ./partners { Companion, Subject }
import ./receipts { Receipts }
import ./thresholds { Positive, Support }

pub data Limits { min_support: Support?, top: Size }

// `sold` is how many receipts have the product.
pub data Section {
  name: Text,
  sold: u32,
  min_count: Positive,
  partners: List<Companion> = [],
  combinations: Combinations = Combinations.new(),
}

// The sections' products are numbered by the index.
pub data Sections { index: Index, all: List<Section> }

// The input has to list the baskets of every product.
pub fn about(
  take input: Receipts,
  names: [Text],
  limits: Limits,
  threads: Int,
  group_bytes: Int? = none,
) -> Sections {
  var all = names.map(name => empty_section(input, name, limits.min_support))

  // The section of a product that isn't frequent itself stays empty.
  frequent = List.filled_by(all.size, at => at).filter(at => all[at].sold >= all[at].min_count)
  index = Index.new(input, frequent.map(at => all[at].min_count).min() else Int.max_value())
  var ranks = Map<Text, Product>()
  for rank, name in index.names { ranks[name] = u32(rank) }
  subjects =
    frequent.map(at => Subject { product: ranks[all[at].name], min_count: all[at].min_count })

  companions = partners.companions(index, subjects)
  room = group_bytes else agenda.room_for_a_group(index)
  listed = excerpts.find_combinations(index, subjects, companions, threads, room)
  for at, combinations in take listed {
    edit section = all[frequent[at]]
    section.partners = partners.strongest(index, subjects[at].product, companions[at], limits.top)
    section.combinations = combinations
  }

  Sections { index, all }
}

fn empty_section(input: Receipts, name: Str, min_support: Support?) -> Section {
  sold = if input.catalog.find(name, 0, name.size) is some(at) { input.sales[at] } else { 0 }
  Section { name, sold, min_count: thresholds.section_min_count(min_support, sold) }
}
