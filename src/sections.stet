// Works out a section of the report for each product that a buyer names. Each stage is done for all
// of the sections at once, since they need much the same from the receipts.
import parallel
import system
import ./combinations { Combinations }
import ./companions { Host }
import ./doubts { Doubt }
import ./excerpts
import ./groups
import ./index { Index, Product }
import ./partners { Partner, Subject }
import ./receipts { Receipts }
import ./rivals
import ./suggestions { Focus, Suggestion }
import ./tally
import ./thresholds { Percent, Positive, Support }

// Each round tests this many times as many of a section's suggestions as the last.
const round_growth = 4

// `most_combinations` is for each section. Only tests set `group_bytes`.
pub data Limits {
  min_support: Support?,
  min_confidence: Percent,
  top: Size,
  hidden: Set<Text>,
  most_combinations: Size,
  group_bytes: Int? = none,
}

// `sold` is how many receipts have the product.
pub data Section {
  name: Text,
  sold: u32,
  min_count: Positive,
  partners: List<Partner> = [],
  combinations: Combinations = Combinations.new(),
  strongest: List<Suggestion> = [],
}

// The sections' products are numbered by the index.
pub data Sections { index: Index, all: List<Section> }

// The input has to list the baskets of every product, and no name may be repeated. It fails with
// `excerpts.TooLarge` if any section would have too many combinations.
pub fn about(take input: Receipts, names: [Text], limits: Limits, threads: Int) -> Sections {
  require every name in names { not limits.hidden.has(name) }

  var all = names.map(name => empty_section(input, name, limits.min_support))

  // The section of a product that isn't frequent itself stays empty.
  frequent = List.filled_by(all.size, at => at).filter(at => all[at].sold >= all[at].min_count)
  lowest = frequent.map(at => all[at].min_count).min() else Int.max_value()
  index = Index.new(input, lowest, limits.hidden)
  var ranks = Map<Text, Product>()
  for rank, name in index.names { ranks[name] = u32(rank) }
  named = frequent.map(at => Host { product: ranks[all[at].name], min_count: all[at].min_count })

  subjects = partners.subjects_for(index, named)
  group_bytes = limits.group_bytes else groups.default_group_bytes(index)
  listed =
    excerpts.find_combinations(index, subjects, limits.most_combinations, threads, group_bytes)
  strongest = strongest_suggestions(index, subjects, listed, limits, group_bytes)
  for at, combinations in take listed {
    edit section = all[frequent[at]]
    section.partners =
      partners.strongest(index, subjects[at].product, subjects[at].companions, limits.top)
    section.combinations = combinations
    section.strongest = strongest[at]
  }

  Sections { index, all }
}

fn empty_section(input: Receipts, name: Str, min_support: Support?) -> Section {
  sold = if input.catalog.find(name, 0, name.size) is some(at) { input.sales[at] } else { 0 }
  Section { name, sold, min_count: thresholds.section_min_count(min_support, sold) }
}

// Rivals that lack the subject are costly to rule out, so it stops once a section has enough.
fn strongest_suggestions(
  index: Index,
  subjects: [Subject],
  listed: [Combinations],
  limits: Limits,
  group_bytes: Int,
) -> List<List<Suggestion>> {
  var kept = List.filled(subjects.size, List<Suggestion>())
  if limits.top == 0 { return kept }

  ranked = contenders(index, subjects, listed, limits.min_confidence, group_bytes)
  var first = 0, end: Int = limits.top
  loop {
    var doubts = List<Doubt>(), tested = List<(Int, Suggestion)>()
    for at, subject in subjects {
      if kept[at].size == limits.top or first >= ranked[at].size { continue }
      for each in ranked[at][first..min(end, ranked[at].size)] {
        Suggestion { combination, product, evidence } = each
        products = listed[at].products_of(combination)
        doubts.push(Doubt {
          id: tested.size,
          subject: subject.product,
          products,
          product,
          evidence,
        })

        tested.push((at, each))
      }
    }

    if tested.is_empty() { return kept }
    for doubt in rivals.unrivaled(index, doubts, group_bytes) {
      (at, each) = tested[doubt.id]
      if kept[at].size < limits.top { kept[at].push(each) }
    }

    (first, end) = (end, end + (end - first) * round_growth)
  }
}

// Returns all of each subject's suggestions that have no rival among its own combinations,
// strongest first.
fn contenders(
  index: Index,
  subjects: [Subject],
  listed: [Combinations],
  min_confidence: Percent,
  group_bytes: Int,
) -> List<List<Suggestion>> {
  var givens = Set<List<Product>>()
  for at, combinations in listed {
    for number in 0..combinations.size() {
      products = combinations.products_of(number)
      if products.size > 1 {
        givens.add(suggestions.others(products, subjects[at].product))
      }
    }
  }

  counts = tally.count_all(index, givens, group_bytes)
  parallel.filled_by(subjects.size, at => {
    focus = Focus { product: subjects[at].product, counts }
    suggestions.strongest(index, listed[at], min_confidence, system.no_limit, focus: focus)
  })
}
