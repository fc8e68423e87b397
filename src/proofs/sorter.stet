part of sorter

// The sorter works in three stages. It keeps the purchases that it has to sort, puts their lines
// in a list for each code, and drops the repeats from those.

spec fn listed_only(purchases: [Purchase], listed: u32) -> [Purchase] {
  last = purchases.last() else return []
  kept = if_listed(last, listed)
  listed_only(purchases[..purchases.size - 1], listed) + if kept == nothing { [] } else { [kept] }
}

// The line of each purchase with this code.
spec fn lines_with(purchases: [Purchase], code: Int) -> [Basket] {
  claim result.size == tally(purchases, code)

  last = purchases.last() else return []
  earlier = purchases[..purchases.size - 1]
  lines_with(earlier, code) + if last >> 1 == code { [u16.wrap(line_count(earlier))] } else { [] }
}

spec fn sorted_lines(purchases: [Purchase], codes: Int) -> List<List<Basket>> {
  range_list(0, codes).map(code => lines_with(purchases, code))
}

spec fn without_repeats(baskets: [Basket]) -> [Basket] {
  last = baskets.last() else return []
  earlier = baskets[..baskets.size - 1]
  without_repeats(earlier) + if earlier.last() == last { [] } else { [last] }
}

spec fn listing_of(purchases: [Purchase], products: Int) -> Listing {
  Listing {
    size: line_count(purchases),
    lists: range_list(0, products)
      .map(product => without_repeats(lines_with(purchases, product + 1))),
  }
}

// The items after the first that end a list, or differ from the one before.
spec fn fresh_items(items: [Basket]) -> [Basket] {
  if items.size <= 1 { return [] }
  last = items[items.size - 1]
  is_fresh = last != items[items.size - 2] or last == end_of_list
  fresh_items(items[..items.size - 1]) + if is_fresh { [last] } else { [] }
}

// The first `count` lists have their starts and their ends.
spec fn is_laid_out(starts: [u32], lists: [Basket], sorted: [List<Basket>], count: Int) -> Bool {
  count <= min(starts.size, sorted.size) and every code in 0..count {
    starts[code] == joined(sorted, code).size
      and lists.get(starts[code] + sorted[code].size) == end_of_list
  }
}

spec fn agrees_at(lists: [Basket], goal: [Basket], at: Int) -> Bool {
  0 <= at < min(lists.size, goal.size) and lists[at] == goal[at]
}

proof fn listed_only_keeps_lines(purchases: [Purchase], listed: u32, code: Int) {
  claim line_count(listed_only(purchases, listed)) == line_count(purchases)
  claim if 1 <= code <= listed {
    lines_with(listed_only(purchases, listed), code) == lines_with(purchases, code)
  }

  if not purchases.is_empty() {
    listed_only_keeps_lines(purchases[..purchases.size - 1], listed, code)
  }
}

proof fn vector_is_listed(
  purchases: [Purchase],
  listed: u32,
  at: Int,
  vector: [Purchase],
  mask: u64,
  count: Int,
) {
  require 0 <= count <= vector.size, 0 <= at <= purchases.size - vector.size
  require every k, each in vector {
    each == if_listed(purchases[at + k], listed) and has_bit(mask, k) == (each != nothing)
  }

  claim listed_only(purchases[..at + count], listed)
    == listed_only(purchases[..at], listed) + selected(vector, mask, count)

  if count > 0 {
    vector_is_listed(purchases, listed, at, vector, mask, count - 1)
  }
}

proof fn vector_is_fresh(items: [Basket], at: Int, vector: [Basket], mask: u64, count: Int) {
  require 0 <= count <= vector.size, 1 <= at <= items.size
  require every k, each in vector {
    if at + k < items.size {
      each == items[at + k]
        and has_bit(mask, k) == (each != items[at + k - 1] or each == end_of_list)
    } else {
      not has_bit(mask, k)
    }
  }

  claim fresh_items(items[..min(at + count, items.size)])
    == fresh_items(items[..at]) + selected(vector, mask, count)

  if count > 0 { vector_is_fresh(items, at, vector, mask, count - 1) }
}

proof fn tallies_add_up(purchases: [Purchase], counts: [u32]) {
  require counts.size > 0, every code in 1..counts.size { counts[code] == tally(purchases, code) }
  claim tally(purchases, 0) + counts[1..].sum(count => Int(count))
    == purchases.count(each => each >> 1 < counts.size)

  if counts.size > 1 { tallies_add_up(purchases, counts[..counts.size - 1]) }
}

proof fn earlier_lines_come_first(purchases: [Purchase], code: Int, end: Int) {
  require 0 <= end <= purchases.size
  claim lines_with(purchases[..end], code).is_prefix_of(lines_with(purchases, code))

  if end < purchases.size {
    earlier_lines_come_first(purchases[..purchases.size - 1], code, end)
  }
}

proof fn purchase_has_its_place(purchases: [Purchase], codes: Int, at: Int) {
  require 0 <= at < purchases.size, purchases[at] >> 1 < codes

  spec code = Int(purchases[at] >> 1)
  spec sorted = sorted_lines(purchases, codes)
  claim joined(sorted, codes).get(joined(sorted, code).size + tally(purchases[..at], code))
    == u16.wrap(line_count(purchases[..at]))

  shelf.joined_has_list(sorted, codes, code)
  earlier_lines_come_first(purchases, code, at + 1)
}

proof fn lists_make_the_whole(lists: [Basket], sorted: [List<Basket>], count: Int) {
  spec goal = joined(sorted, sorted.size)

  require 0 <= count <= sorted.size
  require every code, list in sorted {
    start = joined(sorted, code).size
    every at in start..start + list.size + 1 { agrees_at(lists, goal, at) }
  }

  claim joined(sorted, count).size <= lists.size
  claim every at in 0..joined(sorted, count).size { agrees_at(lists, goal, at) }

  if count > 0 { lists_make_the_whole(lists, sorted, count - 1) }
}

proof fn lines_are_in_order(purchases: [Purchase], code: Int) {
  require line_count(purchases) <= capacity

  spec lines = lines_with(purchases, code)
  claim every at, line in lines {
    line <= line_count(purchases[..purchases.size - 1])
      and every earlier in 0..at { lines[earlier] <= line }
  }

  if not purchases.is_empty() { lines_are_in_order(purchases[..purchases.size - 1], code) }
}

proof fn lines_have_the_code(purchases: [Purchase], code: Int, line: Basket) {
  require line_count(purchases) <= capacity
  claim lines_with(purchases, code).has(line) == is_on_line(purchases, code, line)

  if not purchases.is_empty() {
    earlier = purchases[..purchases.size - 1]
    lines_have_the_code(earlier, code, line)
  }
}

proof fn repeats_are_neighbors(baskets: [Basket], size: Int) {
  require every at, basket in baskets {
    basket < size and every earlier in 0..at { baskets[earlier] <= basket }
  }

  claim has_each_once(without_repeats(baskets), size)

  if baskets.last() is some(last) {
    earlier = baskets[..baskets.size - 1]
    repeats_are_neighbors(earlier, if earlier.last() == last { size } else { Int(last) })
  }
}

proof fn only_repeats_are_dropped(baskets: [Basket], basket: Basket) {
  claim without_repeats(baskets).has(basket) == baskets.has(basket)

  if not baskets.is_empty() {
    only_repeats_are_dropped(baskets[..baskets.size - 1], basket)
  }
}

proof fn lines_are_listed_once(purchases: [Purchase], code: Int) {
  require line_count(purchases) <= capacity

  spec baskets = without_repeats(lines_with(purchases, code))
  claim if (purchases.last() else ends_line) & ends_line == 1 {
    has_each_once(baskets, line_count(purchases))
  }

  claim every basket: Basket { baskets.has(basket) == is_on_line(purchases, code, basket) } by {
    lines_have_the_code(purchases, code, basket)
    only_repeats_are_dropped(lines_with(purchases, code), basket)
  }

  lines_are_in_order(purchases, code)
  if (purchases.last() else ends_line) & ends_line == 1 {
    repeats_are_neighbors(lines_with(purchases, code), line_count(purchases))
  }
}

proof fn one_list_loses_its_repeats(earlier: [Basket], list: [Basket]) {
  require earlier.last() == end_of_list, every basket in list { basket != end_of_list }
  claim fresh_items(earlier + list) == fresh_items(earlier) + without_repeats(list)

  if not list.is_empty() { one_list_loses_its_repeats(earlier, list[..list.size - 1]) }
}

proof fn repeats_are_dropped(purchases: [Purchase], products: Int, count: Int) {
  require 0 <= count <= products, line_count(purchases) <= capacity
  require (purchases.last() else ends_line) & ends_line == 1

  spec sorted = sorted_lines(purchases, products + 1)
  spec first = sorted[0].size
  claim first < joined(sorted, count + 1).size
  claim fresh_items(joined(sorted, count + 1)[first..])
    == joined(listing_of(purchases, products).lists, count)

  if count > 0 {
    repeats_are_dropped(purchases, products, count - 1)
    lines_are_in_order(purchases, count)
    earlier = joined(sorted, count)[first..]
    one_list_loses_its_repeats(earlier, sorted[count])
  }
}
