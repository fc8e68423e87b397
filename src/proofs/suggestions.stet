part of suggestions

spec fn above(suggestions: [Suggestion], floor: Evidence?) -> [Suggestion] {
  suggestions.filter(each => not is_below(each.evidence, floor))
}

// `kept` are some of `all`, and have the `top` strongest of those that reach the floor.
spec fn Judge.stands_for(
  self,
  kept: [Suggestion],
  all: [Suggestion],
  floor: Evidence?,
  top: Int,
) -> Bool {
  (every each in kept { all.has(each) and @is_convincing(each.evidence) })
    and every level: Evidence {
      min(reaching(kept, level), top) == min(reaching(above(all, floor), level), top)
    }
}

proof fn Judge.shares_join(
  self,
  a: [Suggestion],
  all_a: [Suggestion],
  b: [Suggestion],
  all_b: [Suggestion],
  floor: Evidence?,
  top: Int,
) {
  require top >= 0, @stands_for(a, all_a, floor, top), @stands_for(b, all_b, floor, top)
  claim @stands_for(a + b, all_a + all_b, floor, top)
}

proof fn Judge.all_joins(self, middle: Int, end: Int, most_products: Int) {
  require 0 <= middle <= end <= @combinations.size()
  claim @all(0, end, most_products)
    == @all(0, middle, most_products) + @all(middle, end, most_products)

  if middle < end { @all_joins(middle, end - 1, most_products) }
}

proof fn Judge.larger_combinations_only_add(
  self,
  end: Int,
  fewer: Int,
  more: Int,
  level: Evidence,
) {
  require fewer <= more
  claim reaching(@all(0, end, fewer), level) <= reaching(@all(0, end, more), level)

  if end > 0 { @larger_combinations_only_add(end - 1, fewer, more, level) }
}

proof fn floor_loses_none(all: [Suggestion], floor: Evidence, level: Evidence) {
  claim reaching(above(all, floor), level)
    == reaching(all, if floor.has_more_lift(level) { floor } else { level })

  if all.last() is some(last) {
    floor_loses_none(all[..all.size - 1], floor, level)
    strength.lift_is_an_order(floor, level, last.evidence)
    strength.lift_is_an_order(level, floor, last.evidence)
  }
}

proof fn the_strongest_come_first(sorted: [Suggestion], count: Int, level: Evidence) {
  require is_in_order(sorted), 0 <= count <= sorted.size
  claim reaching(sorted[..count], level) == min(reaching(sorted, level), count)

  if count < sorted.size {
    last = sorted[sorted.size - 1].evidence
    the_strongest_come_first(sorted[..sorted.size - 1], count, level)
    prove every each in sorted[..count] {
      level.has_more_lift(last) or not level.has_more_lift(each.evidence)
    } by {
      strength.lift_is_an_order(level, last, each.evidence)
    }
  }
}

proof fn lift_can_sort() {
  claim every a: Evidence {
    every b: Evidence {
      every c: Evidence {
        not (a.has_more_lift(b) and b.has_more_lift(a))
          and (not a.has_more_lift(c) or a.has_more_lift(b) or b.has_more_lift(c))
      }
    }
  } by {
    strength.lift_is_an_order(a, b, c)
  }
}
