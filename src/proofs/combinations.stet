part of combinations

// Threads may hand in the same rows in any order, and the report is the same.
pub proof fn the_order_of_finding_leaves_no_trace(
  found: [Row],
  report: [Row],
  other_found: [Row],
  other_report: [Row],
) {
  require are_the_same_rows(found, other_found)
  require is_report_of(report, found), is_report_of(other_report, other_found)
  claim report == other_report

  // The same rows have only one strict order.
  same_members_sorted(report, other_report, (a, b) => a.precedes(b))
}

// A row that was found is in the report, or else a larger one on the same receipts is.
pub proof fn no_row_is_lost(found: [Row], report: [Row], row: Row) {
  require is_report_of(report, found), found.has(row)
  decreases found.sum(each => each.products.size) - row.products.size
  claim any listed in report { listed.covers(row) }

  if found.first_where(other => other != row and other.covers(row)) is some(larger) {
    no_row_is_lost(found, report, larger)
  }
}

spec fn are_the_same_rows(a: [Row], b: [Row]) -> Bool {
  (every row in a { b.has(row) }) and every row in b { a.has(row) }
}

spec fn is_in_order(rows: [Row]) -> Bool {
  every at, row in rows {
    every earlier in 0..at { not row.precedes(rows[earlier]) }
  }
}

spec fn next_covers(rows: [Row], at: Int) -> Bool {
  0 <= at < rows.size - 1 and rows[at + 1].covers(rows[at])
}

// Those of the first `count` rows that the next doesn't cover.
spec fn uncovered(rows: [Row], count: Int) -> [Row] {
  decreases count

  if count <= 0 or count > rows.size { return [] }
  uncovered(rows, count - 1) + if next_covers(rows, count - 1) { [] } else { [rows[count - 1]] }
}

proof fn reordering_keeps_rows(a: [Entry], b: [Entry], products: [Product]) {
  require is_permutation(a, b)
  claim are_the_same_rows(rows_of(a, products), rows_of(b, products))
}

// Whatever comes between a list and one that starts with it starts with it too.
proof fn prefixes_are_together(a: [Product], b: [Product], c: [Product]) {
  require a.is_prefix_of(c)
  claim not (c < a)
  claim if not (b < a) and not (c < b) { a.is_prefix_of(b) }

  if not a.is_empty() { prefixes_are_together(a[1..], b[min(1, b.size)..], c[1..]) }
}

proof fn only_the_next_matters(rows: [Row], at: Int, other: Int) {
  require is_in_order(rows), 0 <= at < rows.size, 0 <= other < rows.size, not next_covers(rows, at)
  claim if at < other { rows[at].precedes(rows[other]) }
  claim if rows[other].covers(rows[at]) { rows[other] == rows[at] }

  next = rows[min(at + 1, rows.size - 1)]
  if rows[other].covers(rows[at]) {
    prefixes_are_together(rows[at].products, next.products, rows[other].products)
  }
}

proof fn uncovered_so_far(rows: [Row], count: Int) {
  require is_in_order(rows), 0 <= count <= rows.size

  spec kept = uncovered(rows, count)
  claim kept.strictly_sorted((a, b) => a.precedes(b))
  claim every row in kept {
    rows.has(row) and not is_covered(row, rows) and every later in count..rows.size {
      row.precedes(rows[later]) and not rows[later].precedes(row)
    }
  }

  claim every at in 0..count {
    kept.has(rows[at]) or is_covered(rows[at], rows) or rows.get(count) == rows[at]
  }

  if count > 0 {
    uncovered_so_far(rows, count - 1)
    last = rows[count - 1]
    if not next_covers(rows, count - 1) {
      // Rows that cover this one would come straight after it, so the code looks no further.
      prove every at, other in rows {
        (at < count or last.precedes(other)) and (other == last or not other.covers(last))
      } by {
        // Any row between this one and one that covers it would cover it too.
        only_the_next_matters(rows, count - 1, at)
      }
    }
  }
}

proof fn uncovered_rows_are_the_report(rows: [Row]) {
  require is_in_order(rows)
  claim is_report_of(uncovered(rows, rows.size), rows)

  uncovered_so_far(rows, rows.size)
}

spec fn is_run(entries: [Entry], start: Int, end: Int) -> Bool {
  0 <= start <= end <= entries.size and every at in start..end {
    entries[at].count == entries[start].count
      and (start == 0 or entries[start - 1].count != entries[at].count)
  }
}

proof fn same_rows_have_the_same_report(report: [Row], a: [Row], b: [Row]) {
  require is_report_of(report, a), are_the_same_rows(a, b)
  claim is_report_of(report, b)
}

spec fn home_of(products: [Product], slot_count: Int) -> Int {
  opaque

  Int(hash_of(products) & u64.wrap(slot_count - 1))
}

// The slots from `start` round to `end` have rows that come before this number.
spec fn is_filled(slots: [Size], start: Int, end: Int, number: Int) -> Bool {
  every at, slot in slots {
    is_between = if start <= end { start <= at < end } else { start <= at or at < end }
    not is_between or 1 <= slot <= number
  }
}

spec fn leads_to(slots: [Size], start: Int, number: Int) -> Bool {
  any at, slot in slots { slot == number + 1 and is_filled(slots, start, at, number) }
}

// The slots have the first `count` rows, and each can be reached from its home.
spec fn has_rows(slots: [Size], rows: [Row], count: Int) -> Bool {
  count <= rows.size and (every slot in slots { slot <= count }) and every number in 0..count {
    leads_to(slots, home_of(rows[number].products, slots.size), number)
  }
}
