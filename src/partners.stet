// Finds the products that share receipts with a named one, and picks its strongest partners.
import parallel
import ./index { Index, Product }
import ./marking { Counts, Marker, cell }
import ./shelf { Shelf, aisle_size, together }
import ./strength { Evidence }
import ./thresholds { Positive }

// A named product, and its section's least count.
pub data Subject { product: Product, min_count: Positive }

// A product that's on at least the least count of a subject's receipts. The evidence is for
// suggesting it, given the subject.
pub data Companion { product: Product, evidence: Evidence }

// They're just the products that are frequent with the subject, each once, with exact figures.
spec fn are_companions(found: [Companion], index: Index, subject: Subject) -> Bool {
  (every at, each in found {
    each.product < index.sales.size
      and each.evidence.both == together(index.shelves, each.product, subject.product)
      and each.evidence.both >= subject.min_count
      and index.sales.get(subject.product) == each.evidence.given
      and index.sales.get(each.product) == each.evidence.suggested
      and every earlier in 0..at { found[earlier].product < each.product }
  })
    and every product in 0..index.sales.size {
      together(index.shelves, product, subject.product) < subject.min_count
        or any each in found { each.product == product }
    }
}

// Returns each subject's companions, best seller first. A frequent subject is one of its own.
pub fn companions(index: Index, subjects: [Subject]) -> List<List<Companion>> {
  claim result.size == subjects.size
  claim every at, subject in subjects { are_companions(result[at], index, subject) }

  groups = parallel.filled_by(subjects.size.ceil_div(aisle_size), number => {
    companions_of_group(index, subjects[number * aisle_size..].first_items(aisle_size))
  })

  List.filled_by(subjects.size, at => groups[at / aisle_size][at % aisle_size])
}

fn companions_of_group(index: Index, group: [Subject]) -> List<List<Companion>> {
  require group.size <= aisle_size
  claim result.size == group.size
  claim every k, subject in group { are_companions(result[k], index, subject) }

  table = count_group(index, group)
  List.filled_by(group.size, k => companions_in(index, table, k, group[k]))
}

fn companions_in(index: Index, table: [Counts], k: Int, subject: Subject) -> List<Companion> {
  proved require 0 <= k < aisle_size, table.size == index.sales.size
  proved require are_counts(table, k, index.shelves, subject.product)
  claim are_companions(result, index, subject)

  var found = List<Companion>()
  for product, counts in table {
    if counts[k] < subject.min_count { continue }
    (given, suggested) = (index.sales[subject.product], index.sales[product])
    evidence = Evidence { given, suggested, both: counts[k] }
    found.push(Companion { product: u32(product), evidence })
  }

  found
}

spec fn are_counts(table: [Counts], k: Int, shelves: [Shelf], subject: Product) -> Bool {
  every product in 0..table.size {
    cell(table, product, k) == together(shelves, product, subject)
  }
}

// Returns how many receipts each product shares with each of the subjects.
fn count_group(index: Index, group: [Subject]) -> List<Counts> {
  require group.size <= aisle_size
  claim result.size == index.sales.size
  claim every k, subject in group { are_counts(result, k, index.shelves, subject.product) }

  products = List.filled_by(index.sales.size, product => u32(product))
  marking.count(index.shelves, products, Group { subjects: group })
}

// A mark has a bit for each of the subjects.
data Group { subjects: [Subject] } where subjects.size <= aisle_size

Group is Marker {
  is_exact = true

  spec fn stands_for(self, bit: Int, product: Int, _root: Int) -> Bool {
    0 <= bit < @subjects.size and product == @subjects[bit].product
  }

  fn first_marks(self, shelf: Shelf) -> List<u64> { marks_for(shelf, @subjects) }
}

fn marks_for(shelf: Shelf, group: [Subject]) -> List<u64> {
  require group.size <= aisle_size
  claim result.size == shelf.size
  claim every basket, mark in result {
    every k, subject in group { has_bit(mark, k) == shelf.has(subject.product, basket) }
  }

  var marks = List.filled(shelf.size, u64(0))
  for done, subject in group {
    invariant every basket, mark in marks {
      every k in 0..aisle_size {
        has_bit(mark, k) == (k < done and shelf.has(group[k].product, basket))
      }
    }

    marking.set_bit(shelf.baskets_of(subject.product), done, edit marks)
  }

  marks
}

// A companion other than the subject itself, whose lift is above 1.
pub data Partner { name: Text, evidence: Evidence }

spec fn partners_among(all: [Companion], subject: Product, index: Index) -> [Partner] {
  all
    .filter(each => {
      each.product != subject
        and each.evidence.both * index.receipt_count > each.evidence.given * each.evidence.suggested
    })
    .map(each => Partner { name: index.names.get(each.product) else "", evidence: each.evidence })
}

// Returns the first `top` of the subject's partners.
pub fn strongest(index: Index, subject: Product, all: [Companion], top: Size) -> List<Partner> {
  claim are_the_first(result, partners_among(all, subject, index), top)

  var found = List<Partner>()
  for done, each in all {
    invariant found == partners_among(all[..done], subject, index)

    if each.product != subject and each.evidence.beats_chance(index.receipt_count) {
      found.push(Partner { name: index.names[each.product], evidence: each.evidence })
    }
  }

  keep_first(edit found, top)
  found
}

// They're in order, and none is left out for a weaker one, or while there's room.
spec fn are_the_first(kept: [Partner], all: [Partner], top: Int) -> Bool {
  kept.size == min(top, all.size)
    and (every at, each in kept {
      all.has(each) and every earlier in 0..at { not each.comes_before(kept[earlier]) }
    })
    and every each in all {
      kept.has(each) or (kept.size == top and every other in kept { not each.comes_before(other) })
    }
}

fn keep_first(edit all: List<Partner>, top: Size) {
  claim are_the_first(all, old all, top)

  proof partners_can_sort()
  all.sort_with((a, b) => a.comes_before(b))
  all.truncate(top)
}

fn Partner.comes_before(self, other: Partner) -> Bool {
  claim if @evidence.has_more_lift(other.evidence) { result }

  @evidence.has_more_lift(other.evidence)
    or (not other.evidence.has_more_lift(@evidence)
      and (@evidence.both > other.evidence.both
        or (@evidence.both == other.evidence.both and @name < other.name)))
}

proof fn partners_can_sort() {
  claim every a: Partner {
    every b: Partner {
      every c: Partner {
        not (a.comes_before(b) and b.comes_before(a))
          and (not a.comes_before(c) or a.comes_before(b) or b.comes_before(c))
      }
    }
  } by {
    strength.lift_is_an_order(a.evidence, b.evidence, c.evidence)
    strength.lift_is_an_order(b.evidence, c.evidence, a.evidence)
    strength.lift_is_an_order(c.evidence, a.evidence, b.evidence)
  }
}
