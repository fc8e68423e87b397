// Picks a named product's strongest partners, from among its companions.
import ./companions { Companion, Host }
import ./index { Index, Product }
import ./strength { Evidence }
import ./thresholds { Positive }

// A named product, its section's least count, and its companions at that count.
pub data Subject { product: Product, min_count: Positive, companions: List<Companion> }

pub fn subjects_for(index: Index, named: [Host]) -> List<Subject> {
  var subjects = List<Subject>()
  for at, found in take companions.find(index, named) {
    subjects.push(Subject {
      product: named[at].product,
      min_count: named[at].min_count,
      companions: found,
    })
  }

  subjects
}

// A companion other than the subject itself, whose lift is above 1.
pub data Partner { name: Text, evidence: Evidence }

spec fn partners_among(all: [Companion], subject: Product, index: Index) -> [Partner] {
  all
    .filter(each => {
      each.product != subject
        and each.evidence.both * index.receipt_count > each.evidence.given * each.evidence.suggested
    })
    .map(each => Partner { name: index.names.get(each.product) else "", evidence: each.evidence })
}

// Returns the first `top` of the subject's partners.
pub fn strongest(index: Index, subject: Product, all: [Companion], top: Size) -> List<Partner> {
  claim are_the_first(result, partners_among(all, subject, index), top)

  var found = List<Partner>()
  for done, each in all {
    invariant found == partners_among(all[..done], subject, index)

    if each.product != subject and each.evidence.beats_chance(index.receipt_count) {
      found.push(Partner { name: index.names[each.product], evidence: each.evidence })
    }
  }

  keep_first(edit found, top)
  found
}

// They're in order, and none is left out for a weaker one, or while there's room.
spec fn are_the_first(kept: [Partner], all: [Partner], top: Int) -> Bool {
  kept.size == min(top, all.size)
    and (every at, each in kept {
      all.has(each) and every earlier in 0..at { not each.comes_before(kept[earlier]) }
    })
    and every each in all {
      kept.has(each) or (kept.size == top and every other in kept { not each.comes_before(other) })
    }
}

fn keep_first(edit all: List<Partner>, top: Size) {
  claim are_the_first(all, old all, top)

  proof partners_can_sort()
  all.sort_with((a, b) => a.comes_before(b))
  all.truncate(top)
}

fn Partner.comes_before(self, other: Partner) -> Bool {
  claim if @evidence.has_more_lift(other.evidence) { result }

  @evidence.has_more_lift(other.evidence)
    or (not other.evidence.has_more_lift(@evidence)
      and (@evidence.both > other.evidence.both
        or (@evidence.both == other.evidence.both and @name < other.name)))
}

proof fn partners_can_sort() {
  claim every a: Partner {
    every b: Partner {
      every c: Partner {
        not (a.comes_before(b) and b.comes_before(a))
          and (not a.comes_before(c) or a.comes_before(b) or b.comes_before(c))
      }
    }
  } by {
    strength.lift_is_an_order(a.evidence, b.evidence, c.evidence)
    strength.lift_is_an_order(b.evidence, c.evidence, a.evidence)
    strength.lift_is_an_order(c.evidence, a.evidence, b.evidence)
  }
}
