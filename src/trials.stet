// Searches some bitmaps for a rival, by giving one more product at a time.
import ./bitmaps
import ./doubts { is_rival }
import ./prospects { Counted }
import ./strength { Evidence }

// With up to this many candidates, it's quicker to try them all than to see which are promising.
const few_candidates = 8

// It has a row for each receipt with some given products. The bitmaps are those of the suggested
// product, of the products that may still be given, and of those that earlier trials added.
pub data Trial {
  row_count: u32,
  suggested: [u64],
  candidates: List<[u64]>,
  passed_over: List<[u64]> = [],
}

// This is Eclat on the rows with the suggested product, with the rules that search.stet has for
// products that are in all of them. Giving one of those can only raise the confidence.
pub fn Trial.has_rival(self, own: Evidence) -> Bool {
  both = u32(bitmaps.count(@suggested))
  if both <= own.both { return false }
  if is_rival(own, @row_count, both) { return true }

  passed = @useful(@passed_over, own)
  if passed.any(each => each.both == both) { return false }
  counted = @useful(@candidates, own)
  (candidates, passed_over) = (counted.map(each => each.bitmap), passed.map(each => each.bitmap))
  if candidates.is_empty() { return false }

  // No choice of candidates can lose the rows that have them all and lack the suggested product.
  misses = bitmaps.count_common(candidates) - bitmaps.count_common(candidates + [@suggested])
  if not is_rival(own, u32(both + misses), both) { return false }

  optional = counted.partition_point(each => each.both < both)
  if optional < candidates.size {
    var inside = copy candidates[optional]
    for bitmap in candidates[optional + 1..] { inside = bitmaps.intersection(inside, bitmap) }
    return @has_rival_within(inside, candidates[..optional], passed_over, own)
  }

  so_far = Evidence { ..own, given: @row_count, both }
  @has_rival_with_any(counted.reversed(), passed_over, so_far, own)
}

// Gives each candidate in turn, from the last. Each one that fails can rule out more of the rest.
fn Trial.has_rival_with_any(
  self,
  take candidates: List<Counted>,
  take passed_over: List<[u64]>,
  so_far: Evidence,
  own: Evidence,
) -> Bool {
  loop {
    if candidates.size > few_candidates {
      prospects.keep_promising(edit candidates, @suggested, so_far, own)
    }

    next = candidates.pop() else return false
    if @has_rival_within(next.bitmap, candidates.map(each => each.bitmap), passed_over, own) {
      return true
    }

    passed_over.push(next.bitmap)
  }
}

// Returns the bitmaps that leave more receipts than the suggestion has, rarest first.
fn Trial.useful(self, all: [[u64]], own: Evidence) -> List<Counted> {
  all
    .map(bitmap => Counted { bitmap, both: bitmaps.count_common([bitmap, @suggested]) })
    .filter(each => each.both > own.both)
    .sorted_by(each => each.both)
}

// Keeps just the rows that are bits of `inside`.
fn Trial.has_rival_within(
  self,
  inside: [u64],
  candidates: [[u64]],
  passed_over: [[u64]],
  own: Evidence,
) -> Bool {
  suggested = bitmaps.within(@suggested, inside)
  later = candidates.map(bitmap => bitmaps.within(bitmap, inside))
  earlier = passed_over.map(bitmap => bitmaps.within(bitmap, inside))
  child = Trial {
    row_count: u32(bitmaps.count(inside)),
    suggested,
    candidates: later.map(bitmap => bitmap[..]),
    passed_over: earlier.map(bitmap => bitmap[..]),
  }

  child.has_rival(own)
}
