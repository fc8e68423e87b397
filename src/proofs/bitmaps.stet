part of bitmaps

// How many pairs there are among the bitmaps before `b`.
spec fn pairs_before(b: Int) -> Int {
  decreases b
  claim result >= 0

  if b <= 0 { 0 } else { pairs_before(b - 1) + b - 1 }
}

spec fn count_in(counts: [u32], a: Int, b: Int) -> Int { counts.get(pairs_before(b) + a) else 0 }

proof fn pairs_before_is(b: Int) {
  claim if b >= 0 { 2 * pairs_before(b) == b * (b - 1) }

  if b > 0 { pairs_before_is(b - 1) }
}

proof fn places_differ(y: Int, b: Int) {
  require y >= 0, b >= 0
  decreases y + b
  claim if y < b { pairs_before(y) + y <= pairs_before(b) }
  claim if b < y { pairs_before(b) + b <= pairs_before(y) }

  if y < b { places_differ(y, b - 1) }
  if b < y { places_differ(y - 1, b) }
}

// The first `count` tiles are the words that `after` has beyond `before`.
spec fn are_tiles(
  tiles: [u64],
  length: Int,
  before: [List<u64>],
  after: [List<u64>],
  count: Int,
) -> Bool {
  count <= min(before.size, after.size) and every at in 0..count {
    before[at].size == before[0].size
      and piece(tiles, at, length).size == length
      and after[at] == before[at] + piece(tiles, at, length)
  }
}

proof fn shared_joins(a: [u64], b: [u64], more_a: [u64], more_b: [u64]) {
  require a.size == b.size, more_a.size == more_b.size
  claim shared(a + more_a, b + more_b) == shared(a, b) + shared(more_a, more_b)

  if not more_a.is_empty() {
    shared_joins(a, b, more_a[..more_a.size - 1], more_b[..more_a.size - 1])
  }
}

// `count_pairs` is done with the bitmaps before `a`. The next four have met those before `b`, and
// the ones before `each` have met `b` too.
spec fn has_added(
  before: [u32],
  counts: [u32],
  tile: [u64],
  width: Int,
  size: Int,
  a: Int,
  b: Int,
  each: Int,
) -> Bool {
  every y in 0..size {
    every x in 0..y {
      is_done = x < a or (x < a + 4 and y < b) or (x < each and y == b)
      count_in(counts, x, y)
        == count_in(before, x, y)
          + if is_done { shared(piece(tile, x, width), piece(tile, y, width)) } else { 0 }
    }
  }
}

// The lanes add up to what the bitmaps share in their first `count` words.
spec fn is_sum_of(sums: [u64], a: [u64], b: [u64], count: Int) -> Bool {
  0 <= count <= min(a.size, b.size) and sums.sum() == shared(a[..count], b[..count])
}

spec fn quarter(packed: u64, k: Int) -> Int {
  if 0 <= k < 4 { u16.wrap(packed >> (16 * k)) } else { 0 }
}

spec fn side_by_side(a: Int, b: Int, c: Int, d: Int) -> Int {
  a + (b << 16) + (c << 32) + (d << 48)
}

proof fn quarters_are_apart(a: u64, b: u64, c: u64, d: u64) {
  require a < 1 << 16, b < 1 << 16, c < 1 << 16, d < 1 << 16
  claim a | (b <<% 16) | (c <<% 32) | (d <<% 48) == side_by_side(a, b, c, d)
}

proof fn quarters_come_back(packed: u64, a: Int, b: Int, c: Int, d: Int) {
  require 0 <= a < 1 << 16, 0 <= b < 1 << 16, 0 <= c < 1 << 16, 0 <= d < 1 << 16
  require packed == side_by_side(a, b, c, d)
  claim quarter(packed, 0) == a and quarter(packed, 1) == b
  claim quarter(packed, 2) == c and quarter(packed, 3) == d
}
