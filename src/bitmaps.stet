// Bitmaps of baskets, and how to intersect them. Basket n is bit n % 64 of word n / 64.
import cpu/simd
import cpu/simd512
import ./grid { Column, Grid, block_rows }
import ./selection { piece }

part proofs/bitmaps

// How many words fit in a vector. A bitmap is padded with zeros to whole vectors.
const lanes = 8

// Bitmaps are intersected this many words at a time, so that they stay in the cache.
const tile_words = 256

// How many baskets are in both bitmaps.
spec fn shared(a: [u64], b: [u64]) -> Int {
  claim 0 <= result <= 64 * a.size

  if a.is_empty() or a.size != b.size { return 0 }
  last = a.size - 1
  shared(a[..last], b[..last]) + (a[last] & b[last]).count_ones()
}

// The first `count` words of the bitmaps' intersection.
spec fn both(a: [u64], b: [u64], count: Int) -> [u64] {
  range_list(0, count).map(at => (a.get(at) else 0) & (b.get(at) else 0))
}

// Some bitmaps of `width` words each.
pub type Bitmaps { width: Size, words: List<List<u64>> }
  claim @width % lanes == 0

pub spec fn Bitmaps.has(self, number: Int, basket: Int) -> Bool {
  words = @words.get(number) else return false
  has_bit(words.get(basket / block_rows) else 0, basket % block_rows)
}

pub inline fn Bitmaps.get(self, number: Int) -> [u64] { @words[number] }

// How many baskets each two bitmaps share. The count for `a < b` is at `place(a, b)`.
pub type PairCounts { counts: List<u32> }

pub fn PairCounts.empty() -> PairCounts { PairCounts { counts: [] } }

fn PairCounts.zeros(size: Size) -> PairCounts {
  claim every count in result.counts { count == 0 }

  PairCounts { counts: List.filled(place(0, size), u32(0)) }
}

pub spec fn PairCounts.of(self, a: Int, b: Int) -> Int { count_in(@counts, min(a, b), max(a, b)) }

pub inline fn PairCounts.get(self, a: Int, b: Int) -> u32 {
  claim if a >= 0 and b >= 0 { result == @of(a, b) }

  @counts[place(min(a, b), max(a, b))]
}

// It has the exact count for every two of the bitmaps.
spec fn PairCounts.are_of(self, all: [List<u64>]) -> Bool {
  every b in 0..all.size {
    every a in 0..b { count_in(@counts, a, b) == shared(all[a], all[b]) }
  }
}

inline fn place(a: Int, b: Int) -> Int {
  claim if b >= 0 { result == pairs_before(b) + a } by { pairs_before_is(b) }

  b * (b - 1) / 2 + a
}

spec fn is_bitmap_of(bitmap: [u64], grid: Grid, column: Column) -> Bool {
  every at, word in bitmap {
    every k in 0..block_rows { has_bit(word, k) == grid.has(column, at * block_rows + k) }
  }
}

// Returns a bitmap for each of the columns, and their pairs' counts.
pub fn Bitmaps.of_columns(grid: Grid, columns: [Column]) -> (Bitmaps, PairCounts) {
  claim result.0.words.size == columns.size and result.0.width >= grid.blocks
  claim every number, bitmap in result.0.words {
    bitmap.size == result.0.width and is_bitmap_of(bitmap, grid, columns[number])
  }

  claim result.1.are_of(result.0.words)

  width = grid.blocks.round_up(lanes)
  var words = List.filled(columns.size, List<u64>())
  for number in 0..columns.size {
    invariant words.size == columns.size and every bitmap in words { bitmap.is_empty() }

    words[number].reserve_exact(width)
  }

  var counts = PairCounts.zeros(columns.size)
  var tiles = List.filled(columns.size * min(width, tile_words), u64(0))
  for first in 0..width by tile_words {
    invariant every number, bitmap in words {
      bitmap.size == min(first, width) and is_bitmap_of(bitmap, grid, columns[number])
    }

    length = min(tile_words, width - first)
    spec before = words
    for number, column in columns {
      invariant every done in 0..number { is_bitmap_of(words[done], grid, columns[done]) }

      spec earlier = tiles
      extend_bitmap(grid, column, edit words[number], edit tiles.chunk(number, length))
      proof selection.pieces_after_a_write(earlier, tiles, number, length)
    }

    counts.add(tiles, columns.size, length, proof_only(before), proof_only(words))
  }

  (Bitmaps { width, words }, counts)
}

// Adds the column's next words to its bitmap, and leaves them in the tile too.
inline fn extend_bitmap(grid: Grid, column: Column, edit bitmap: List<u64>, edit tile: [u64]) {
  proved require is_bitmap_of(bitmap, grid, column)
  claim bitmap == old bitmap + tile and is_bitmap_of(bitmap, grid, column)

  blocks = min(tile.size, grid.blocks - bitmap.size)
  grid.write_bitmap(column, bitmap.size, edit tile[..blocks])
  tile[blocks..].fill(0)

  bitmap.extend(tile)
}

// The first `count` words of some of the bitmaps, with only the baskets of `inside`.
spec fn Bitmaps.within(self, numbers: [u32], inside: [u64], count: Int) -> List<List<u64>> {
  numbers.map(number => both(@words.get(number) else [], inside, count))
}

// Counts the pairs of some of the bitmaps, among only the baskets of `inside`.
pub simd fn Bitmaps.pair_counts(self, numbers: [u32], inside: [u64]) -> PairCounts {
  claim result.are_of(@within(numbers, inside, @width))

  simd512.enable()
  var counts = PairCounts.zeros(numbers.size)
  var tiles = List.filled(numbers.size * min(@width, tile_words), u64(0))
  for first in 0..@width by tile_words {
    invariant counts.are_of(@within(numbers, inside, min(first, @width)))

    length = min(tile_words, @width - first)
    spec before = @within(numbers, inside, first)
    spec after = @within(numbers, inside, first + length)
    for at, number in numbers {
      invariant are_tiles(tiles, length, before, after, at)

      spec earlier = tiles
      write_shared(
        @get(number)[first..][..length],
        inside[first..][..length],
        edit tiles.chunk(at, length),
      )
      proof selection.pieces_after_a_write(earlier, tiles, at, length)
      prove after[at] == before[at] + piece(tiles, at, length)
    }

    counts.add(tiles, numbers.size, length, proof_only(before), proof_only(after))
  }

  counts
}

// Intersects the next `length` words of every two of `size` bitmaps. It does them all together, so
// each is read only once. `before` and `after` are the bitmaps without those words and with them.
inline fn PairCounts.add(
  edit self,
  tiles: [u64],
  size: Size,
  length: Size,
  before: ProofOnly<List<List<u64>>>,
  after: ProofOnly<List<List<u64>>>,
) {
  proved require length % lanes == 0, before.size == size, after.size == size
  proved require @are_of(before), are_tiles(tiles, length, before, after, size)
  claim @are_of(after)

  count_pairs(tiles, size, length, edit @counts)
  prove every b in 0..after.size {
    every a in 0..b { count_in(@counts, a, b) == shared(after[a], after[b]) }
  } by {
    shared_joins(before[a], before[b], piece(tiles, a, length), piece(tiles, b, length))
  }
}

pub simd fn intersection(a: [u64], b: [u64]) -> List<u64> {
  require a.size == b.size
  claim result == both(a, b, a.size)

  simd512.enable()
  List.filled_by(a.size, at => a[at] & b[at])
}

pub simd fn count(bitmap: [u64]) -> Size {
  simd512.enable()
  bitmap.sum(word => word.count_ones())
}

// Returns how many baskets are in all of the bitmaps.
pub simd fn count_common(all: [[u64]]) -> Size {
  require all.size > 0

  simd512.enable()
  var total = 0, words = [u64(0); tile_words]
  for first in 0..all[0].size by tile_words {
    edit tile = words[..min(tile_words, all[0].size - first)]
    tile.fill(u64.max_value())
    for bitmap in all {
      part = bitmap[first..][..tile.size]
      for at in 0..tile.size { tile[at] &= part[at] }
    }

    total += count(tile)
  }

  total
}

// Cuts a bitmap down to the baskets of `inside`.
pub simd fn within(bitmap: [u64], inside: [u64]) -> List<u64> {
  require bitmap.size == inside.size

  simd512.enable()
  width = count(inside).ceil_div(block_rows)
  var words = List.filled(width + 1, u64(0)), size: Size = 0, word: u64 = 0
  for at, rows in inside {
    (bits, used) = (simd.extract_bits(bitmap[at], rows), size % block_rows)
    word |= bits <<% used
    words[size / block_rows] = word
    size += rows.count_ones()
    if used + rows.count_ones() >= block_rows { word = (bits >> 1) >> (block_rows - 1 - used) }
  }

  words[size / block_rows] = word
  words.truncate(width)
  words
}

inline fn write_shared(a: [u64], b: [u64], edit target: [u64]) {
  require a.size == target.size, b.size == target.size
  claim every at, word in target { word == a[at] & b[at] }

  for at in 0..target.size { target[at] = a[at] & b[at] }
}

// Four bitmaps at a time meet each later one, which saves loads and all but one sum across lanes.
simd fn count_pairs(tile: [u64], size: Size, width: Size, edit counts: [u32]) {
  require 0 < width <= tile_words, size * width <= tile.size
  proved require width % lanes == 0
  claim has_added(old counts, counts, tile, width, size, size, 0, 0)

  simd512.enable()
  for a in 0..size by 4 {
    for b in a + 1..min(a + 4, size) {
      for each in a..b {
        invariant has_added(old counts, counts, tile, width, size, a, b, each)

        add_one(each, b, count_shared(tile.chunk(each, width), tile.chunk(b, width)), edit counts)
      }
    }

    for b in a + 4..size {
      invariant has_added(old counts, counts, tile, width, size, a, b, 0)

      four = tile[a * width..(a + 4) * width]
      other = tile.chunk(b, width)
      prove other == piece(tile, b, width)
      prove every each in a..a + 4 { piece(four, each - a, width) == piece(tile, each, width) }

      add_four(a, b, count_shared_by_four(four, other), edit counts)
    }
  }
}

inline fn add_one(a: Int, b: Int, more: u32, edit counts: [u32]) {
  proved require 0 <= a < b
  claim every y: Size {
    every x in 0..y {
      count_in(counts, x, y)
        == count_in(old counts, x, y) + if x == a and y == b { more } else { 0 }
    }
  } by {
    places_differ(y, b)
  }

  counts[place(a, b)] += more
}

inline fn add_four(a: Int, b: Int, packed: u64, edit counts: [u32]) {
  proved require 0 <= a <= b - 4
  claim every y: Size {
    every x in 0..y {
      count_in(counts, x, y)
        == count_in(old counts, x, y)
          + if a <= x < a + 4 and y == b { quarter(packed, x - a) } else { 0 }
    }
  } by {
    places_differ(y, b)
  }

  edit four = counts[place(a, b)..place(a + 4, b)]
  for k in 0..4 { four[k] += u16.wrap(packed >> (16 * k)) }
}

inline fn count_shared(a: [u64], b: [u64]) -> u32 {
  require a.size == b.size, a.size <= tile_words
  claim result == shared(a, b)

  var sum = 0
  for at in 0..a.size {
    invariant sum == shared(a[..at], b[..at])

    sum += (a[at] & b[at]).count_ones()
  }

  u32(sum)
}

// Returns the four counts in 16 bits each. No sum can wrap, since a tile has under 2^16 bits.
inline fn count_shared_by_four(four: [u64], other: [u64]) -> u64 {
  require four.size == 4 * other.size, other.size <= tile_words
  proved require other.size % lanes == 0
  claim every each in 0..4 {
    quarter(result, each) == shared(piece(four, each, other.size), other)
  }

  var sums = [[u64(0); lanes]; 4]
  for vector in 0..other.size / lanes {
    invariant every each in 0..4 {
      is_sum_of(sums[each], piece(four, each, other.size), other, vector * lanes)
    }

    for each in 0..4 {
      invariant every row in 0..4 {
        is_sum_of(
          sums[row],
          piece(four, row, other.size),
          other,
          vector * lanes + if row < each { lanes } else { 0 },
        )
      }

      bitmap = four.chunk(each, other.size)
      prove bitmap == piece(four, each, other.size)
      add_vector(bitmap, other, vector * lanes, edit sums[each])
    }
  }

  pack(sums)
}

inline fn add_vector(a: [u64], b: [u64], first: Size, edit sums: [u64; lanes]) {
  require a.size == b.size, first + lanes <= b.size <= tile_words
  proved require is_sum_of(sums, a, b, first)
  claim is_sum_of(sums, a, b, first + lanes)

  for k in 0..lanes {
    invariant is_sum_of(sums, a, b, first + k)

    sums[k] = sums[k] +% u64((a[first + k] & b[first + k]).count_ones())
  }
}

inline fn pack(sums: [[u64; lanes]; 4]) -> u64 {
  proved require every each in 0..4 { sums[each].sum() < 1 << 16 }
  claim every each in 0..4 { quarter(result, each) == sums[each].sum() }

  var packed: u64 = 0
  for k in 0..lanes {
    invariant packed == side_by_side(
      sums[0][..k].sum(),
      sums[1][..k].sum(),
      sums[2][..k].sum(),
      sums[3][..k].sum(),
    )

    prove every each in 0..4 {
      sums[each][..k + 1].sum() == sums[each][..k].sum() + sums[each][k]
        and sums[each][..k + 1].sum() < 1 << 16
    }

    proof quarters_are_apart(sums[0][k], sums[1][k], sums[2][k], sums[3][k])
    packed =
      packed +% (sums[0][k] | (sums[1][k] <<% 16) | (sums[2][k] <<% 32) | (sums[3][k] <<% 48))
  }

  proof quarters_come_back(packed, sums[0].sum(), sums[1].sum(), sums[2].sum(), sums[3].sum())
  packed
}
