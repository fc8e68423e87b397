// Bitmaps of baskets, and how to intersect them. Basket n is bit n % 64 of word n / 64.
import cpu/simd512
import ./grid { Column, Grid }

// How many words fit in a vector. A bitmap is padded with zeros to whole vectors.
const lanes = 8

// Bitmaps are intersected this many words at a time, so that they stay in the cache.
const tile_words = 256

// Some bitmaps of `width` words each.
pub type Bitmaps { width: Size, words: List<List<u64>> }

pub inline fn Bitmaps.get(self, number: Int) -> [u64] { @words[number] }

// How many baskets each two bitmaps share. The count for `a < b` is at `place(a, b)`.
pub type PairCounts { counts: List<u32> }

pub fn PairCounts.empty() -> PairCounts { PairCounts { counts: [] } }

pub inline fn PairCounts.get(self, a: Int, b: Int) -> u32 { @counts[place(min(a, b), max(a, b))] }

inline fn place(a: Int, b: Int) -> Int { b * (b - 1) / 2 + a }

// Returns a bitmap for each of the columns, and their pairs' counts.
pub fn Bitmaps.of_columns(grid: Grid, columns: [Column]) -> (Bitmaps, PairCounts) {
  width = grid.blocks.round_up(lanes)
  var words = List.filled(columns.size, List<u64>())
  for edit bitmap in words { bitmap.reserve_exact(width) }
  counts = count_by_tiles(columns.size, width, (number, first, edit tile) => {
    blocks = min(tile.size, grid.blocks - first)
    grid.write_bitmap(columns[number], first, edit tile[..blocks])
    tile[blocks..].fill(0)
    words[number].extend(tile)
  })

  (Bitmaps { width, words }, counts)
}

// Counts the pairs of some of the bitmaps, among only the baskets of `inside`.
pub simd fn Bitmaps.pair_counts(self, numbers: [u32], inside: [u64]) -> PairCounts {
  simd512.enable()
  count_by_tiles(numbers.size, @width, (at, first, edit tile) => {
    write_shared(@get(numbers[at])[first..][..tile.size], inside[first..][..tile.size], edit tile)
  })
}

// Intersects every two of `size` bitmaps. It does them all together, so each is read only once.
// `fill` gets a bitmap's number and a word's, and writes the words from there on.
inline fn count_by_tiles(size: Size, width: Size, fill: fn(Int, Int, edit [u64])) -> PairCounts {
  var counts = List.filled(place(0, size), u32(0))
  var tiles = List.filled(size * min(width, tile_words), u64(0))
  for first in 0..width by tile_words {
    words = min(tile_words, width - first)
    for number in 0..size { fill(number, first, edit tiles.chunk(number, words)) }
    count_pairs(tiles[..size * words], words, edit counts)
  }

  PairCounts { counts }
}

pub simd fn intersection(a: [u64], b: [u64]) -> List<u64> {
  require a.size == b.size

  simd512.enable()
  List.filled_by(a.size, at => a[at] & b[at])
}

pub simd fn count(bitmap: [u64]) -> Size {
  simd512.enable()
  bitmap.sum(word => word.count_ones())
}

inline fn write_shared(a: [u64], b: [u64], edit shared: [u64]) {
  require a.size == shared.size, b.size == shared.size

  for at in 0..shared.size { shared[at] = a[at] & b[at] }
}

// Four bitmaps at a time meet each later one, which saves loads and all but one sum across lanes.
simd fn count_pairs(tile: [u64], width: Size, edit counts: [u32]) {
  require 0 < width <= tile_words

  simd512.enable()
  size = tile.size / width
  for a in 0..size by 4 {
    for b in a + 1..min(a + 4, size) {
      for each in a..b {
        counts[place(each, b)] += count_shared(tile.chunk(each, width), tile.chunk(b, width))
      }
    }

    for b in a + 4..size {
      packed = count_shared_by_four(tile[a * width..(a + 4) * width], tile.chunk(b, width))
      edit four = counts[place(a, b)..place(a + 4, b)]
      for k in 0..4 { four[k] += u16.wrap(packed >> (16 * k)) }
    }
  }
}

inline fn count_shared(a: [u64], b: [u64]) -> u32 {
  require a.size == b.size, a.size <= tile_words

  var shared = 0
  for at in 0..a.size { shared += (a[at] & b[at]).count_ones() }
  u32(shared)
}

// Returns the four counts in 16 bits each. No sum can wrap, since a tile has under 2^16 bits.
inline fn count_shared_by_four(four: [u64], other: [u64]) -> u64 {
  require four.size == 4 * other.size, other.size <= tile_words

  var sums = [[u64(0); lanes]; 4]
  for vector in 0..other.size / lanes {
    for each in 0..4 {
      for k in 0..lanes {
        at = vector * lanes + k
        sums[each][k] =
          sums[each][k] +% u64((four[each * other.size + at] & other[at]).count_ones())
      }
    }
  }

  var packed: u64 = 0
  for k in 0..lanes {
    packed =
      packed +% (sums[0][k] | (sums[1][k] <<% 16) | (sums[2][k] <<% 32) | (sums[3][k] <<% 48))
  }

  packed
}
