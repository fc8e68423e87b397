// Bitmaps of baskets, and how to intersect them.
//
// A grid has a row for each basket, and a column for each product's bitmap. Columns come in strips
// of eight, with a byte for each row, so that one instruction can cut eight bitmaps down to the
// baskets of another.
import masks
import cpu/filters
import cpu/simd512

// Rows are handled a block at a time, which is a word of a bitmap or a vector of a strip.
pub const block_rows = 64

// How many words fit in a vector.
const lanes = 8

// Bitmaps are intersected this many words at a time, so that they stay in the cache.
const tile_words = 256

// `bit` has one bit set.
pub data Column { strip: u32, bit: u8 }

// Counts columns from 0, eight to a strip.
pub fn Column.at(number: Int) -> Column {
  Column { strip: u32(number / 8), bit: u8(1 << (number % 8)) }
}

// The strips lie end to end. Empty rows pad each to whole blocks, and one more block follows the
// last, so that a vector can be stored at any row.
pub type Grid { pub readonly blocks: Size, bytes: List<u8> }

pub fn Grid.new(rows: Size, strips: Size) -> Grid {
  blocks = rows.ceil_div(block_rows)
  Grid { blocks, bytes: List.filled((blocks * strips + 1) * block_rows, u8(0)) }
}

pub inline fn Grid.strip(self, number: Int) -> edit [u8] {
  @bytes[number * @blocks * block_rows..(number + 1) * @blocks * block_rows]
}

// Returns one word of a column's bitmap.
pub inline fn Grid.word(self, column: Column, block: Int) -> u64 {
  start = (column.strip * @blocks + block) * block_rows
  word_of(@bytes[start..start + block_rows], column.bit)
}

pub inline fn Grid.byte(self, strip: u32, row: Int) -> u8 {
  @bytes[strip * @blocks * block_rows + row]
}

inline fn word_of(block: [u8], bit: u8) -> u64 {
  require block.size == block_rows

  masks.bitmask_x64(k => block[k] & bit != 0)
}

simd fn write_bitmap(rows: [u8], bit: u8, edit words: [u64]) {
  require rows.size == words.size * block_rows

  simd512.enable()
  for block in 0..words.size { words[block] = word_of(rows.chunk(block, block_rows), bit) }
}

// Returns how many baskets a column has.
pub simd fn Grid.count(self, column: Column) -> u32 {
  simd512.enable()
  rows = @strip(column.strip)
  var count = 0
  for block in 0..@blocks {
    count += word_of(rows.chunk(block, block_rows), column.bit).count_ones()
  }

  u32(count)
}

// Intersects some strips with a column, which has `count` baskets. The result has rows for only
// those baskets, so its bitmaps are dense again.
pub fn Grid.within(self, column: Column, count: Size, strips: [u32]) -> Grid {
  var kept = List.filled(@blocks, u64(0)), grid = Grid.new(count, strips.size)
  write_bitmap(@strip(column.strip), column.bit, edit kept)
  for number, strip in strips {
    copy_rows(@strip(strip), kept, edit grid.bytes[number * grid.blocks * block_rows..], count)
  }

  grid
}

simd fn copy_rows(rows: [u8], kept: [u64], edit target: [u8], count: Size) {
  require rows.size == kept.size * block_rows

  simd512.enable()
  var end = 0
  for block, word in kept {
    var vector = [u8(0); block_rows]
    for k in 0..block_rows { vector[k] = rows[block * block_rows + k] }
    end = filters.append_selected_u8(vector, word, edit target, end)
  }

  if end != count { panic("the column has `count` baskets") }
  target[end..end + block_rows].fill(0)
}

// How many baskets each two columns share. The count for columns `a < b` is at `place(a, b)`.
pub type PairCounts { counts: List<u32> }

pub inline fn PairCounts.get(self, a: Int, b: Int) -> u32 { @counts[place(min(a, b), max(a, b))] }

inline fn place(a: Int, b: Int) -> Int { b * (b - 1) / 2 + a }

// Intersects every two of the columns. It does them all together, so the grid is read only once.
pub fn Grid.pair_counts(self, columns: [Column]) -> PairCounts {
  var counts = List.filled(place(0, columns.size), u32(0))
  if columns.size < 2 { return PairCounts { counts } }

  var tile = List.filled(columns.size * min(@blocks, tile_words).round_up(lanes), u64(0))
  for first in 0..@blocks by tile_words {
    blocks = min(tile_words, @blocks - first)
    width = blocks.round_up(lanes)
    for number, column in columns {
      edit words = tile.chunk(number, width)
      rows = @strip(column.strip)[first * block_rows..(first + blocks) * block_rows]
      write_bitmap(rows, column.bit, edit words[..blocks])
      words[blocks..].fill(0)
    }

    count_pairs(tile[..columns.size * width], width, edit counts)
  }

  PairCounts { counts }
}

// Four bitmaps at a time meet each later one, which saves loads and all but one sum across lanes.
simd fn count_pairs(tile: [u64], width: Size, edit counts: [u32]) {
  require 0 < width <= tile_words

  simd512.enable()
  size = tile.size / width
  for a in 0..size by 4 {
    for b in a + 1..min(a + 4, size) {
      for each in a..b {
        counts[place(each, b)] += count_shared(tile.chunk(each, width), tile.chunk(b, width))
      }
    }

    for b in a + 4..size {
      packed = count_shared_by_four(tile[a * width..(a + 4) * width], tile.chunk(b, width))
      edit four = counts[place(a, b)..place(a + 4, b)]
      for k in 0..4 { four[k] += u16.wrap(packed >> (16 * k)) }
    }
  }
}

inline fn count_shared(a: [u64], b: [u64]) -> u32 {
  require a.size == b.size, a.size <= tile_words

  var count = 0
  for at in 0..a.size { count += (a[at] & b[at]).count_ones() }
  u32(count)
}

// Returns the four counts in 16 bits each.
inline fn count_shared_by_four(four: [u64], other: [u64]) -> u64 {
  require four.size == 4 * other.size, other.size <= tile_words

  var sums = [[u64(0); lanes]; 4]
  for vector in 0..other.size / lanes {
    for each in 0..4 {
      for k in 0..lanes {
        at = vector * lanes + k
        sums[each][k] =
          sums[each][k] +% u64((four[each * other.size + at] & other[at]).count_ones())
      }
    }
  }

  var packed: u64 = 0
  for k in 0..lanes {
    packed =
      packed +% (sums[0][k] | (sums[1][k] <<% 16) | (sums[2][k] <<% 32) | (sums[3][k] <<% 48))
  }

  packed
}
