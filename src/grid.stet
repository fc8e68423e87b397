// A grid has a row for each basket, and a column for each product's bitmap. Columns come in strips
// of eight, with a byte for each row, so that one instruction can cut eight bitmaps down to the
// baskets of another.
import masks
import cpu/filters
import cpu/simd512
import ./selection { piece, selected }

part proofs/grid

// Rows are handled a block at a time, which is a word of a bitmap or a vector of a strip.
pub const block_rows = 64

// `bit` has one bit set.
pub data Column { strip: u32, bit: u8 }

// Counts columns from 0, eight to a strip.
pub fn Column.at(number: Int) -> Column {
  Column { strip: u32(number / 8), bit: u8(1 << (number % 8)) }
}

// The strips lie end to end. Empty rows pad each to whole blocks, and one more block follows the
// last, so that a vector can be stored at any row.
pub type Grid { pub readonly blocks: Size, bytes: List<u8> }

// This is `strip`, for any number.
pub spec fn Grid.rows(self, strip: Int) -> [u8] { piece(@bytes, strip, @blocks * block_rows) }

pub spec fn Grid.has(self, column: Column, row: Int) -> Bool {
  (@rows(column.strip).get(row) else 0) & column.bit != 0
}

pub fn Grid.new(rows: Size, strips: Size) -> Grid {
  claim result.blocks == rows.ceil_div(block_rows)

  blocks = rows.ceil_div(block_rows)
  Grid { blocks, bytes: List.filled((blocks * strips + 1) * block_rows, u8(0)) }
}

// Makes a grid a strip at a time, without first filling it with zeros.
pub type Builder { blocks: Size, bytes: List<u8> }

pub fn Builder.new(rows: Size, strips: Size) -> Builder {
  var builder = Builder { blocks: rows.ceil_div(block_rows), bytes: [] }
  builder.bytes.reserve_exact((builder.blocks * strips + 1) * block_rows)
  builder
}

pub inline fn Builder.add(edit self, rows: [u8]) { @bytes.extend(rows) }

pub fn Builder.end_strip(edit self) { @bytes.grow_to(@bytes.size.round_up(block_rows), 0) }

pub fn Builder.into_grid(take self) -> Grid {
  @bytes.grow_by(block_rows, 0)
  Grid { blocks: @blocks, bytes: take @bytes }
}

pub inline fn Grid.strip(self, number: Int) -> edit [u8] {
  @bytes[number * @blocks * block_rows..(number + 1) * @blocks * block_rows]
}

pub inline fn Grid.byte(self, strip: u32, row: Int) -> u8 {
  claim @rows(strip).get(row) == result

  @strip(strip)[row]
}

inline fn word_of(block: [u8], bit: u8) -> u64 {
  require block.size == block_rows
  claim every k in 0..block_rows { has_bit(result, k) == (block[k] & bit != 0) }

  masks.bitmask_x64(k => block[k] & bit != 0)
}

// Writes a column's bitmap from word `first` on.
pub inline fn Grid.write_bitmap(self, column: Column, first: Int, edit words: [u64]) {
  claim every at, word in words {
    every k in 0..block_rows {
      has_bit(word, k) == @has(column, (first + at) * block_rows + k)
    }
  }

  write_words(
    @strip(column.strip)[first * block_rows..][..words.size * block_rows],
    column.bit,
    edit words,
  )
}

simd fn write_words(rows: [u8], bit: u8, edit words: [u64]) {
  require rows.size == words.size * block_rows
  claim every at, word in words {
    every k in 0..block_rows { has_bit(word, k) == (rows[at * block_rows + k] & bit != 0) }
  }

  simd512.enable()
  for block in 0..words.size { words[block] = word_of(rows.chunk(block, block_rows), bit) }
}

// Returns how many baskets a column has.
pub simd fn Grid.count(self, column: Column) -> u32 {
  claim result == @rows(column.strip).count(row => row & column.bit != 0)

  simd512.enable()
  rows = @strip(column.strip)
  var count = 0
  for block in 0..@blocks {
    invariant block * block_rows <= rows.size
      and count == rows[..block * block_rows].count(row => row & column.bit != 0)

    word = word_of(rows.chunk(block, block_rows), column.bit)
    proof ones_are_rows(word, rows[block * block_rows..(block + 1) * block_rows], column.bit)
    count += word.count_ones()
  }

  u32(count)
}

// Intersects some strips with a bitmap, which has `count` baskets. The result has rows for only
// those baskets, so its bitmaps are dense again.
pub fn Grid.within(self, bitmap: [u64], count: Size, strips: [u32]) -> Grid {
  claim result.blocks == count.ceil_div(block_rows)
  claim every number, strip in strips {
    result.rows(number).size == result.blocks * block_rows
      and is_padded(kept_rows(@rows(strip), bitmap), result.rows(number))
  }

  var grid = Grid.new(count, strips.size)
  length = grid.blocks * block_rows
  for number, strip in strips {
    invariant every done in 0..number {
      piece(grid.bytes, done, length).size == length
        and is_padded(kept_rows(@rows(strips[done]), bitmap), piece(grid.bytes, done, length))
    }

    start = number * length
    rows = @strip(strip)
    prove rows == @rows(strip)
    copy_rows(rows, bitmap, edit grid.bytes[start..], count)
  }

  grid
}

// The rows whose bits are set in the bitmap, in order.
spec fn kept_rows(rows: [u8], bitmap: [u64]) -> [u8] {
  last = rows.last() else return []
  at = rows.size - 1
  is_kept = has_bit(bitmap.get(at / block_rows) else 0, at % block_rows)
  kept_rows(rows[..at], bitmap) + if is_kept { [last] } else { [] }
}

// `padded` has the rows, and then only empty ones.
spec fn is_padded(rows: [u8], padded: [u8]) -> Bool {
  rows.is_prefix_of(padded) and every at in rows.size..padded.size { padded[at] == 0 }
}

simd fn copy_rows(rows: [u8], bitmap: [u64], edit target: [u8], count: Size) {
  require rows.size % block_rows == 0
  claim count + block_rows <= target.size and kept_rows(rows, bitmap).size == count
  claim is_padded(kept_rows(rows, bitmap), target[..count + block_rows])

  simd512.enable()
  var end = 0
  for block, word in bitmap[..rows.size / block_rows] {
    invariant 0 <= end <= target.size
      and target[..end] == kept_rows(rows[..block * block_rows], bitmap)

    var vector = [u8(0); block_rows]
    for k in 0..block_rows { vector[k] = rows[block * block_rows + k] }
    proof vector_is_kept(rows, bitmap, block, vector, block_rows)
    spec before = end
    end = filters.append_selected_u8(vector, word, edit target, end)
    prove target[before..end] == selected(vector, word, block_rows)
  }

  if end != count { panic("the bitmap has `count` baskets") }
  target[end..end + block_rows].fill(0)
}
