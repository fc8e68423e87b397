part of grid

proof fn ones_are_rows(word: u64, block: [u8], bit: u8) {
  require block.size <= block_rows, every k, row in block { has_bit(word, k) == (row & bit != 0) }
  claim word.count_ones() == range_list(0, block_rows).count(k => has_bit(word, k))
  claim range_list(0, block.size).count(k => has_bit(word, k)) == block.count(row => row & bit != 0)

  if not block.is_empty() { ones_are_rows(word, block[..block.size - 1], bit) }
}

proof fn vector_is_kept(rows: [u8], bitmap: [u64], block: Int, vector: [u8], count: Int) {
  spec first = block * block_rows

  require 0 <= block < bitmap.size, first + block_rows <= rows.size, 0 <= count <= block_rows
  require vector == rows[first..first + block_rows]

  claim kept_rows(rows[..first + count], bitmap)
    == kept_rows(rows[..first], bitmap) + selected(vector, bitmap[block], count)

  if count > 0 { vector_is_kept(rows, bitmap, block, vector, count - 1) }
}
