import ./samples { grid_of, random_rows }

fn expect_plain_counts(rows: [Int], column_count: Size) {
  (bitmaps, counts) = Bitmaps.of_columns(grid_of(rows, 3), List.filled_by(column_count, Column.at))
  if column_count < 2 { return }

  // These go backward, and count only the rows that have the first two columns.
  inside = intersection(bitmaps.get(0), bitmaps.get(1))
  fewer = bitmaps.pair_counts(List.filled_by(column_count, n => u32(n)).reversed(), inside)
  for b in 0..column_count {
    for a in 0..b {
      both = rows.filter(row => (row >> a) & (row >> b) & 1 == 1)
      expect counts.get(a, b) == both.size
      expect fewer.get(column_count - 1 - a, column_count - 1 - b)
        == both.count(row => row & 3 == 3)
    }
  }
}

test "pairs of columns are counted as plain lists count them" (seed: Int, columns: u8) {
  expect_plain_counts(random_rows(seed), columns % 25)
}

test "counts carry on from tile to tile, even if every bit is set" {
  expect_plain_counts(List.filled(2 * tile_words * grid.block_rows + 1, 0xff), 6)
}

test "a bitmap that's cut down has the bits of just the chosen baskets" (words: List<(u64, u64)>) {
  var bits = List<u64>()
  for (word, chosen) in words {
    for k in 0..64 {
      if (chosen >> k) & 1 == 1 { bits.push((word >> k) & 1) }
    }
  }

  var expected = List.filled(bits.size.ceil_div(64), u64(0))
  for at, bit in bits { expected[at / 64] |= bit << (at % 64) }
  expect within(words.map(each => each.0), words.map(each => each.1)) == expected
}
