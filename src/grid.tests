import random

// Each row is a number, whose bits are its columns.
fn grid_of(rows: [Int], strips: Size) -> Grid {
  var grid = Grid.new(rows.size, strips)
  for strip in 0..strips {
    for at, row in rows { grid.strip(strip)[at] = u8.wrap(row >> (8 * strip)) }
  }

  grid
}

fn expect_plain_counts(rows: [Int], column_count: Size) {
  counts = grid_of(rows, 3).pair_counts(List.filled_by(column_count, Column.at))
  for b in 0..column_count {
    for a in 0..b {
      expect counts.get(a, b) == rows.count(row => (row >> a) & (row >> b) & 1 == 1)
    }
  }
}

fn random_rows(seed: Int) -> List<Int> {
  var rng = random.new(seed)
  List.filled_by([1, 63, 64, 65, 512, 513, 1000][rng.below(7)], _ => rng.below(1 << 24))
}

test "pairs of columns are counted as plain lists count them" (seed: Int, columns: u8) {
  expect_plain_counts(random_rows(seed), columns % 25)
}

test "counts carry on from tile to tile, even if every bit is set" {
  expect_plain_counts(List.filled(2 * tile_words * block_rows + 1, 0xff), 6)
}

test "a grid is cut down to just the rows of a column" (seed: Int, column: u8) {
  rows = random_rows(seed)
  kept = rows.filter(row => (row >> (column % 24)) & 1 == 1)
  expect grid_of(rows, 3).count(Column.at(column % 24)) == kept.size
  expect grid_of(rows, 3).within(Column.at(column % 24), kept.size, [1, 2])
    == grid_of(kept.map(row => row >> 8), 2)
}
