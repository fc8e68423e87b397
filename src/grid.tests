import ./samples { grid_of, random_rows }

test "a grid is cut down to just the rows of a column" (seed: Int, column: u8) {
  rows = random_rows(seed)
  kept = rows.filter(row => (row >> (column % 24)) & 1 == 1)
  expect grid_of(rows, 3).count(Column.at(column % 24)) == kept.size
  var bitmap = List.filled(rows.size.ceil_div(block_rows), u64(0))
  grid_of(rows, 3).write_bitmap(Column.at(column % 24), 0, edit bitmap)
  expect grid_of(rows, 3).within(bitmap, kept.size, [1, 2]) == grid_of(kept.map(row => row >> 8), 2)
}
