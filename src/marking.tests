import ./samples
import ./staples

test "a count doesn't stop at a byte" {
  count = most_in_a_byte + each(0, 1, 600)
  index = samples.index_of(List<Text>.filled(count, "a,b"), 1, batch_lines: count)
  expect staples.count_aisle(index, 0, [1])[0][0] == count
}
