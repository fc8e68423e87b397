fn sizes_in(items: [Int], group_bytes: Int) -> List<Int> {
  split(items, group_bytes, bytes => bytes).map(group => group.size)
}

test sizes_in {
  [], 5           => []
  [2, 3, 1], 5    => [2, 1]
  [1, 9, 1, 1], 5 => [1, 1, 2]
  [1, 1], 0       => [1, 1]
}
