import ./samples

test "partners beat chance, and go by lift, then by receipts and then by name" {
  lines: List<Text> = ["p,z,b,weak,even,bag", "p,z,B,é,weak,bag", "weak,even,bag", "bag"]
  index = samples.index_of(lines, 1)
  product = u32(try index.names.find("p"))
  all = companions.find(index, [Host { product, min_count: 1 }])
  top = each(0, 2, 9)
  expected: List<Text> = ["z", "B", "b", "é", "weak"]
  expect strongest(index, product, all[0], top).map(partner => partner.name)
    == expected.first_items(top)
}
