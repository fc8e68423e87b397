import system

fn names_in(option: Str, file: [u8]) -> List<Text> {
  var range = Range.new()
  range.add_option(option)
  range.add_file(file)
  range.list()
}

test names_in {
  "jam, Jam,,bread", "jam*2"                          => ["jam", "Jam", "bread"]
  "lime", "\u{feff}tea\r\n\r\n 5* brandy*1 ,lime\r\n" => ["lime", "tea", "5* brandy"]
  "\tz*-1 ", "c,b\nb*0,a\nc"                          => ["z", "c", "b", "a"]
}

test "an option or a file has to name a product" {
  expect names_in(each("", " , "), "tea") fails NoNames {}
  expect names_in("tea", each("", " ,\n\n", "\u{feff}")) fails NoNames {}
}

test "a name that a receipt can't have is refused" {
  name = each("5* brandy", "*2", "\"tea\"", "a\tb", "\u{feff}tea")
  expect names_in(name, "tea") fails BadLine { line: 1, .. }
  expect names_in("tea", "jam\n{name}") fails BadLine { line: 2, .. }
}

expect names_in("tea\njam", "tea") fails BadLine { line: 1, problem: :unprintable }
expect names_in("tea", [u8(0xff)]) fails BadLine { line: 1, problem: :not_utf8 }

expect names_in(system.decode_file_name([u8('T'), 0xfc]), "tea") fails BadLine {
  line: 1,
  problem: :not_utf8,
}
