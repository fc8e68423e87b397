fn Names.number_of(edit self, name: [u8]) -> u32 { @find(name, 0, name.size) else @add(name) }

test "names are numbered as a plain list numbers them" (words: List<List<u8>>) {
  var names = Names.new(), model = List<List<u8>>()
  for word in words + words {
    if word.is_empty() { continue }
    model.push_unique(word)
    number = names.number_of(word)
    expect model[number] == word and names.spelling(number) == word
  }

  expect names.count() == model.size
}

test "names that differ in one byte, or only in size, are told apart" {
  var names = Names.new(), count = 0
  for size in 1..=40 {
    for changed in 0..=size {
      expect names.number_of(List.filled_by(size, at => u8(Int(at == changed)))) == count
      count += 1
    }
  }
}

// With this many alike, some are sure to meet in the table.
test "names that differ only in their last byte are told apart" {
  start = List.filled(each(0..40), u8('a'))
  var names = Names.new()
  for byte in 0..256 { expect names.number_of(start + [u8(byte)]) == byte }
}

test "a name is found whatever is around it" {
  name = "abcdefghijklmnopqrstuvwxyz"[..each(1..=26)]
  var names = Names.new()
  number = names.add(name)
  text = "x,{name}{",".repeat(each(0, 1, 20))}"
  expect names.find(text, 2, 2 + name.size) == number
  expect names.find(text, 1, 2 + name.size) is none
}
