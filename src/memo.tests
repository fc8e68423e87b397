fn phrase(mark: u8, token: [u8], after: u8) -> Entry {
  entry_for([mark].list() + token + List.filled(63 - token.size, after), 1 + token.size)
}

fn Memo.get(self, entry: Entry) -> u32 { @value_of(entry, @home_of(entry)) }

test "tokens that differ in one byte, in size or by a star are told apart, whatever is around them" {
  var memo = Memo.new(), tokens = List<List<u8>>()
  for size in 0..phrase_bytes {
    for changed in 0..=size {
      tokens.push(List.filled_by(size, at => u8(Int(at == changed))))
    }
  }

  for number, token in tokens {
    expect memo.get(phrase(',', token, 0)) == 0
    memo.put(phrase(',', token, 0), u32(number + 1))
  }

  for number, token in tokens {
    expect memo.get(phrase('\n', token, 0xff)) == number + 1
    expect memo.get(phrase('*', token, 0)) == 0
  }
}

test "a memo that has stopped growing keeps what it has, and knows nothing of the rest" {
  set_time_limit(120s)
  var memo = Memo.new()
  entries = List.filled_by(most_entries * 3 / 4, number => phrase(',', "{number}", 0))
  for number, entry in entries { memo.put(entry, u32(number + 1)) }
  for number, entry in entries {
    expect memo.get(entry) == if number < most_entries * 2 / 3 { number + 1 } else { 0 }
  }
}
