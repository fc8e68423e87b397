part of tokens

// `a` and `b` are the bytes from two tokens' marks on. If the first is short enough to be
// remembered, only the same token has its key, and only if both or neither follow a star.
pub proof fn two_tokens_never_share_a_key(a: [u8], a_size: u64, b: [u8], b_size: u64) {
  require a.size == key_bytes, b.size == key_bytes, 1 <= a_size <= key_bytes, 1 <= b_size
  require key_of(a.load_le64(0), a.load_le64(8), a_size)
    == key_of(b.load_le64(0), b.load_le64(8), b_size)
  claim a_size == b_size and (a[0] == '*') == (b[0] == '*')
  claim every at in 1..Int(a_size) { a[at] == b[at] }

  (a_low, a_high) = own_words(a.load_le64(0), a.load_le64(8), a_size)
  (b_low, _) = own_words(b.load_le64(0), b.load_le64(8), b_size)
  hash_loses_nothing(a_low, b_low, a_high *% factors[1])
  own_words_lose_nothing(
    a.load_le64(0),
    a.load_le64(8),
    a_size,
    b.load_le64(0),
    b.load_le64(8),
    b_size,
  )
  loaded_word_has_bytes(a, 0)
  loaded_word_has_bytes(a, 8)
  loaded_word_has_bytes(b, 0)
  loaded_word_has_bytes(b, 8)
}

// A slot gives its value to its own key, and to no other that looks there.
pub proof fn a_slot_answers_only_its_key(key: Key, value: u32, other: Key) {
  require value < slot_count, other.home() == key.home()
  claim other.value_in(key.slot_for(value)[0], key.slot_for(value)[1])
    == if other == key { value } else { 0 }
}

proof fn hash_loses_nothing(a: u64, b: u64, added: u64) {
  claim if (a +% added) *% factors[0] == (b +% added) *% factors[0] { a == b }

  factor_can_be_undone(a +% added)
  factor_can_be_undone(b +% added)
}

// The first factor times this is 1, modulo 2^64.
const inverse: u64 = 0xf1de_83e1_9937_733d

proof fn factor_can_be_undone(word: u64) {
  claim (word *% factors[0]) *% inverse == word

  wraps = word * factors[0] / (1 << 64)
  wraps_to(word *% factors[0], word, word * (factors[0] * inverse / (1 << 64)) - wraps * inverse)
}

proof fn wraps_to(product: u64, word: u64, wraps: Int) {
  require product * inverse == word + wraps * (1 << 64)
  claim product *% inverse == word
}

spec fn label_of(low: u64, size: u64) -> Int {
  min(size, key_bytes + 1) + 32 * Int(low & 0xff == '*')
}

// The label is the lowest byte that isn't 0, so it can be found without knowing the size.
proof fn label_comes_first(low: u64, high: u64, size: u64, k: Int) {
  require 1 <= size, 0 <= k < 8
  claim if k + min(size, 8) < 8 { byte_of(own_words(low, high, size).0, k) == 0 }
  claim if k + min(size, 8) == 8 {
    byte_of(own_words(low, high, size).0, k) == label_of(low, size)
  }
}

proof fn own_words_lose_nothing(
  a_low: u64,
  a_high: u64,
  a_size: u64,
  b_low: u64,
  b_high: u64,
  b_size: u64,
) {
  require 1 <= a_size <= key_bytes, 1 <= b_size
  require own_words(a_low, a_high, a_size) == own_words(b_low, b_high, b_size)
  claim a_size == b_size and (a_low & 0xff == '*') == (b_low & 0xff == '*')
  claim every k in 1..8 {
    if k < a_size { byte_of(a_low, k) == byte_of(b_low, k) }
  }

  claim every k in 0..8 {
    if 8 + k < a_size { byte_of(a_high, k) == byte_of(b_high, k) }
  }

  first = 8 - Int(min(max(a_size, b_size), 8))
  label_comes_first(a_low, a_high, a_size, first)
  label_comes_first(b_low, b_high, b_size, first)
  bytes_are_kept(a_low, a_high, b_low, b_high, a_size)
}

proof fn bytes_are_kept(a_low: u64, a_high: u64, b_low: u64, b_high: u64, size: u64) {
  require 1 <= size <= key_bytes, own_words(a_low, a_high, size) == own_words(b_low, b_high, size)
  claim every k in 1..8 {
    if k < size { byte_of(a_low, k) == byte_of(b_low, k) }
  }

  claim every k in 0..8 {
    if 8 + k < size { byte_of(a_high, k) == byte_of(b_high, k) }
  }
}
