part of memo

// Only the same token has a token's entry, and only if both or neither follow a star.
pub proof fn two_phrases_never_share_an_entry(a: [u8], a_size: Int, b: [u8], b_size: Int) {
  require a.size == 64, b.size == 64, 1 <= a_size <= phrase_bytes, 1 <= b_size <= phrase_bytes
  require is_same_phrase(entry_for(a, a_size), entry_for(b, b_size))
  claim a_size == b_size and (a[0] == '*') == (b[0] == '*')
  claim every at in 1..a_size { a[at] == b[at] }

  entry_has_byte(a, a_size, 0)
  entry_has_byte(b, b_size, 0)
  prove every at in 1..a_size { a[at] == b[at] } by {
    entry_has_byte(a, a_size, at)
    entry_has_byte(b, b_size, at)
  }
}

const are_masks_right: Bool = every size in 1..phrase_bytes + 1 {
  every at in 0..size {
    (masks[size][at / 8] >> (8 * (at % 8))) & 0xff == if at == 0 { 0 } else { 0xff }
  }
}

proof fn entry_has_byte(bytes: [u8], size: Int, at: Int) {
  require bytes.size == 64, 0 <= at < size <= phrase_bytes
  claim (entry_for(bytes, size)[at / 8] >> (8 * (at % 8))) & 0xff
    == if at == 0 { size + 64 * Int(bytes[0] == '*') } else { bytes[at] }

  prove are_masks_right
  prove (masks[size][at / 8] >> (8 * (at % 8))) & 0xff == if at == 0 { 0 } else { 0xff }

  prove (bytes.load_le64(8 * (at / 8)) >> (8 * (at % 8))) & 0xff == bytes[at]

  masked_byte(
    bytes.load_le64(8 * (at / 8)),
    masks[size][at / 8],
    if at < 8 { u64(size + 64 * Int(bytes[0] == '*')) } else { 0 },
    at % 8,
  )
}

proof fn masked_byte(word: u64, mask: u64, label: u64, k: Int) {
  require 0 <= k < 8, label < 256
  claim if (mask >> (8 * k)) & 0xff == 0xff and (k > 0 or label == 0) {
    (((word & mask) | label) >> (8 * k)) & 0xff == (word >> (8 * k)) & 0xff
  } by bits

  claim if mask & 0xff == 0 { ((word & mask) | label) & 0xff == label } by bits
}
