// Cuts lines into tokens, and recognizes those that have been seen before, in vectors.
//
// A token is what lies between two marks, which are commas, stars and newlines. This module knows
// nothing else about receipts. It only recalls what the parser made of the same bytes earlier.
import masks
import cpu/filters
import cpu/simd
import cpu/simd512
import ./memo { Entry, Memo }
import ./sorter { Purchase, ends_line }

part proofs/tokens

// The most text that's scanned at once. It stays in the nearest cache, along with its tokens.
pub const window_bytes = 8 << 10

// How many tokens are handled side by side.
const lanes = 8

// Vectors read and write this far past the end of the text or of its tokens.
const room = window_bytes + 128

// A key has the mark before a token, and the token itself.
const key_bytes = 16

const slot_bits = 18
const slot_count = 1 << slot_bits

// The first is 2^64 over the golden ratio. Both are odd, so multiplying by them loses nothing.
const factors = [u64(0x9e37_79b9_7f4a_7c15), 0xd6e8_feb8_6659_fd93]

// `high` has the bytes of the key after its first eight. Given that, only one key has the `hash`.
data Key { hash: u64, high: u64 }

// Token n lies between `marks[n]` and `marks[n + 1]` in the text, which starts with a newline of
// its own. `kinds[n]` is the byte at `marks[n]`. The text has room for a key at any u16, so that
// loading one needs no check.
type Window {
  text: [u8; 65_536 + 64] = [0; 65_536 + 64],
  marks: [u16; room] = [0; room],
  kinds: [u8; room] = [0; room],
  hashes: [u64; room] = [0; room],
  highs: [u64; room] = [0; room],
  purchases: [Purchase; room] = [0; room],
  unknown: [u32; room] = [0; room],
  homes: [u32; room] = [0; room],
}

// A slot has a key's `high`, and then its `hash` with the top bits shifted out, as they're the
// number of its own slot. The low bits have its value, which is 0 only in a free slot.
type Slot = [u64; 2]

pub type Scanner {
  window: Box<Window>,
  slots: List<Slot>,
  memo: Memo,
  token_count: Size = 0,
  pub readonly unknown_count: Size = 0,
  pub readonly line_count: Size = 0,
} where slots.size == slot_count

pub fn Scanner.new() -> Scanner {
  Scanner { window: Box.of(Window {}), slots: List.filled(slot_count, [0, 0]), memo: Memo.new() }
}

// Takes some whole lines, and makes a purchase for each token. One that's unknown has no product.
pub fn Scanner.scan(edit self, lines: [u8]) {
  require lines.size < window_bytes, lines.last() == '\n'

  edit window = @window.value
  window.text[0] = '\n'
  window.text[1..1 + lines.size].copy_from(lines)
  window.text[1 + lines.size..1 + lines.size + 64].fill(0)
  (@token_count, @line_count) = window.find_marks(1 + lines.size)
  window.make_keys(@token_count, @slots)
  window.look_up(@token_count, @slots)
  @unknown_count = window.recall(window.make_purchases(@token_count), @memo)
}

// Returns the numbers of tokens and of lines.
simd fn Window.find_marks(edit self, size: Size) -> (Size, Size) {
  require 1 <= size <= window_bytes

  simd512.enable()
  var marks = 0, newlines = 0
  for start in 0..size by 64 {
    ends = masks.bitmask_x64(k => @text[start + k] == '\n')
    found = ends | masks.bitmask_x64(k => (@text[start + k] == ',') | (@text[start + k] == '*'))
    newlines += ends.count_ones()
    var low = [u16(0); 32], high = [u16(0); 32]
    for k in 0..32 {
      (low[k], high[k]) = (u16(start) + u16(k), u16(start) + u16(32 + k))
    }

    marks = filters.append_selected_u16(low, found & 0xffff_ffff, edit @marks, marks)
    marks = filters.append_selected_u16(high, found >> 32, edit @marks, marks)
  }

  (marks - 1, newlines - 1)
}

// `low` and `high` are the bytes from a token's mark on, and `size` counts that mark.
inline fn key_of(low: u64, high: u64, size: u64) -> Key {
  (own_low, own_high) = own_words(low, high, size)
  Key { hash: (own_low +% own_high *% factors[1]) *% factors[0], high: own_high }
}

// The mark gives way to the size and a bit for a star, and what follows the token is shifted out. A
// token that's too long gets a size that no remembered one has.
inline fn own_words(low: u64, high: u64, size: u64) -> (u64, u64) {
  label = min(size, key_bytes + 1) | (if low & 0xff == '*' { u64(32) } else { 0 })
  unused_bits = 0 -% (size <<% 3)
  own_low = ((low & ~u64(0xff)) | label) <<% (if size < 8 { unused_bits & 63 } else { 0 })
  own_high = if size > 8 { high <<% (unused_bits & 63) } else { 0 }
  (own_low, own_high)
}

inline fn Key.home(self) -> Int { Int(@hash >> (64 - slot_bits)) }

inline fn Key.slot_for(self, value: u32) -> Slot {
  proved require value < slot_count

  [@high, (@hash <<% slot_bits) | value]
}

// Returns the value in a slot's two words, or 0 if they're for another key.
inline fn Key.value_in(self, high: u64, rest: u64) -> u64 {
  value = rest ^ (@hash <<% slot_bits)
  if (high == @high) & (value < slot_count) { value } else { 0 }
}

// Works out each token's key, and starts to fetch its slot. Lanes past the last token have stale
// marks, so their sizes may wrap, and their keys aren't used.
simd fn Window.make_keys(edit self, count: Size, slots: [Slot]) {
  require count <= window_bytes, slots.size == slot_count

  simd512.enable()
  simd.enable_gathers()
  for first in 0..count by lanes {
    var low = [u64(0); lanes], high = [u64(0); lanes]
    for k in 0..lanes { low[k] = @text.load_le64(@marks[first + k]) }
    for k in 0..lanes { high[k] = @text.load_le64(Int(@marks[first + k]) + 8) }
    for k in 0..lanes { @kinds[first + k] = u8.wrap(low[k]) }
    for k in 0..lanes {
      key = key_of(low[k], high[k], u64(@marks[first + k + 1]) -% u64(@marks[first + k]))
      (@hashes[first + k], @highs[first + k]) = (key.hash, key.high)
    }

    if first >= 4 * lanes {
      for k in 0..lanes { slots.prefetch(@key(first - 4 * lanes + k).home()) }
    }
  }

  @kinds[count] = '\n'
}

inline fn Window.key(self, token: Int) -> Key { Key { hash: @hashes[token], high: @highs[token] } }

// Leaves each token's value in `purchases`, if it's in its own slot, and otherwise 0.
simd fn Window.look_up(edit self, count: Size, slots: [Slot]) {
  require count <= window_bytes, slots.size == slot_count

  simd512.enable()
  for first in 0..count by lanes {
    var high = [u64(0); lanes], rest = [u64(0); lanes]
    for k in 0..lanes { high[k] = slots[@key(first + k).home()][0] }
    for k in 0..lanes { rest[k] = slots[@key(first + k).home()][1] }
    for k in 0..lanes {
      @purchases[first + k] = u32.wrap(@key(first + k).value_in(high[k], rest[k]))
    }
  }
}

// Turns the values into purchases. Lists the unknown tokens, and returns how many there are. One
// between two stars is always unknown, since it's part of a name however much it's like a quantity.
simd fn Window.make_purchases(edit self, count: Size) -> Size {
  require count <= window_bytes

  simd512.enable()
  var unknown = 0
  for first in 0..count by 16 {
    var values = [u32(0); 16], before = [u32(0); 16], after = [u32(0); 16]
    var numbers = [u32(0); 16]
    for k in 0..16 {
      (before[k], after[k]) = (u32(@kinds[first + k]), u32(@kinds[first + k + 1]))
      (values[k], numbers[k]) = (@purchases[first + k], u32(first) + u32(k))
    }

    missed = masks.bitmask_x16(k => (values[k] == 0) | ((before[k] == '*') & (after[k] == '*')))
    inside = (u64(1) << min(count - first, 16)) - 1
    unknown = filters.append_selected_u32(numbers, missed & inside, edit @unknown, unknown)
    for k in 0..16 {
      ending = if after[k] == '\n' { ends_line } else { 0 }
      @purchases[first + k] = purchase_for(max(values[k], 1)) | ending
    }
  }

  unknown
}

// Looks for the unknown tokens in the memo, and returns how many are still unknown.
simd fn Window.recall(edit self, count: Size, known: Memo) -> Size {
  simd512.enable()
  for number in 0..count {
    token = @unknown[number]
    if not @can_be_remembered(token) { continue }
    home = known.home_of(@entry_for(token))
    known.prefetch(home)
    @homes[number] = u32(home)
  }

  var unknown = 0
  for number in 0..count {
    token = @unknown[number]
    value = if @can_be_remembered(token) {
      known.value_of(@entry_for(token), @homes[number])
    } else {
      0
    }

    if value == 0 {
      @unknown[unknown] = token
      unknown += 1
    } else {
      @purchases[token] |= purchase_for(value)
    }
  }

  unknown
}

// This counts the mark before it.
inline fn Window.size_of(self, token: Int) -> Int { Int(@marks[token + 1]) - @marks[token] }

inline fn Window.can_be_remembered(self, token: Int) -> Bool {
  @size_of(token) <= memo.phrase_bytes and (@kinds[token] != '*' or @kinds[token + 1] != '*')
}

inline fn Window.entry_for(self, token: Int) -> Entry {
  memo.entry_for(@text[@marks[token]..Int(@marks[token]) + 64], @size_of(token))
}

inline fn value_for(purchase: Purchase) -> u32 { purchase / 2 + 1 }

// It wraps only for the stale values of lanes past the last token.
inline fn purchase_for(value: u32) -> Purchase { (value -% 1) <<% 1 }

pub inline fn Scanner.purchases(self) -> [Purchase] { @window.purchases[..@token_count] }

// The unknown tokens are in order.
pub inline fn Scanner.unknown(self, number: Int) -> Int { @window.unknown[number] }

pub inline fn Scanner.set(edit self, token: Int, purchase: Purchase) {
  edit each = @window.value.purchases[token]
  each = purchase | (each & ends_line)
}

// The tokens of one field, which are from `first` up to `end`, and have stars between them. The
// field is `lines[start..stop]`.
pub data Field { first: Size, end: Size, start: Size, stop: Size }

pub inline fn Scanner.field_around(self, token: Size) -> Field {
  var first = token, end = token + 1
  while @window.kinds[first] == '*' { first -= 1 }
  while @window.kinds[end] == '*' { end += 1 }
  Field { first, end, start: @window.marks[first], stop: @window.marks[end] - 1 }
}

// Remembers what the token stands for, if there's room. The first to come keeps a slot, as it's
// likely to be the commoner.
pub fn Scanner.remember(edit self, token: Int, purchase: Purchase) {
  if not @window.can_be_remembered(token) { return }
  key = @window.key(token)
  value = value_for(purchase)
  [high, rest] = @slots[key.home()]
  fits_a_slot = @window.size_of(token) <= key_bytes and value < slot_count
  if fits_a_slot and rest == 0 {
    @slots[key.home()] = key.slot_for(value)
  } else if not fits_a_slot or key.value_in(high, rest) == 0 {
    @memo.put(@window.entry_for(token), value)
  }
}
