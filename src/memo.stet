// A hash table of tokens that are too long for the scanner's slots, or found theirs taken. An entry
// is as large as a cache line, so a lookup waits for memory only once, and that can be started
// early.
import ./names

part proofs/memo

// The most bytes in a phrase, which is a token and the mark before it.
pub const phrase_bytes = 56

// The bytes of a phrase, padded with zeros, and then a word for its value. The mark gives way to
// the phrase's size and a bit for a star. So the first word is 0 only in a free entry.
pub type Entry = [u64; 8]

const free_entry: Entry = [0; 8]

// Item n keeps the first n bytes of an entry, but for the mark.
const masks: List<Entry> = List.filled_by(phrase_bytes + 1, size => {
  var mask = free_entry
  for at in 1..size { mask[at / 8] |= u64(0xff) << (8 * (at % 8)) }
  mask
})

const factors: List<u64> = List.filled_by(8, k => names.mix(u64(k + 1)) | 1)

// The table stops growing at 16 MB. Later tokens are parsed each time.
const most_entries = 1 << 18

// The number of entries is a power of two, and at least a third of them are free.
pub type Memo { entries: List<Entry>, used: Size = 0 }

pub fn Memo.new() -> Memo { Memo { entries: List.filled(64, free_entry) } }

spec fn is_same_phrase(a: Entry, b: Entry) -> Bool {
  every k in 0..phrase_bytes / 8 { a[k] == b[k] }
}

// The phrase is the first `size` of the bytes.
pub inline fn entry_for(bytes: [u8], size: Int) -> Entry {
  require bytes.size == 64, 1 <= size <= phrase_bytes

  label = u64(size) | (if bytes[0] == '*' { u64(64) } else { 0 })
  var entry = free_entry
  for k in 0..8 {
    entry[k] = (bytes.load_le64(8 * k) & masks[size][k]) | (if k == 0 { label } else { 0 })
  }

  entry
}

pub inline fn Memo.home_of(self, entry: Entry) -> Int {
  var sum: u64 = 0
  for k in 0..8 { sum = sum +% (entry[k] ^ (entry[k] >> 29)) *% factors[k] }
  Int(sum.mul_high(u64(@entries.size)))
}

pub inline fn Memo.prefetch(self, home: Int) { @entries.prefetch(home) }

// Returns the place of the entry's phrase, or else of the free entry that it would take.
inline fn Memo.place_of(self, entry: Entry, home: Int) -> Int {
  claim 0 <= result < @entries.size
  claim @entries[result][0] == 0 or is_same_phrase(@entries[result], entry)

  var at = home
  loop {
    var differences: u64 = 0
    for k in 0..8 {
      differences |= (@entries[at][k] ^ entry[k]) & (if k < 7 { u64.max_value() } else { 0 })
    }

    if differences == 0 or @entries[at][0] == 0 { return at }
    at = (at + 1) & (@entries.size - 1)
  }
}

// Returns 0 if the phrase isn't there.
pub inline fn Memo.value_of(self, entry: Entry, home: Int) -> u32 {
  u32(@entries[@place_of(entry, home)][7])
}

pub fn Memo.put(edit self, entry: Entry, value: u32) {
  if 3 * (@used + 1) > 2 * @entries.size {
    if @entries.size == most_entries { return }
    old_entries = replace(edit @entries, List.filled(4 * @entries.size, free_entry))
    @used = 0
    for each in old_entries {
      var phrase = copy each
      phrase[7] = 0
      if each[0] != 0 { @put(phrase, u32(each[7])) }
    }
  }

  at = @place_of(entry, @home_of(entry))
  @used += Int(@entries[at][0] == 0)
  @entries[at] = entry
  @entries[at][7] = value
}
