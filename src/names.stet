// A hash table that numbers product names in the order that they're added.
//
// It's asked once for each product on each receipt. A slot has the first 16 bytes of its name, so
// that finding a barcode or a short name takes a few comparisons of words, and follows no pointer.

const head_size = 16
const initial_slots = 64

// The start of a name, padded with zeros.
data Head { low: u64, high: u64 }

// No name is empty, so a size of 0 marks a free slot.
data Slot { head: Head, size: Size, number: u32 }

const free_slot = Slot { head: Head { low: 0, high: 0 }, size: 0, number: 0 }

// Item n keeps the first n bytes of a Head.
const head_masks: List<Head> =
  List.filled_by(head_size + 1, size => padded_head(List.filled(size, u8(0xff))))

// The number of slots is a power of two, and at least half of them are free. Name n is
// `spellings[bounds[n]..bounds[n + 1]]`.
pub type Names { slots: List<Slot>, spellings: List<u8>, bounds: List<Size> }

pub fn Names.new() -> Names {
  Names { slots: List.filled(initial_slots, free_slot), spellings: [], bounds: [0] }
}

pub fn Names.count(self) -> Int { @bounds.size - 1 }

pub fn Names.spelling(self, number: Int) -> [u8] {
  @spellings[@bounds[number]..@bounds[number + 1]]
}

// Looks up the name `text[start..end]`. It takes the text around the name, so that it can load
// whole words whatever the name's size.
pub inline fn Names.find(self, text: [u8], start: Int, end: Int) -> u32? {
  name = text[start..end]
  head = head_at(text, start, end)
  var at = home_slot(head, name, @slots.size)
  loop {
    slot = @slots[at]
    if slot.size == 0 { return none }
    if slot.head == head and slot.size == name.size {
      if name.size <= head_size or @spelling(slot.number) == name { return slot.number }
    }

    at = (at + 1) & (@slots.size - 1)
  }
}

// Adds a name that isn't in the table yet, and returns its number.
pub fn Names.add(edit self, name: [u8]) -> u32 {
  require not name.is_empty()

  number = u32(@count())
  @spellings.extend(name)
  @bounds.push(@spellings.size)
  if 2 * @count() > @slots.size {
    @slots = List.filled(2 * @slots.size, free_slot)
    for earlier in 0..number { @place(earlier) }
  }

  @place(number)
  number
}

fn Names.place(edit self, number: u32) {
  name = @spelling(number)
  slot = Slot { head: padded_head(name), size: name.size, number }
  var at = home_slot(slot.head, name, @slots.size)
  while @slots[at].size != 0 { at = (at + 1) & (@slots.size - 1) }
  @slots[at] = slot
}

inline fn head_at(text: [u8], start: Int, end: Int) -> Head {
  if start > text.size - head_size { return padded_head(text[start..end]) }
  mask = head_masks[min(end - start, head_size)]
  Head { low: text.load_le64(start) & mask.low, high: text.load_le64(start + 8) & mask.high }
}

fn padded_head(name: [u8]) -> Head {
  Head { low: name.load_le64_padded(), high: name[min(8, name.size)..].load_le64_padded() }
}

inline fn home_slot(head: Head, name: [u8], slot_count: Int) -> Int {
  var hash = mix(mix(head.low) ^ head.high), at = head_size
  while at < name.size {
    hash = mix(hash ^ name.load_le64(min(at, name.size - 8)))
    at += 8
  }

  Int(hash & u64(slot_count - 1))
}

// The factor is 2^64 over the golden ratio.
pub inline fn mix(word: u64) -> u64 {
  factor = u64(0x9e37_79b9_7f4a_7c15)
  (word *% factor) ^ word.mul_high(factor)
}
