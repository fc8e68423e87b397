// Terms for proofs about the parts of a list that a mask or a number picks.

// The first `count` items, without those whose bits are clear in the mask.
pub spec fn selected<T: Exact>(items: [T], mask: u64, count: Int) -> [T] {
  decreases count
  claim result.size <= max(count, 0)

  if count <= 0 or count > items.size { return [] }
  selected(items, mask, count - 1) + if has_bit(mask, count - 1) { [items[count - 1]] } else { [] }
}

pub proof fn low_bits_are_kept(mask: u64, count: Int) {
  require 0 <= count < 64
  claim every k in 0..64 {
    has_bit(mask & ((u64(1) <<% count) -% 1), k) == (has_bit(mask, k) and k < count)
  }
}

// This is `items.chunk(number, length)`, or nothing if that's out of range.
pub spec fn piece<T: Exact>(items: [T], number: Int, length: Int) -> [T] {
  opaque

  is_inside = number >= 0 and length >= 0 and number * length + length <= items.size
  if is_inside { items[number * length..number * length + length] } else { [] }
}

// A write to one piece leaves the earlier ones alone.
pub proof fn pieces_after_a_write<T: Exact>(before: [T], after: [T], number: Int, length: Int) {
  require number >= 0,
    length >= 0,
    before.size == after.size,
    number * length + length <= after.size
  require identical(before[..number * length], after[..number * length])
  claim identical(piece(after, number, length), after[number * length..number * length + length])
  claim every earlier in 0..number {
    identical(piece(before, earlier, length), piece(after, earlier, length))
  }
}
