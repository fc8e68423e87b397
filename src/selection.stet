// What the vector code's masks do, for proofs.

// The first `count` items, without those whose bits are clear in the mask.
pub spec fn selected<T: Exact>(items: [T], mask: u64, count: Int) -> [T] {
  decreases count
  claim result.size <= max(count, 0)

  if count <= 0 or count > items.size { return [] }
  selected(items, mask, count - 1) + if has_bit(mask, count - 1) { [items[count - 1]] } else { [] }
}

pub proof fn low_bits_are_kept(mask: u64, count: Int) {
  require 0 <= count < 64
  claim every k in 0..64 {
    has_bit(mask & ((u64(1) <<% count) -% 1), k) == (has_bit(mask, k) and k < count)
  }
}
