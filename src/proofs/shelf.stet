part of shelf

pub proof fn joined_has_list(lists: [List<Basket>], count: Int, number: Int) {
  require 0 <= number < count <= lists.size

  spec start = joined(lists, number).size
  spec end = start + lists[number].size
  claim joined(lists, number + 1).size == end + 1 and end < joined(lists, count).size
  claim joined(lists, count)[start..end] == lists[number]
  claim joined(lists, count)[end] == end_of_list

  if number + 1 < count { joined_has_list(lists, count - 1, number) }
}

// 0, and what follows each `end_of_list` before `end`.
pub spec fn bounds_in(stored: [Basket], end: Int) -> [Int] {
  decreases end

  if end <= 0 or end > stored.size { return [0] }
  bounds_in(stored, end - 1) + if stored[end - 1] == end_of_list { [end] } else { [] }
}

pub spec fn are_bounds(bounds: [u32], stored: [Basket], end: Int) -> Bool {
  bounds.size == bounds_in(stored, end).size
    and every at, bound in bounds { bound == bounds_in(stored, end)[at] }
}

proof fn no_bounds_between(stored: [Basket], start: Int, end: Int) {
  require 0 <= start <= end <= stored.size, every at in start..end { stored[at] != end_of_list }
  claim bounds_in(stored, end) == bounds_in(stored, start)
}

pub proof fn bounds_are_starts(listing: Listing, count: Int) {
  spec stored = joined(listing.lists, listing.lists.size)

  require listing.is_stored_as(listing.size, stored), 0 <= count <= listing.lists.size

  spec bounds = bounds_in(stored, joined(listing.lists, count).size)
  claim bounds.size == count + 1
  claim every number, bound in bounds { bound == joined(listing.lists, number).size }

  if count > 0 {
    bounds_are_starts(listing, count - 1)
    joined_has_list(listing.lists, listing.lists.size, count - 1)
    (start, list) = (joined(listing.lists, count - 1).size, listing.lists[count - 1])
    prove every at in start..start + list.size { stored[at] == list[at - start] }
    no_bounds_between(stored, start, start + list.size)
  }
}
