// What's worked out for many products at once can be far larger than all of the lists of baskets.
// So it's done a group at a time, and a group may take only `group_bytes` of memory.
import ./index { Index }

const least_group_bytes = 16 << 20

// That's a third as much as the lists take, unless they're small.
pub fn default_group_bytes(index: Index) -> Int {
  list_bytes = 2 * index.sales.sum(count => Int(count))
  max(least_group_bytes, list_bytes / 3)
}

// An item that's too large for any group gets one of its own.
pub fn split<T>(items: [T], group_bytes: Int, bytes_for: fn(T) -> Int) -> List<[T]> {
  var groups = List<[T]>(), first = 0, used = 0
  for at, item in items {
    bytes = bytes_for(item)
    if at > first and used + bytes > group_bytes {
      groups.push(items[first..at])
      (first, used) = (at, 0)
    }

    used += bytes
  }

  if first < items.size { groups.push(items[first..]) }
  groups
}
