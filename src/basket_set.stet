// Sets of basket numbers, as sorted lists or as bitmaps, and how to intersect them.
import masks

// A set is a bitmap if it has at least one basket in this many.
const bitmap_density = 64

// In a bitmap, basket n is bit n % 64 of word n / 64.
pub type Members = list(List<u32>) | bitmap(List<u64>)

// `count` of the numbers below `universe`.
pub data BasketSet { universe: u32, count: u32, members: Members }
  where (members is :bitmap(_)) == is_dense(count, universe)

pub fn is_dense(count: u32, universe: u32) -> Bool { Int(count) * bitmap_density >= universe }

pub fn empty_bitmap(universe: u32) -> List<u64> { List.filled(Int(universe).ceil_div(64), u64(0)) }

pub inline fn set_bit(edit words: [u64], number: u32) {
  words[number >> 6] |= u64(1) << (number & 63)
}

inline fn bit(words: [u64], number: u32) -> u64 { (words[number >> 6] >> (number & 63)) & 1 }

// The numbers have to be in ascending order.
pub fn BasketSet.of_list(numbers: [u32], universe: u32) -> BasketSet {
  count = u32(numbers.size)
  members: Members = if is_dense(count, universe) {
    :bitmap(to_bitmap(numbers, universe))
  } else {
    :list(numbers)
  }

  BasketSet { universe, count, members }
}

fn BasketSet.of_bitmap(take words: List<u64>, count: u32, universe: u32) -> BasketSet {
  members: Members = if is_dense(count, universe) {
    :bitmap(words)
  } else {
    :list(to_list(words, count))
  }

  BasketSet { universe, count, members }
}

pub fn BasketSet.stored_size(self) -> Size {
  match @members {
    :list(numbers) => numbers.size
    :bitmap(words) => words.size
  }
}

pub fn BasketSet.first(self) -> u32 {
  require @count > 0

  match @members {
    :list(numbers) => numbers[0]
    :bitmap(words) => {
      at = words.find_where(word => word != 0) else panic("the bitmap has `count` bits")
      u32(64 * at + words[at].trailing_zeros())
    }
  }
}

// Tests the members in ascending order, and stops at the first that fails.
pub inline fn BasketSet.all(self, holds: fn(u32) -> Bool) -> Bool {
  match @members {
    :list(numbers) => numbers.all(holds)
    :bitmap(words) => all_bits(words, holds)
  }
}

// Intersects this set with each of the others, which are no smaller, and in ascending order of
// size. A result is none if it has fewer than `min_count` baskets.
//
// If this set is a list, the results are renumbered: basket n in them is the list's item n. That
// shrinks their universe, so that they're often dense again.
pub fn BasketSet.intersect_each(self, others: [BasketSet], min_count: Int) -> List<BasketSet?> {
  match @members {
    :bitmap(words) => others.map(other => {
      count = count_shared(words, other.words())
      if count < min_count { return none }
      BasketSet.of_bitmap(shared_bits(words, other.words()), count, @universe)
    })
    :list(numbers) => {
      var results = List<BasketSet?>()
      if others.first()?.members is some(:list(_)) {
        var finder = Finder.new(numbers, @universe)
        for other in others {
          :list(other_numbers) = other.members else break
          results.push(finder.find(other_numbers, min_count))
        }
      }

      for other in others[results.size..] {
        results.push(look_up(numbers, other.words(), min_count))
      }

      results
    }
  }
}

fn BasketSet.words(self) -> [u64] {
  :bitmap(words) = @members else panic("a set that's no smaller than a bitmap is one too")
  words
}

simd fn count_shared(a: [u64], b: [u64]) -> u32 {
  require a.size == b.size, a.size <= 1 << 26

  var count = 0
  for at in 0..a.size { count += (a[at] & b[at]).count_ones() }
  u32(count)
}

simd fn shared_bits(a: [u64], b: [u64]) -> List<u64> {
  require a.size == b.size

  List.filled_by(a.size, at => a[at] & b[at])
}

// Returns the positions of the numbers that are in the bitmap, if there are enough of them.
simd fn look_up(numbers: [u32], words: [u64], min_count: Int) -> BasketSet? {
  universe = u32(numbers.size)
  var hits = empty_bitmap(universe), count = 0
  for at in 0..hits.size {
    var word: u64 = 0
    for k, number in numbers.chunk_up_to(at, 64) { word |= bit(words, number) << k }
    hits[at] = word
    count += word.count_ones()
  }

  if count >= min_count { BasketSet.of_bitmap(hits, u32(count), universe) } else { none }
}

// Finds numbers in a list without searching it, and so without the unpredictable branches of a
// merge. `words` is the list as a bitmap, and `earlier` has the number of bits before each word
// that has any.
type Finder { size: u32, words: List<u64>, earlier: List<u32>, hits: List<u32> = [] }

fn Finder.new(numbers: [u32], universe: u32) -> Finder {
  words = to_bitmap(numbers, universe)
  var earlier = List.filled(words.size, u32(0))
  for position, number in reverse numbers { earlier[number >> 6] = u32(position) }
  Finder { size: u32(numbers.size), words, earlier }
}

// Returns the positions in the list of those numbers that it has, if there are enough of them.
simd fn Finder.find(edit self, numbers: [u32], min_count: Int) -> BasketSet? {
  @hits.grow_to(numbers.size, 0)
  var count = 0
  for number in numbers {
    @hits[count] = number
    count += Int(bit(@words, number))
  }

  if count < min_count { return none }
  for edit hit in @hits[..count] {
    lower_bits = @words[hit >> 6] & ((u64(1) << (hit & 63)) - 1)
    hit = @earlier[hit >> 6] + u32(lower_bits.count_ones())
  }

  BasketSet.of_list(@hits[..count], @size)
}

fn to_bitmap(numbers: [u32], universe: u32) -> List<u64> {
  var words = empty_bitmap(universe)
  for number in numbers { set_bit(edit words, number) }
  words
}

fn to_list(words: [u64], count: u32) -> List<u32> {
  var numbers = List<u32>()
  numbers.reserve_exact(count)
  _ = all_bits(words, number => {
    numbers.push(number)
    true
  })

  numbers
}

inline fn all_bits(words: [u64], holds: fn(u32) -> Bool) -> Bool {
  for at, word in words {
    var rest = word
    while rest != 0 {
      if not holds(u32(64 * at + rest.trailing_zeros())) { return false }
      rest = masks.clear_first_set_bit(rest)
    }
  }

  true
}
