// Counts the pairs that have no staple, when the support is too low for the sieve.
//
// A table of them all wouldn't fit in the cache. So the shelves are divided into spans, and a
// product's pairs are counted for one span at a time. Each span has an allowance, and only what a
// count has above that is kept. The allowances and what was kept add up to at least the true count,
// so no frequent pair is missed. This is lossy counting.
//
// A few very long receipts in one span can put nearly every pair above its allowance. So there's
// only room for so many pairs, and if that runs out, it starts again with longer spans.
import parallel
import system
import cpu/simd512
import ./index { Index, Product, is_ascending }
import ./shelf { Basket, Shelf, has_each_once, is_among, together }
import ./sieve { lists_pair }
import ./staples { staple_count }
import ./thresholds { Positive }

part proofs/lossy

// A span is long enough that a pair which is just frequent should be on this many of its receipts.
const least_per_span = 8

// How many times longer the spans get when the room runs out.
const span_growth = 4

// The spans' sums are kept in this many parts, and each span's roots make this many tasks.
const parts = 16
const tasks_per_span = 16

// A part has room for a pair for this many purchases. Past that, the parts would take more memory
// than one span of all the shelves does.
const purchases_per_pair = 64
const least_room = 1 << 18

// How many baskets ahead to fetch their contents.
const prefetch_distance = 12

// The low 16 bits of a product's rank after the staples. Products that share a tag are counted
// together, which can only raise a count.
type Tag = u16
const tag_count = 1 << 16

type Pair = (Product, Tag)

// How many tags fit in a vector.
const lanes = 32

// Returns each root with the products that it may be frequent with, in ascending order. The roots
// come after the staples.
pub fn likely_mates(
  index: Index,
  roots: [Product],
  room: Size? = none,
) -> List<(Product, List<Product>)> {
  proved require is_ascending(roots)
  claim misses_no_frequent_pair(result, index, roots)

  var length = first_length(index)
  loop {
    spans = spans_of(index, length)

    // A lone span keeps only the frequent pairs, which are all needed.
    limit = if spans.size == 1 { system.no_limit } else { room else room_for(index) }
    if excesses(roots, spans, limit) is some(sums) { return mates_from(sums, index, roots, spans) }

    length *= span_growth
  }
}

spec fn misses_no_frequent_pair(
  found: [(Product, List<Product>)],
  index: Index,
  roots: [Product],
) -> Bool {
  every root in roots {
    every other in staple_count..Int(root) {
      if index.is_frequent_pair(root, other) { lists_pair(found, root, other) }
    }
  }
}

fn mates_from(
  sums: Map<Pair, Int>,
  index: Index,
  roots: [Product],
  spans: [Span],
) -> List<(Product, List<Product>)> {
  proved require are_spans_of(spans, index), has_excesses(sums, roots, spans)
  claim misses_no_frequent_pair(result, index, roots)

  allowed = spans.sum(span => span.allowance)
  var mates = List.filled(index.sales.size, List<Product>())
  for (root, tag), excess in sums {
    invariant every each in roots {
      every other in staple_count..Int(each) {
        pair = (each, tag_of(other))
        if allowed + (sums.get(pair) else 0) >= index.min_count and not _rest.has(pair) {
          each < mates.size and mates[each].has(u32(other))
        }
      }
    }

    if allowed + excess >= index.min_count { add_tagged(root, tag, edit mates[root]) }
  }

  found = parallel.filled_by(roots.size, at => (roots[at], mates[roots[at]].sorted()))
  prove every at, root in roots {
    every other in staple_count..Int(root) {
      if index.is_frequent_pair(root, other) { found[at].0 == root and found[at].1.has(u32(other)) }
    }
  } by {
    spans_add_up(spans, root, other)
  }

  found
}

// Adds the root's better sellers that have the tag.
fn add_tagged(root: Product, tag: Tag, edit mates: List<Product>) {
  claim every mate in old mates { mates.has(mate) }
  claim every other in staple_count..Int(root) {
    if tag_of(other) == tag { mates.has(u32(other)) }
  }

  for mate in staple_count + Int(tag)..root by tag_count { mates.push(u32(mate)) }
}

fn first_length(index: Index) -> Int {
  (least_per_span * index.shelves.size).ceil_div(index.min_count)
}

fn room_for(index: Index) -> Size {
  max(least_room, index.sales.sum(sold => Int(sold)) / purchases_per_pair)
}

data Span { shelves: [Shelf], allowance: Size }

// The allowances add up to less than `min_count`, so a frequent pair is above one of them.
spec fn are_spans_of(spans: [Span], index: Index) -> Bool {
  identical(spans.flat_map(span => span.shelves), index.shelves)
    and spans.sum(span => span.allowance) < index.min_count
}

// Each has up to `length` shelves. The allowances add up to well below `min_count`, or chance would
// carry many rare pairs over, unless one span counts them exactly.
fn spans_of(index: Index, length: Int) -> List<Span> {
  claim are_spans_of(result, index)

  baskets = index.shelves.sum(shelf => shelf.size)
  if length >= index.shelves.size {
    return [Span { shelves: index.shelves, allowance: index.min_count - 1 }]
  }

  chunks = index.shelves.chunks(length).list()
  spans = chunks.map(shelves => Span {
    shelves,
    allowance: allowance_for(shelves.sum(shelf => shelf.size), baskets, index.min_count),
  })

  proof allowances_add_up(spans, chunks, baskets, index.min_count)
  spans
}

fn allowance_for(baskets: Size, all_baskets: Size, min_count: Positive) -> Size {
  claim all_baskets > 0 and result * all_baskets <= (min_count - 1) * baskets

  share = i128(min_count - 1) * baskets / all_baskets
  Int(share * 3 / 4)
}

// Adds up what each root and tag have above the allowances. Returns none if a part needs more than
// `room` pairs, or a task more than its share of that.
fn excesses(roots: [Product], spans: [Span], room: Size) -> Map<Pair, Int>? {
  proved require is_ascending(roots)
  claim if result is some(kept) { has_excesses(kept, roots, spans) }

  // However long some receipts are, their pairs can't fill the memory.
  claim if result is some(kept) { kept.size <= parts * room }

  if roots.is_empty() { return Map<Pair, Int>() }
  chunks = spans.chunks(spans.size.ceil_div(parts)).list()
  maps = parallel.filled_by(chunks.size, part => excesses_in_turn(roots, chunks[part], room))
  var sums = Map<Pair, Int>()
  for part, more in maps {
    invariant has_excesses(sums, roots, chunks[..part].flat_map(chunk => chunk))
    invariant sums.size <= part * room

    add_sums(try more, edit sums)
  }

  sums
}

fn add_sums(more: Map<Pair, Int>, edit sums: Map<Pair, Int>) {
  claim sums.size <= old sums.size + more.size
  claim every pair: Pair {
    (sums.get(pair) else 0) == ((old sums).get(pair) else 0) + (more.get(pair) else 0)
  }

  for pair, excess in more { sums.get_or_insert(pair, 0) += excess }
}

fn excesses_in_turn(roots: [Product], spans: [Span], room: Size) -> Map<Pair, Int>? {
  proved require is_ascending(roots)
  claim if result is some(kept) { has_excesses(kept, roots, spans) and kept.size <= room }

  end = roots[roots.size - 1] + 1
  tasks = roots.chunks(roots.size.ceil_div(tasks_per_span)).list()
  prove identical(tasks.flat_map(task => task), roots)
  var sums = Map<Pair, Int>()
  for done, span in spans {
    invariant has_excesses(sums, roots, spans[..done])

    refills = parallel.filled_by(span.shelves.size, at => Refill.new(span.shelves[at], end))
    prove are_refills(refills, span.shelves, end)
    results = parallel.filled_by(tasks.size, task => {
      count_span(span, refills, end, tasks[task], room / tasks.size)
    })

    prove every task, each in results {
      if each is some(found) { lists_excesses(found, tasks[task], span) }
    }

    spec earlier = sums
    for task, found in results {
      invariant every pair: Pair { (sums.get(pair) else 0) >= (earlier.get(pair) else 0) }
      invariant every root in tasks[..task].flat_map(each => each) {
        every other in staple_count..Int(root) {
          pair = (root, tag_of(other))
          (sums.get(pair) else 0) >= (earlier.get(pair) else 0) + span.excess(root, other)
        }
      }

      add_found(try found, edit sums)
    }

    if sums.size > room { return none }
  }

  sums
}

fn add_found(found: [(Pair, Size)], edit sums: Map<Pair, Int>) {
  claim every pair: Pair { (sums.get(pair) else 0) >= ((old sums).get(pair) else 0) }
  claim every (pair, excess) in found {
    (sums.get(pair) else 0) >= ((old sums).get(pair) else 0) + excess
  }

  for (pair, excess) in found { sums.get_or_insert(pair, 0) += excess }
}

// Returns the pairs that are above the span's allowance, and by how much, or none if there are
// more than `room`. The refills have the products up to `end`.
fn count_span(
  span: Span,
  refills: [Refill],
  end: Int,
  roots: [Product],
  room: Size,
) -> List<(Pair, Size)>? {
  require every root in roots { root < end }
  proved require are_refills(refills, span.shelves, end)
  claim if result is some(kept) { lists_excesses(kept, roots, span) and kept.size <= room }

  var found = List<(Pair, Size)>(), counts = List.filled(tag_count, u32(0))
  var met = List<Tag>(), above = List<Tag>()
  for root in roots {
    // A count that was left over could start past the allowance, and never be listed.
    invariant counts.size == tag_count and every count in counts { count == 0 }

    size = gather(span.shelves, refills, end, root, edit met)
    tags = met[..size]
    count_tags(tags, span.allowance, edit counts, edit above)
    if found.size + above.size > room { return none }
    spec earlier = found
    for at, tag in above {
      invariant every before in 0..at {
        is_listed(found, (root, above[before]), counts[above[before]] - span.allowance)
      }

      found.push(((root, tag), counts[tag] - span.allowance))
    }

    prove every at, each in earlier { found[at] == each }
    clear_counts(tags, root - staple_count, edit counts)
  }

  found
}

// Puts in `met` the tags of the better sellers in all of the root's baskets, and returns how many
// there are.
inline fn gather(
  shelves: [Shelf],
  refills: [Refill],
  end: Int,
  root: Product,
  edit met: List<Tag>,
) -> Size {
  proved require are_refills(refills, shelves, end), root < end
  claim result <= met.size and are_met(met[..result], shelves, root)

  var size = 0
  for number, shelf in shelves {
    first = shelf.baskets_of_range(staple_count, root).size
    count = shelf.baskets_of(root).size
    proof places_have_mates(refills[number], shelf, end, root, count)
    size = refills[number].copy_earlier(first, count, edit met, size)
  }

  size
}

// Lists in `above` the tags that it counts more than `allowance` times.
fn count_tags(tags: [Tag], allowance: Size, edit counts: [u32], edit above: List<Tag>) {
  require counts.size == tag_count
  proved require every count in counts { count == 0 }
  claim every tag: Tag {
    counts[tag] == tags.count_of(tag) and above.has(tag) == (counts[tag] > allowance)
  }

  above.clear()
  for tag in tags {
    count = counts[tag]
    counts[tag] = count + 1
    if count == allowance { above.push(tag) }
  }
}

// The tags that were counted are below `limit`.
inline fn clear_counts(tags: [Tag], limit: Size, edit counts: [u32]) {
  require counts.size == tag_count
  proved require every tag: Tag { counts[tag] == tags.count_of(tag) },
    every tag in tags { tag < limit }
  claim every count in counts { count == 0 }

  if tags.size > limit / lanes {
    counts.first_items(limit).fill(0)
  } else {
    for tag in tags { counts[tag] = 0 }
  }
}

// The part of a basket that's `contents[start..end]`.
data Place { start: u32 = 0, end: u32 = 0 }

// A shelf's products after the staples, put back in their baskets, best seller first. A vector of
// padding follows the contents. For each item of those products' lists, `earlier` has the better
// sellers in that basket.
type Refill { contents: List<Tag>, earlier: List<Place> }

// Leaves out the products from `end` on.
fn Refill.new(shelf: Shelf, end: Int) -> Refill {
  claim result.is_of(shelf, end)

  baskets = shelf.baskets_of_range(staple_count, end)
  var places = empty_places(baskets, shelf.size)
  var contents = List<Tag>.filled(baskets.size + lanes, 0), earlier = List<Place>()
  earlier.reserve_exact(baskets.size)

  // Each write puts in what belongs there in the end, so none can spoil another.
  spec goal = contents_of(shelf, end, shelf.size)
  prove every basket, place in places { place.is_of(shelf, end, basket, staple_count) } by {
    contents_size(shelf, end, basket)
  }

  for product in staple_count..end {
    invariant every basket, place in places {
      place.is_of(shelf, end, basket, product) and place.agrees(contents, goal)
    }

    invariant every place in earlier { place.agrees(contents, goal) }
    invariant earlier.size == first_of(shelf, product) and are_places(earlier, shelf, end, product)

    list = shelf.baskets_of(product)
    spec before = earlier
    for done, basket in list {
      invariant every each, place in places {
        place.is_of(shelf, end, each, product + Int(is_among(each, list[..done])))
          and place.agrees(contents, goal)
      }

      invariant before.is_prefix_of(earlier) and earlier.size == before.size + done
      invariant every at in 0..done {
        earlier[before.size + at].is_of(shelf, end, list[at], product)
      }

      proof contents_have_tags(shelf, end, shelf.size, basket, product + 1)
      edit place = places[basket]
      earlier.push(place)
      contents[place.end] = u16.wrap(product - staple_count)
      place.end += 1
    }
  }

  refill = Refill { contents, earlier }
  proof places_make_a_refill(refill, shelf, end)
  refill
}

// Makes room for each of the first `count` baskets, as often as it's listed.
inline fn empty_places(baskets: [Basket], count: Size) -> List<Place> {
  claim result.size == count
  claim every basket, place in result {
    place.start == baskets.count(each => each < basket) and place.end == place.start
  }

  var places = List.filled(count, Place {}), size: u32 = 0
  for done, basket in baskets {
    invariant places.size == count
      and every at, place in places { place.end == baskets[..done].count(each => each == at) }

    places[basket].end += 1
  }

  for basket in 0..count {
    invariant places.size == count and size == baskets.count(each => each < basket)

    start = size
    size += places[basket].end
    places[basket] = Place { start, end: start }
  }

  places
}

// Copies the tags of `count` of the earlier places into `met` from `start` on, and returns where
// they end.
simd fn Refill.copy_earlier(
  self,
  first: Size,
  count: Size,
  edit met: List<Tag>,
  start: Size,
) -> Size {
  proved require start <= met.size, first + count <= @earlier.size
  proved require every at in first..first + count {
    @earlier[at].start <= @earlier[at].end <= @contents.size
  }

  claim result <= met.size and met[..result] == (old met)[..start] + @tags_in(first, first + count)

  simd512.enable()
  end = start + @earlier[first..first + count].sum(place => Int(place.end) - place.start)
  met.grow_to(end + lanes, 0)
  var size: Int = start
  for at in first..first + count {
    if @earlier.get(at + prefetch_distance) is some(later) {
      @contents.prefetch(later.start)
      @contents.prefetch(Int(later.start) + lanes - 1)
    }

    place = @earlier[at]
    copy_place(@contents, place, edit met, size)
    size += Int(place.end) - place.start
  }

  size
}

// Places' sizes can't be predicted, so it copies whole vectors, and lets the next overwrite the
// excess.
inline fn copy_place(contents: [Tag], place: Place, edit met: [Tag], to: Int) {
  proved require 0 <= to <= met.size, place.start <= place.end <= contents.size
  spec end = to + place.end - place.start
  claim end <= met.size and met[..end] == (old met)[..to] + place.tags_in(contents)

  for from in Int(place.start)..place.end by lanes {
    copy_vector(contents[from..][..lanes], edit met[to + from - place.start..][..lanes])
  }
}

inline fn copy_vector(from: [Tag], edit to: [Tag]) {
  require from.size == lanes, to.size == lanes
  claim to == from

  for k in 0..lanes { to[k] = from[k] }
}
