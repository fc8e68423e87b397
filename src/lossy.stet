// Counts the pairs that have no staple, when the support is too low for the sieve.
//
// A table of them all wouldn't fit in the cache. So the shelves are divided into spans, and a
// product's pairs are counted for one span at a time. Each span has an allowance, and only what a
// count has above that is kept. The allowances and what was kept add up to at least the true count,
// so no frequent pair is missed. This is lossy counting.
import hint
import parallel
import cpu/simd512
import ./index { Index, Product }
import ./shelf { Shelf }
import ./staples { staple_count }

// A span is long enough that a pair which is just frequent should be on this many of its receipts.
const least_per_span = 8

// The work is divided into at least this many tasks, and its sums into at most this many parts.
const least_tasks = 8
const most_parts = 32

// The low 16 bits of a product's rank after the staples. Products that share a tag are counted
// together, which can only raise a count.
type Tag = u16
const tag_count = 1 << 16

// How many tags fit in a vector.
const lanes = 32

// Returns each root with the products that it may be frequent with, in ascending order. The roots
// come after the staples.
pub fn likely_partners(index: Index, roots: [Product]) -> List<(Product, List<Product>)> {
  spans = spans_of(index)
  allowed = spans.sum(span => span.allowance)
  var partners = List.filled(index.sales.size, List<Product>())
  for (root, tag), excess in excesses(roots, spans) {
    if allowed + excess < index.min_count { continue }
    for partner in staple_count + Int(tag)..root by tag_count { partners[root].push(u32(partner)) }
  }

  parallel.map(roots, root => (root, partners[root].sorted()))
}

data Span { shelves: [Shelf], allowance: Int }

// The allowances add up to less than `min_count`, so a frequent pair is above one of them. They're
// well below it, or chance would carry many rare pairs over, unless one span counts them exactly.
fn spans_of(index: Index) -> List<Span> {
  baskets = index.shelves.sum(shelf => shelf.size)
  length = (least_per_span * index.shelves.size).ceil_div(index.min_count)
  if length >= index.shelves.size {
    return [Span { shelves: index.shelves, allowance: index.min_count - 1 }]
  }

  index.shelves.chunks(length).map(shelves => {
    share = i128(index.min_count - 1) * shelves.sum(shelf => shelf.size) / baskets
    Span { shelves, allowance: Int(share * 3 / 4) }
  })
}

// Adds up what each root and tag have above the allowances. If there are few spans, several tasks
// share each one's roots.
fn excesses(roots: [Product], spans: [Span]) -> Map<(Product, Tag), Int> {
  if roots.is_empty() { return Map() }
  shares = least_tasks.ceil_div(spans.size)
  parallel.fold(
    spans.size * shares,
    most_parts,
    Map<(Product, Tag), Int>(),
    (edit sums, task) => {
      var own_roots = List<Product>()
      for at in task % shares..roots.size by shares { own_roots.push(roots[at]) }
      count_span(spans[task / shares], own_roots, edit sums)
    },
    (edit sums, take more) => {
      for pair, excess in more { sums.get_or_insert(pair, 0) += excess }
    },
  )
}

// Puts the other products back in their baskets, best seller first. So as a root goes into a
// basket, the basket has just the better sellers.
fn count_span(span: Span, roots: [Product], edit sums: Map<(Product, Tag), Int>) {
  last = roots.last() else return
  var refills = span.shelves.map(shelf => Refill.new(shelf, last + 1))
  var met = List<Tag>.filled(refills.sum(refill => refill.contents.size), 0), above = List<Tag>()
  var counts = List.filled(tag_count, u32(0)), next_root = 0
  for product in staple_count..=Int(last) {
    var size = 0
    for number, shelf in span.shelves {
      edit refill = refills[number]
      tag = u16.wrap(product - staple_count)
      size = put_back(
        tag,
        shelf.baskets_of(product),
        edit refill.places,
        edit refill.contents,
        edit met,
        size,
      )
    }

    if product != roots[next_root] { continue }
    next_root += 1
    count_tags(met[..size], span.allowance, edit counts, edit above)
    for tag in above {
      sums.get_or_insert((u32(product), tag), 0) += counts[tag] - span.allowance
    }

    above.clear()
    if size > (product - staple_count) / lanes {
      counts.first_items(product - staple_count).fill(0)
    } else {
      for tag in met[..size] { counts[tag] = 0 }
    }
  }
}

// Lists in `above` the tags that it counts more than `allowance` times.
fn count_tags(tags: [Tag], allowance: Int, edit counts: [u32], edit above: List<Tag>) {
  require counts.size == tag_count

  for tag in tags {
    count = counts[tag]
    counts[tag] = count + 1
    if count == allowance {
      hint.cold_path()
      above.push(tag)
    }
  }
}

// What has been put back in a basket so far is `contents[start..end]`.
data Place { start: u32 = 0, end: u32 = 0 }

// One shelf's baskets, as they're refilled. A vector of padding follows the contents.
type Refill { places: List<Place>, contents: List<Tag> }

// Makes room for the products from the staples up to `end`.
fn Refill.new(shelf: Shelf, end: Int) -> Refill {
  var places = List.filled(shelf.size, Place {}), size: u32 = 0
  for basket in shelf.baskets_of_range(staple_count, end) { places[basket].end += 1 }
  for edit place in places {
    start = size
    size += place.end
    place = Place { start, end: start }
  }

  Refill { places, contents: List.filled(size + lanes, 0) }
}

// Adds a tag to some baskets. What they had before goes into `met` from `start` on, and this
// returns where that ends. A basket's size can't be predicted, so it copies whole vectors, and lets
// the next basket overwrite the excess.
simd fn put_back(
  tag: Tag,
  baskets: [shelf.Basket],
  edit places: [Place],
  edit contents: [Tag],
  edit met: [Tag],
  start: Size,
) -> Size {
  require contents.size <= u32.max_value()

  simd512.enable()
  var size: Int = start
  for basket in baskets {
    Place { start: from, end } = places[basket]
    copy_vector(contents[from..from + lanes], edit met[size..size + lanes])
    for offset in lanes..Int(end) - from by lanes {
      copy_vector(contents[from + offset..][..lanes], edit met[size + offset..][..lanes])
    }

    contents[end] = tag
    places[basket].end = end + 1
    size += Int(end) - from
  }

  size
}

inline fn copy_vector(from: [Tag], edit to: [Tag]) {
  require from.size == lanes, to.size == lanes

  for k in 0..lanes { to[k] = from[k] }
}
