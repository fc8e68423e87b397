// Counts the pairs that have no staple, when the support is too low for the sieve.
//
// A table of them all wouldn't fit in the cache. So the shelves are divided into spans, and a
// product's pairs are counted for one span at a time. Each span has an allowance, and only what a
// count has above that is kept. The allowances and what was kept add up to at least the true count,
// so no frequent pair is missed. This is lossy counting.
import parallel
import cpu/simd512
import ./index { Index, Product }
import ./shelf { Shelf }
import ./staples { staple_count }

// A span is long enough that a pair which is just frequent should be on this many of its receipts.
const least_per_span = 8

// The spans' sums are kept in this many parts, and each span's roots make this many tasks.
const parts = 16
const tasks_per_span = 16

// How many baskets ahead to fetch their contents.
const prefetch_distance = 12

// The low 16 bits of a product's rank after the staples. Products that share a tag are counted
// together, which can only raise a count.
type Tag = u16
const tag_count = 1 << 16

// How many tags fit in a vector.
const lanes = 32

// Returns each root with the products that it may be frequent with, in ascending order. The roots
// come after the staples.
pub fn likely_partners(index: Index, roots: [Product]) -> List<(Product, List<Product>)> {
  spans = spans_of(index)
  allowed = spans.sum(span => span.allowance)
  var partners = List.filled(index.sales.size, List<Product>())
  for (root, tag), excess in excesses(roots, spans) {
    if allowed + excess < index.min_count { continue }
    for partner in staple_count + Int(tag)..root by tag_count { partners[root].push(u32(partner)) }
  }

  parallel.map(roots, root => (root, partners[root].sorted()))
}

data Span { shelves: [Shelf], allowance: Int }

// The allowances add up to less than `min_count`, so a frequent pair is above one of them. They're
// well below it, or chance would carry many rare pairs over, unless one span counts them exactly.
fn spans_of(index: Index) -> List<Span> {
  baskets = index.shelves.sum(shelf => shelf.size)
  length = (least_per_span * index.shelves.size).ceil_div(index.min_count)
  if length >= index.shelves.size {
    return [Span { shelves: index.shelves, allowance: index.min_count - 1 }]
  }

  index.shelves.chunks(length).map(shelves => {
    share = i128(index.min_count - 1) * shelves.sum(shelf => shelf.size) / baskets
    Span { shelves, allowance: Int(share * 3 / 4) }
  })
}

// Adds up what each root and tag have above the allowances.
fn excesses(roots: [Product], spans: [Span]) -> Map<(Product, Tag), Int> {
  last = roots.last() else return Map()
  parallel.fold(
    spans.size,
    parts,
    Map<(Product, Tag), Int>(),
    (edit sums, number) => {
      span = spans[number]
      refills = parallel.map(span.shelves, shelf => Refill.new(shelf, last + 1))
      tasks = roots.chunks(roots.size.ceil_div(tasks_per_span)).list()
      for found in parallel.map(tasks, some_roots => count_span(span, refills, some_roots)) {
        for (pair, excess) in found { sums.get_or_insert(pair, 0) += excess }
      }
    },
    (edit sums, take more) => {
      for pair, excess in more { sums.get_or_insert(pair, 0) += excess }
    },
  )
}

// Returns the pairs that are above the span's allowance, and by how much.
fn count_span(span: Span, refills: [Refill], roots: [Product]) -> List<((Product, Tag), Int)> {
  var found = List<((Product, Tag), Int)>(), counts = List.filled(tag_count, u32(0))
  var met = List<Tag>(), above = List<Tag>()
  for root in roots {
    var size = 0
    for number, shelf in span.shelves {
      first = shelf.baskets_of_range(staple_count, root).size
      size = refills[number].copy_earlier(first, shelf.baskets_of(root).size, edit met, size)
    }

    count_tags(met[..size], span.allowance, edit counts, edit above)
    for tag in above { found.push(((root, tag), counts[tag] - span.allowance)) }
    above.clear()
    if size > (root - staple_count) / lanes {
      counts.first_items(root - staple_count).fill(0)
    } else {
      for tag in met[..size] { counts[tag] = 0 }
    }
  }

  found
}

// Lists in `above` the tags that it counts more than `allowance` times.
fn count_tags(tags: [Tag], allowance: Int, edit counts: [u32], edit above: List<Tag>) {
  require counts.size == tag_count

  for tag in tags {
    count = counts[tag]
    counts[tag] = count + 1
    if count == allowance { above.push(tag) }
  }
}

// The part of a basket that's `contents[start..end]`.
data Place { start: u32 = 0, end: u32 = 0 }

// A shelf's products after the staples, put back in their baskets, best seller first. A vector of
// padding follows the contents. For each item of those products' lists, `earlier` has the better
// sellers in that basket.
type Refill { contents: List<Tag>, earlier: List<Place> }

// Leaves out the products from `end` on.
fn Refill.new(shelf: Shelf, end: Int) -> Refill {
  var places = List.filled(shelf.size, Place {}), size: u32 = 0
  for basket in shelf.baskets_of_range(staple_count, end) { places[basket].end += 1 }
  for edit place in places {
    start = size
    size += place.end
    place = Place { start, end: start }
  }

  var contents = List<Tag>.filled(size + lanes, 0), earlier = List<Place>()
  earlier.reserve_exact(size)
  for product in staple_count..end {
    for basket in shelf.baskets_of(product) {
      edit place = places[basket]
      earlier.push(place)
      contents[place.end] = u16.wrap(product - staple_count)
      place.end += 1
    }
  }

  Refill { contents, earlier }
}

// Copies the tags of `count` of the earlier places into `met` from `start` on, and returns where
// they end. Their sizes can't be predicted, so it copies whole vectors, and lets the next overwrite
// the excess.
simd fn Refill.copy_earlier(
  self,
  first: Size,
  count: Size,
  edit met: List<Tag>,
  start: Size,
) -> Size {
  simd512.enable()
  end = start + @earlier[first..first + count].sum(place => Int(place.end) - place.start)
  met.grow_to(end + lanes, 0)
  var size: Int = start
  for at in first..first + count {
    if @earlier.get(at + prefetch_distance) is some(later) {
      @contents.prefetch(later.start)
      @contents.prefetch(Int(later.start) + lanes - 1)
    }

    place = @earlier[at]
    for from in Int(place.start)..place.end by lanes {
      copy_vector(@contents[from..][..lanes], edit met[size + from - place.start..][..lanes])
    }

    size += Int(place.end) - place.start
  }

  end
}

inline fn copy_vector(from: [Tag], edit to: [Tag]) {
  require from.size == lanes, to.size == lanes

  for k in 0..lanes { to[k] = from[k] }
}
