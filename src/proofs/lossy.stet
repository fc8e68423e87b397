part of lossy

spec fn tag_of(product: Int) -> Tag { u16.wrap(product - staple_count) }

// How far a pair's true count is above the allowance, or below it.
spec fn Span.excess(self, root: Int, other: Int) -> Int {
  together(@shelves, root, other) - @allowance
}

spec fn has_excesses(sums: Map<Pair, Int>, roots: [Product], spans: [Span]) -> Bool {
  every root in roots {
    every other in staple_count..Int(root) {
      (sums.get((root, tag_of(other))) else 0) >= spans.sum(span => span.excess(root, other))
    }
  }
}

spec fn lists_excesses(found: [(Pair, Size)], roots: [Product], span: Span) -> Bool {
  every root in roots {
    every other in staple_count..Int(root) {
      span.excess(root, other) <= 0
        or is_listed(found, (root, tag_of(other)), span.excess(root, other))
    }
  }
}

spec fn is_listed(found: [(Pair, Size)], pair: Pair, least: Int) -> Bool {
  any each in found { each.0 == pair and each.1 >= least }
}

// The tags are those of the root's better sellers, each at least as often as they sell together.
spec fn are_met(tags: [Tag], shelves: [Shelf], root: Int) -> Bool {
  (every tag in tags { tag < root - staple_count }) and every other in staple_count..root {
    tags.count_of(tag_of(other)) >= together(shelves, root, other)
  }
}

proof fn spans_add_up(spans: [Span], root: Int, other: Int) {
  claim spans.sum(span => span.excess(root, other)) + spans.sum(span => span.allowance)
    == together(spans.flat_map(span => span.shelves), root, other)
}

proof fn allowances_add_up(spans: [Span], chunks: [[Shelf]], baskets: Int, min_count: Int) {
  require spans.size == chunks.size
  require every at, span in spans {
    identical(span.shelves, chunks[at])
      and span.allowance * baskets <= (min_count - 1) * chunks[at].sum(shelf => shelf.size)
  }

  spec shelves = chunks.flat_map(chunk => chunk)
  claim identical(spans.flat_map(span => span.shelves), shelves)
  claim spans.sum(span => span.allowance) * baskets
    <= (min_count - 1) * shelves.sum(shelf => shelf.size)

  if not spans.is_empty() {
    allowances_add_up(spans[..spans.size - 1], chunks[..spans.size - 1], baskets, min_count)
  }
}

// The tags of a basket's products, from the staples up to `end`.
spec fn tags_of(shelf: Shelf, basket: Int, end: Int) -> [Tag] {
  decreases end
  claim every tag in result { tag < end - staple_count }
  claim every other in staple_count..end {
    if shelf.has(other, basket) { result.count_of(tag_of(other)) >= 1 }
  }

  if end <= staple_count { return [] }
  tags_of(shelf, basket, end - 1) + if shelf.has(end - 1, basket) { [tag_of(end - 1)] } else { [] }
}

// Those of the first `count` baskets, one after another.
spec fn contents_of(shelf: Shelf, end: Int, count: Int) -> [Tag] {
  decreases count

  if count <= 0 {
    []
  } else {
    contents_of(shelf, end, count - 1) + tags_of(shelf, count - 1, end)
  }
}

// Where a product's places start in `earlier`.
spec fn first_of(shelf: Shelf, product: Int) -> Int { shelf.lists(staple_count, product).size }

spec fn Place.tags_in(self, contents: [Tag]) -> [Tag] {
  if @start <= @end <= contents.size { contents[@start..@end] } else { [] }
}

// It's where the basket's better sellers than the product belong.
spec fn Place.is_of(self, shelf: Shelf, end: Int, basket: Int, product: Int) -> Bool {
  @start == contents_of(shelf, end, basket).size
    and @end == @start + tags_of(shelf, basket, product).size
}

spec fn Place.agrees(self, contents: [Tag], goal: [Tag]) -> Bool {
  @end <= contents.size and every at in Int(@start)..Int(@end) { goal.get(at) == contents[at] }
}

spec fn are_places(places: [Place], shelf: Shelf, end: Int, done: Int) -> Bool {
  every product in staple_count..done {
    first_of(shelf, product) + shelf.list(product).size <= places.size
      and every at, basket in shelf.list(product) {
        places[first_of(shelf, product) + at].is_of(shelf, end, basket, product)
      }
  }
}

spec fn Refill.is_of(self, shelf: Shelf, end: Int) -> Bool {
  every product in staple_count..end {
    first_of(shelf, product) + shelf.list(product).size <= @earlier.size
      and every at, basket in shelf.list(product) {
        place = @earlier[first_of(shelf, product) + at]
        place.start <= place.end <= @contents.size
          and place.tags_in(@contents) == tags_of(shelf, basket, product)
      }
  }
}

spec fn are_refills(refills: [Refill], shelves: [Shelf], end: Int) -> Bool {
  refills.size == shelves.size and every at, refill in refills { refill.is_of(shelves[at], end) }
}

spec fn Refill.tags_in(self, first: Int, end: Int) -> [Tag] {
  decreases end

  if end <= max(first, 0) or end > @earlier.size { return [] }
  @tags_in(first, end - 1) + @earlier[end - 1].tags_in(@contents)
}

proof fn listed_at_most_once(baskets: [Basket], size: Int, basket: Int) {
  require has_each_once(baskets, size)
  claim baskets.count(each => each == basket) == Int(is_among(basket, baskets))

  if not baskets.is_empty() {
    listed_at_most_once(baskets[..baskets.size - 1], size, basket)
  }
}

proof fn tags_size(shelf: Shelf, basket: Int, end: Int) {
  claim tags_of(shelf, basket, end).size
    == shelf.lists(staple_count, end).count(each => each == basket)

  if end > staple_count {
    tags_size(shelf, basket, end - 1)
    listed_at_most_once(shelf.list(end - 1), shelf.size, basket)
  }
}

proof fn contents_size(shelf: Shelf, end: Int, count: Int) {
  claim contents_of(shelf, end, count).size
    == shelf.lists(staple_count, end).count(each => each < count)

  if count > 0 {
    contents_size(shelf, end, count - 1)
    tags_size(shelf, count - 1, end)
  }
}

proof fn tags_grow(shelf: Shelf, basket: Int, product: Int, end: Int) {
  require product <= end
  decreases end - product
  claim tags_of(shelf, basket, product).is_prefix_of(tags_of(shelf, basket, end))

  if product < end { tags_grow(shelf, basket, product, end - 1) }
}

proof fn contents_have_tags(shelf: Shelf, end: Int, count: Int, basket: Int, product: Int) {
  require 0 <= basket < count, product <= end
  claim (contents_of(shelf, end, basket) + tags_of(shelf, basket, product)).is_prefix_of(
    contents_of(shelf, end, count)
  )

  if basket + 1 < count {
    contents_have_tags(shelf, end, count - 1, basket, product)
  } else {
    tags_grow(shelf, basket, product, end)
  }
}

proof fn places_make_a_refill(refill: Refill, shelf: Shelf, end: Int) {
  spec goal = contents_of(shelf, end, shelf.size)

  require are_places(refill.earlier, shelf, end, end),
    every place in refill.earlier { place.agrees(refill.contents, goal) }

  claim refill.is_of(shelf, end)

  prove every product in staple_count..end {
    every at, basket in shelf.list(product) {
      refill.earlier[first_of(shelf, product) + at].tags_in(refill.contents)
        == tags_of(shelf, basket, product)
    }
  } by {
    contents_have_tags(shelf, end, shelf.size, basket, product)
  }
}

proof fn places_have_mates(refill: Refill, shelf: Shelf, end: Int, root: Int, count: Int) {
  require refill.is_of(shelf, end), staple_count <= root < end, 0 <= count <= shelf.list(root).size

  spec first = first_of(shelf, root)
  spec tags = refill.tags_in(first, first + count)
  claim first + count <= refill.earlier.size
  claim every at in first..first + count {
    refill.earlier[at].start <= refill.earlier[at].end <= refill.contents.size
  }

  claim every tag in tags { tag < root - staple_count }
  claim every other in staple_count..root {
    tags.count_of(tag_of(other))
      >= shelf.list(root)[..count].count(basket => shelf.has(other, basket))
  }

  if count > 0 { places_have_mates(refill, shelf, end, root, count - 1) }
}
