// The first level of the search, which intersects each root's list of baskets with its partners'.
// Those are dense among the root's baskets, so the results are bitmaps.
//
// It takes a shelf at a time, and does many roots together. It marks an aisle in a word for each
// basket, and then one word gives a root's basket for all of its partners among those.
import parallel
import cpu/simd
import cpu/simd512
import ./grid { Column, Grid, block_rows }
import ./index { Index, Product }
import ./shelf { Basket, Shelf, aisle_size }

// How many shelves ahead a root's bytes are fetched.
const prefetch_distance = 4

// A root's partners in one aisle, as the bits of `wanted`.
data Pick { root: Product, aisle: u32, wanted: u64 }

inline fn Pick.strip_count(self) -> Int { (@wanted.count_ones() + 7) / 8 }

fn picks_for(root: Product, partners: [Product]) -> List<Pick> {
  partners.chunks_by(partner => partner / aisle_size).map(some_partners => Pick {
    root,
    aisle: some_partners[0] / aisle_size,
    wanted: some_partners.sum(partner => u64(1) << (partner % aisle_size)),
  })
}

// About how much memory a root takes in a Crossing.
pub fn bytes_for(index: Index, root: Product, partners: [Product]) -> Int {
  picks_for(root, partners).sum(pick => {
    pick.strip_count() * index.sales[root] + 8 * index.shelves.size
  })
}

// One shelf's rows. Pick n's strips lie end to end in `bytes[bounds[n]..bounds[n + 1]]`.
type Rows { bounds: List<Size>, bytes: List<u8> }

// `picks` are in the order of their aisles, and `picks_of` has their numbers for each root.
pub type Crossing { picks: List<Pick>, picks_of: Map<Product, List<Int>>, shelves: List<Rows> }

// `partners` has each product's, in ascending order.
pub fn Crossing.new(index: Index, roots: [Product], partners: [List<Product>]) -> Crossing {
  var picks = roots.flat_map(root => picks_for(root, partners[root]))
  picks.sort_by_int(pick => pick.aisle)
  var picks_of = Map<Product, List<Int>>()
  for number, pick in picks { picks_of.get_or_insert(pick.root, []).push(number) }

  aisles = picks.chunks_by(pick => pick.aisle)
  shelves = if picks.is_empty() {
    []
  } else {
    parallel.map(index.shelves, each => cross(each, aisles))
  }

  Crossing { picks, picks_of, shelves }
}

fn cross(shelf: Shelf, aisles: [[Pick]]) -> Rows {
  var bounds: List<Size> = [0], size = 0
  for picks in aisles {
    for pick in picks {
      size += pick.strip_count() * shelf.baskets_of(pick.root).size
      bounds.push(size)
    }
  }

  var bytes = List.filled(size + block_rows, u8(0)), number = 0, is_clear = true
  var marks = List.filled(shelf.size, u64(0)), words = List.filled(shelf.size + block_rows, u64(0))
  for picks in aisles {
    aisle = picks[0].aisle
    var wanted: u64 = 0
    for pick in picks { wanted |= pick.wanted }
    is_sparse = wanted.count_ones() * shelf.baskets_of(aisle * aisle_size).size < shelf.size / 4
    if is_sparse {
      if not is_clear { marks.fill(0) }
      shelf.flip_marks(aisle, wanted, edit marks)
    } else {
      shelf.mark_aisle(aisle, wanted, edit marks)
    }

    for pick in picks {
      write_strips(
        pick,
        shelf.baskets_of(pick.root),
        marks,
        edit words,
        edit bytes[bounds[number]..],
      )
      number += 1
    }

    if is_sparse { shelf.flip_marks(aisle, wanted, edit marks) }
    is_clear = is_sparse
  }

  Rows { bounds, bytes }
}

// Writes the pick's strips for some baskets. It writes whole blocks, so it leaves junk after them.
simd fn write_strips(
  pick: Pick,
  baskets: [Basket],
  marks: [u64],
  edit words: [u64],
  edit bytes: [u8],
) {
  require words.size >= baskets.size + block_rows

  simd512.enable()
  for row, basket in baskets { words[row] = simd.extract_bits(marks[basket], pick.wanted) }
  for strip in 0..pick.strip_count() {
    for first in 0..baskets.size by block_rows {
      edit block = bytes[strip * baskets.size + first..][..block_rows]
      for k in 0..block_rows { block[k] = u8.wrap(words[first + k] >> ((8 * strip) & 63)) }
    }
  }
}

// A better seller that makes a frequent pair with some root, on `count` receipts.
pub data Partner { product: Product, count: u32, column: Column }

// Returns the root's frequent partners, and a grid of its baskets that has their columns.
pub fn Crossing.grid_of(self, index: Index, root: Product) -> (List<Partner>, Grid) {
  numbers = @picks_of.get(root) else return ([], Grid.new(0, 0))
  var grid = Grid.new(index.sales[root], numbers.sum(number => @picks[number].strip_count()))
  var partners = List<Partner>(), first_strip = 0
  for number in numbers {
    pick = @picks[number]
    @join_strips(number, first_strip, edit grid)
    var rest = pick.wanted
    for at in 0..pick.wanted.count_ones() {
      product = pick.aisle * aisle_size + u32(rest.trailing_zeros())
      rest &= rest - 1
      column = Column.at(8 * first_strip + at)
      count = grid.count(column)
      if count >= index.min_count { partners.push(Partner { product, count, column }) }
    }

    first_strip += pick.strip_count()
  }

  (partners, grid)
}

// Copies a pick's strips from every shelf into the grid.
fn Crossing.join_strips(self, pick: Int, first_strip: Int, edit grid: Grid) {
  strip_count = @picks[pick].strip_count()
  var row = 0
  for number, rows in @shelves {
    if @shelves.get(number + prefetch_distance) is some(later) {
      later.bytes.prefetch(later.bounds[pick])
    }

    bytes = rows.bytes[rows.bounds[pick]..rows.bounds[pick + 1]]
    size = bytes.size / strip_count
    for strip in 0..strip_count {
      grid.strip(first_strip + strip)[row..row + size].copy_from(bytes.chunk(strip, size))
    }

    row += size
  }
}
