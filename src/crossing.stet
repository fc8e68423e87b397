// The first level of the search, which intersects each root's list of baskets with its mates'.
// Those are dense among the root's baskets, so the results are bitmaps.
//
// It takes a shelf at a time, and does many roots together. It marks an aisle in a word for each
// basket, and then one word gives a root's basket for all of its mates among those.
import cpu/simd
import cpu/simd512
import ./grid { Column, Grid, block_rows }
import ./index { Index, Product }
import ./pairs { Likely }
import ./shelf { Basket, Shelf, aisle_size }

// How many picks or shelves ahead their bytes are fetched.
const prefetch_distance = 8

// A root's mates in one aisle, as the bits of `wanted`. If it has no others, and their counts
// are known, then a basket with fewer than two of them is no use, and the pick `is_choosy`.
data Pick { root: Product, aisle: u32, wanted: u64, is_choosy: Bool }

inline fn Pick.strip_count(self) -> Int { (@wanted.count_ones() + 7) / 8 }

fn picks_for(root: Product, likely: Likely) -> List<Pick> {
  // A grid's columns are matched with the mates by their order.
  require every at in 1..likely.mates.size { likely.mates[at - 1] < likely.mates[at] }

  aisles = likely.mates.chunks_by(mate => mate / aisle_size)
  aisles.map(mates => Pick {
    root,
    aisle: mates[0] / aisle_size,
    wanted: mates.sum(mate => u64(1) << (mate % aisle_size)),
    is_choosy: aisles.size == 1 and likely.counts.size == mates.size,
  })
}

// The most memory that a root takes in a Crossing.
pub fn bytes_for(index: Index, root: Product, likely: Likely) -> Int {
  picks_for(root, likely).sum(pick => {
    pick.strip_count() * index.sales[root] + 8 * index.shelves.size
  })
}

// One shelf's rows. Pick n's strips lie end to end in `bytes[bounds[n]..bounds[n + 1]]`.
type Rows { bounds: List<Size> = [], bytes: List<u8> = [] }

// `picks` are in the order of their aisles, and `picks_of` has their numbers for each root.
pub type Crossing { picks: List<Pick>, picks_of: Map<Product, List<Int>>, shelves: List<Rows> }

pub fn Crossing.new(shelves: [Shelf]) -> Crossing {
  Crossing { picks: [], picks_of: Map(), shelves: List.filled(shelves.size, Rows {}) }
}

// Replaces the earlier roots with these, in the same memory. `likely` has an item for each product.
pub fn Crossing.cross(edit self, shelves: [Shelf], roots: [Product], likely: [Likely]) {
  var picks = roots.flat_map(root => picks_for(root, likely[root]))
  picks.sort_by_int(pick => pick.aisle)
  @picks_of.clear()
  for number, pick in picks { @picks_of.get_or_insert(pick.root, []).push(number) }

  aisles = picks.chunks_by(pick => pick.aisle)
  @shelves.parallel_each((number, edit rows) => rows.cross(shelves[number], aisles))
  @picks = picks
}

fn Rows.cross(edit self, shelf: Shelf, aisles: [[Pick]]) {
  var most_rows = 0, most_bytes = 0
  for picks in aisles {
    for pick in picks {
      most_rows = max(most_rows, shelf.baskets_of(pick.root).size)
      most_bytes += pick.strip_count() * shelf.baskets_of(pick.root).size
    }
  }

  // The slack is for later groups, which are seldom much larger.
  if @bytes.size < most_bytes + block_rows {
    @bytes = []
    @bytes = List.filled(most_bytes + most_bytes / 16 + block_rows, 0)
  }

  @bounds = [0]
  var marks = List.filled(shelf.size, u64(0)), words = List.filled(most_rows + block_rows, u64(0))
  var is_clear = true, end = 0
  for picks in aisles {
    aisle = picks[0].aisle
    var wanted: u64 = 0
    for pick in picks { wanted |= pick.wanted }
    for pick in picks.first_items(prefetch_distance) { shelf.prefetch(pick.root) }
    is_sparse = wanted.count_ones() * shelf.baskets_of(aisle * aisle_size).size < shelf.size / 4
    if is_sparse {
      if not is_clear { marks.fill(0) }
      shelf.flip_marks(aisle, wanted, edit marks)
    } else {
      shelf.mark_aisle(aisle, wanted, edit marks)
    }

    for number, pick in picks {
      if picks.get(number + prefetch_distance) is some(later) { shelf.prefetch(later.root) }
      rows = read_marks(pick, shelf.baskets_of(pick.root), marks, edit words)
      write_strips(words, rows, pick.strip_count(), edit @bytes[end..])
      end += rows * pick.strip_count()
      @bounds.push(end)
    }

    if is_sparse { shelf.flip_marks(aisle, wanted, edit marks) }
    is_clear = is_sparse
  }
}

// Writes a word for each row, with a bit for each of the pick's products. Returns how many it
// wrote.
simd fn read_marks(pick: Pick, baskets: [Basket], marks: [u64], edit words: [u64]) -> Size {
  least_bits = if pick.is_choosy { 2 } else { 0 }
  var rows = 0
  for basket in baskets {
    word = simd.extract_bits(marks[basket], pick.wanted)
    words[rows] = word
    rows += Int(word.count_ones() >= least_bits)
  }

  rows
}

// It writes whole blocks, so it leaves junk after the last strip.
simd fn write_strips(words: [u64], rows: Size, strip_count: Int, edit bytes: [u8]) {
  require words.size >= rows + block_rows, 0 <= strip_count <= 8

  simd512.enable()
  for strip in 0..strip_count {
    for first in 0..rows by block_rows {
      edit block = bytes[strip * rows + first..][..block_rows]
      for k in 0..block_rows { block[k] = u8.wrap(words[first + k] >> (8 * strip)) }
    }
  }
}

// One of a root's mates, which is on `count` of its receipts.
pub data Mate { product: Product, count: u32, column: Column }

// Returns the root's frequent mates, and a grid of its baskets that has their columns. It may
// leave out baskets with fewer than two of them.
pub fn Crossing.grid_of(self, root: Product, likely: Likely, min_count: Int) -> (List<Mate>, Grid) {
  numbers = @picks_of.get(root) else return ([], Grid.new(0, 0))
  pieces = numbers.map(number => @shelves.map(rows => {
    rows.bytes[rows.bounds[number]..rows.bounds[number + 1]]
  }))

  rows = pieces[0].sum(piece => piece.size) / @picks[numbers[0]].strip_count()
  var builder = grid.Builder.new(rows, numbers.sum(number => @picks[number].strip_count()))
  var columns = List<Column>(), first_strip = 0
  for at, number in numbers {
    pick = @picks[number]
    join_strips(pieces[at], pick.strip_count(), edit builder)
    for bit in 0..pick.wanted.count_ones() { columns.push(Column.at(8 * first_strip + bit)) }
    first_strip += pick.strip_count()
  }

  joined = builder.into_grid()
  var mates = List<Mate>()
  for at, column in columns {
    count = likely.counts.get(at) else joined.count(column)
    if count >= min_count {
      mates.push(Mate { product: likely.mates[at], count, column })
    }
  }

  (mates, joined)
}

// Each piece has a shelf's rows of all the strips.
fn join_strips(pieces: [[u8]], strip_count: Int, edit builder: grid.Builder) {
  sizes = pieces.map(piece => piece.size / strip_count)
  for strip in 0..strip_count {
    for number, piece in pieces {
      if pieces.get(number + prefetch_distance) is some(later) {
        size = sizes[number + prefetch_distance]
        for offset in 0..min(size + 63, 256) by 64 { later.prefetch(strip * size + offset) }
      }

      builder.add(piece.chunk(strip, sizes[number]))
    }

    builder.end_strip()
  }
}
