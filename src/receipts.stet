// Reads all of the receipts, parsing them on all cores.
import cores
import io
import streams
import system
import ./batch { Batch, BadLine, Parser, byte_order_mark }
import ./names { Names }
import ./shelf { Rack }
import ./stretches { Stretch }
import ./thresholds { Support }

// A batch has to be large beside its own table of names, or merging those would take longer than
// parsing. A file is read a piece at a time, which is still in the cache as it's parsed.
data Sizes { batch_bytes: Size = 16 << 20, piece_bytes: Size = 256 << 10 }

// `products` has the catalog's number for each of the batch's own.
pub data Part { rack: Rack, products: List<u32> }

// `sales` has the number of receipts for each product in the catalog. A product with no lists of
// baskets is rare, and has an upper bound.
pub data Receipts {
  catalog: Names,
  sales: List<u32> = [],
  parts: List<Part> = [],
  count: u32 = 0,
  line_count: Int = 0,
}

// Receipts and each product's sales are counted in 32 bits.
pub data TooManyReceipts {}

pub fn Receipts.new() -> Receipts { Receipts { catalog: Names.new() } }

// Adds the next batch of the input.
pub fn Receipts.add(edit self, take batch: Batch) {
  @count = u32.of(@count + batch.receipt_count) else fail TooManyReceipts {}
  @line_count += batch.line_count
  var products = List<u32>()
  for own_number in 0..batch.names.count() {
    name = batch.names.spelling(own_number)
    product = @catalog.find(name, 0, name.size) else @catalog.add(name)
    @sales.grow_to(@catalog.count(), 0)

    // Only an upper bound can be past the limit on receipts, and that limit is one too.
    @sales[product] = @sales[product].saturating_add(batch.sales[own_number])
    products.push(product)
  }

  @parts.push(Part { rack: take batch.rack, products })
}

// A bad line is passed on as a value, since its number in the whole input is only known once the
// batches before it have been added.
type Parsed = good(Batch) | bad(BadLine)

fn Receipts.add_parsed(edit self, take parsed: Parsed) {
  match take parsed {
    :good(batch) => @add(batch)
    :bad(bad_line) => fail BadLine { ..bad_line, line: @line_count + bad_line.line }
  }
}

// Reads standard input if there's no path. Fails with the first bad line, if there is one.
pub fn read_input(path: Path?, support: Support) -> Receipts {
  name = path else {
    file = io.open_stdin() else return read_stream(io.stdin())
    return if is_large(file.size()) {
      read_file(file, support)
    } else {
      read_stream(file.into_reader())
    }
  }

  reader = io.reader(name)
  if reader.size() is some(size) and is_large(size) {
    read_file(io.open(name), support)
  } else {
    read_stream(reader)
  }
}

// A small file is read as a stream, since one that the system makes up may not have the size it
// gives.
fn is_large(size: Size) -> Bool { size > Sizes {}.piece_bytes }

// Most products are rare, and listing their baskets would be a waste of time and memory. So it
// lists only those that a sample says may be frequent, and counts the rest to make sure. If the
// sample was wrong, it reads the file again. What's added to the file meanwhile is left out.
fn read_file(file: io.File, support: Support, sizes: Sizes = Sizes {}) -> Receipts {
  size = file.size()
  jobs = stretches.all(size, sizes.batch_bytes, cores.count()).map(stretch => [stretch].list())
  if likely_products(file, size, support, sizes) is some(listed) {
    receipts = read_stretches(file, size, jobs, listed, sizes)
    min_count = support.min_count(receipts.count)
    if receipts.sales[listed.count()..].all(sold => sold < min_count) { return receipts }
  }

  read_stretches(file, size, jobs, none, sizes)
}

// Returns none if a sample can't tell, or has a bad line, which may not be the file's first.
fn likely_products(file: io.File, size: Size, support: Support, sizes: Sizes) -> Names? {
  pieces = stretches.sample(size, sizes.piece_bytes)
  if pieces.is_empty() { return none }
  jobs = pieces.chunks(pieces.size.ceil_div(cores.count())).map(chunk => chunk.list())
  sample = read_stretches(file, size, jobs, Names.new(), sizes) catch BadLine(_) { return none }

  // A product that's just frequent is expected this often. There's a margin for products that come
  // in bursts, and four standard deviations for chance.
  expected = match support {
    :receipts(count) => F64(count) * F64(pieces.size * sizes.piece_bytes) / F64(size)
    :share(_) => F64(support.min_count(sample.count))
  }

  least = 0.8 * expected - 4.0 * expected.sqrt()
  if least <= 1.0 { return none }

  var listed = Names.new()
  for product, sold in sample.sales {
    if F64(sold) >= least { _ = listed.add(sample.catalog.spelling(product)) }
  }

  listed
}

// Each job's stretches make a batch. The `listed` products come first in the catalog.
fn read_stretches(
  file: io.File,
  size: Size,
  jobs: [List<Stretch>],
  listed: Names?,
  sizes: Sizes,
) -> Receipts {
  cores.fold(
    jobs,
    :in_order,
    Receipts.new(),
    job => {
      var parser = Parser.new(listed, job.sum(stretch => stretch.end - stretch.start))
      var buffer = List.filled(sizes.piece_bytes, u8(0))
      for stretch in job {
        stretches.parse(file, size, stretch, edit buffer, edit parser) catch BadLine(bad_line) {
          return Parsed.bad(bad_line)
        }
      }

      Parsed.good(parser.into_batch())
    },
    (edit receipts, take parsed) => receipts.add_parsed(parsed),
  )
}

fn read_stream(take reader: io.Reader, sizes: Sizes = Sizes {}) -> Receipts {
  (receipts, _) = cores.fold_stream(
    Input { reader, lines: streams.LineReader.new_batching(system.no_limit, sizes.batch_bytes) },
    Input.next,
    :in_order,
    Receipts.new(),
    text => Parsed.good(Batch.parse(text)) catch bad_line { :bad(bad_line) },
    (edit receipts, take parsed) => receipts.add_parsed(parsed),
  )

  receipts
}

type Input { reader: io.Reader, lines: streams.LineReader }

// Returns some whole lines, or none at the end of the input.
fn Input.next(edit self) -> List<u8>? {
  is_first = @lines.number == 0
  has_more = @lines.next(() => @reader.next()) catch streams.LineTooLong(_) {
    panic("lines have no limit")
  }

  if not has_more { return none }
  text = @lines.take_line_with_ending()
  if is_first and text.strip_prefix(byte_order_mark) is some(rest) { copy rest } else { text }
}
