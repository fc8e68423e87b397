// Reads all of the receipts, parsing them on all cores.
import cores
import io
import streams
import system
import ./batch { Batch, BadLine, Parser }
import ./names { Names }
import ./shelf { Delivery }

// A batch has to be large beside its own table of names, or merging those would take longer than
// parsing.
const default_batch_bytes = 16 << 20

// A file's batches take no memory for their text, so they can be far larger.
const most_file_batch_bytes = 512 << 20

// A file is read this much at a time, which is still in the cache as it's parsed.
const default_piece_bytes = 256 << 10

const byte_order_mark = "\u{feff}"

// `products` has the catalog's number for each of the batch's own.
pub data Part { deliveries: List<Delivery>, products: List<u32> }

// `sales` has the number of receipts for each product in the catalog.
pub data Receipts {
  catalog: Names,
  sales: List<u32> = [],
  parts: List<Part> = [],
  count: u32 = 0,
  line_count: Int = 0,
}

// Baskets are numbered and counted in 32 bits.
pub data TooManyReceipts {}

pub fn Receipts.new() -> Receipts { Receipts { catalog: Names.new() } }

// Adds the next batch of the input.
pub fn Receipts.add(edit self, take batch: Batch) {
  @count = u32.of(@count + batch.receipt_count) else fail TooManyReceipts {}
  @line_count += batch.line_count
  var products = List<u32>()
  for own_number in 0..batch.names.count() {
    name = batch.names.spelling(own_number)
    product = @catalog.find(name, 0, name.size) else @catalog.add(name)
    @sales.grow_to(@catalog.count(), 0)
    @sales[product] += batch.sales[own_number]
    products.push(product)
  }

  @parts.push(Part { deliveries: take batch.deliveries, products })
}

// A bad line is passed on as a value, since its number in the whole input is only known once the
// batches before it have been added.
type Parsed = good(Batch) | bad(BadLine)

fn Receipts.add_parsed(edit self, take parsed: Parsed) {
  match take parsed {
    :good(batch) => @add(batch)
    :bad(bad_line) => fail BadLine { ..bad_line, line: @line_count + bad_line.line }
  }
}

// Reads standard input if there's no path. Fails with the first bad line, if there is one.
pub fn read_input(path: Path?) -> Receipts {
  name = path else {
    return if io.open_stdin() is some(file) { read_file(file) } else { read_stream(io.stdin()) }
  }

  reader = io.reader(name)
  is_large_file = reader.size() is some(size) and size > default_piece_bytes
  if is_large_file { read_file(io.open(name)) } else { read_stream(reader) }
}

// The lines that start at these offsets of a file.
data Stretch { start: Size, end: Size }

// Each core reads its own stretches. What's added to the file meanwhile is left out.
fn read_file(
  file: io.File,
  least_batch_bytes: Size = default_batch_bytes,
  piece_bytes: Size = default_piece_bytes,
) -> Receipts {
  size = file.size()
  cores.fold(
    stretches_of(size, least_batch_bytes, cores.count()),
    :in_order,
    Receipts.new(),
    stretch => Parsed.good(read_stretch(file, size, stretch, piece_bytes)) catch BadLine(bad_line) {
      :bad(bad_line)
    },
    (edit receipts, take parsed) => receipts.add_parsed(parsed),
  )
}

// They get shorter toward the end, so that the threads finish together.
fn stretches_of(file_size: Size, least: Size, threads: Int) -> List<Stretch> {
  var stretches = List<Stretch>(), start = 0
  while start < file_size {
    share = ((file_size - start) / (2 * threads)).clamp(least, most_file_batch_bytes)
    stretches.push(Stretch { start, end: min(start + share, file_size) })
    start += share
  }

  stretches
}

fn read_stretch(file: io.File, file_size: Size, stretch: Stretch, piece_bytes: Size) -> Batch {
  var parser = Parser.new(), buffer = List.filled(piece_bytes, u8(0))
  var at = first_line_of(file, stretch, edit buffer)
  while at < stretch.end {
    size = min(buffer.size, file_size - at)
    read_exactly(file, at, edit buffer[..size])

    // The line that's cut off is read again with the next piece.
    last_start = min(stretch.end - 1 - at, size)
    end = if buffer[last_start..size].find('\n') is some(newline) {
      last_start + newline + 1
    } else if at + size == file_size {
      size
    } else if buffer[..size].find_last('\n') is some(newline) {
      newline + 1
    } else {
      buffer.grow_to(2 * buffer.size, 0)
      continue
    }

    lines = buffer[..end]
    parser.add(if at == 0 { lines.strip_prefix(byte_order_mark) else lines } else { lines })
    at += end
  }

  parser.into_batch()
}

// Returns where the stretch's first line starts, or the stretch's end if it has none.
fn first_line_of(file: io.File, stretch: Stretch, edit buffer: [u8]) -> Int {
  if stretch.start == 0 { return 0 }
  for at in stretch.start - 1..stretch.end by buffer.size {
    size = min(buffer.size, stretch.end - at)
    read_exactly(file, at, edit buffer[..size])
    if buffer[..size].find('\n') is some(newline) { return at + newline + 1 }
  }

  stretch.end
}

// A file that has become shorter fails as it does for an `io.Reader`.
fn read_exactly(file: io.File, at: Int, edit into: [u8]) {
  if file.read_at(at, edit into) < into.size { fail file.error(:busy) }
}

fn read_stream(take reader: io.Reader, batch_bytes: Size = default_batch_bytes) -> Receipts {
  (receipts, _) = cores.fold_stream(
    Input { reader, lines: streams.LineReader.new_batching(system.no_limit, batch_bytes) },
    Input.next,
    :in_order,
    Receipts.new(),
    text => Parsed.good(Batch.parse(text)) catch bad_line { :bad(bad_line) },
    (edit receipts, take parsed) => receipts.add_parsed(parsed),
  )

  receipts
}

type Input { reader: io.Reader, lines: streams.LineReader }

// Returns some whole lines, or none at the end of the input.
fn Input.next(edit self) -> List<u8>? {
  is_first = @lines.number == 0
  has_more = @lines.next(() => @reader.next()) catch streams.LineTooLong(_) {
    panic("lines have no limit")
  }

  if not has_more { return none }
  text = @lines.take_line_with_ending()
  if is_first and text.strip_prefix(byte_order_mark) is some(rest) { copy rest } else { text }
}
