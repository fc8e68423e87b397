// Reads all of the receipts, parsing them on all cores.
import cores
import io
import streams
import system
import ./batch { Batch, BadLine }
import ./names { Names }
import ./shelf { Delivery }

// A batch has to be large beside its own table of names, or merging those would take longer than
// parsing.
const default_batch_bytes = 16 << 20

// `products` has the catalog's number for each of the batch's own.
pub data Part { deliveries: List<Delivery>, products: List<u32> }

// `sales` has the number of receipts for each product in the catalog.
pub data Receipts {
  catalog: Names,
  sales: List<u32> = [],
  parts: List<Part> = [],
  count: u32 = 0,
  line_count: Int = 0,
}

// Baskets are numbered and counted in 32 bits.
pub data TooManyReceipts {}

pub fn Receipts.new() -> Receipts { Receipts { catalog: Names.new() } }

// Adds the next batch of the input.
pub fn Receipts.add(edit self, take batch: Batch) {
  @count = u32.of(@count + batch.receipt_count) else fail TooManyReceipts {}
  @line_count += batch.line_count
  var products = List<u32>()
  for own_number in 0..batch.names.count() {
    name = batch.names.spelling(own_number)
    product = @catalog.find(name, 0, name.size) else @catalog.add(name)
    @sales.grow_to(@catalog.count(), 0)
    @sales[product] += batch.sales[own_number]
    products.push(product)
  }

  @parts.push(Part { deliveries: take batch.deliveries, products })
}

// A bad line is passed on as a value, since its number in the whole input is only known once the
// batches before it have been added.
type Parsed = good(Batch) | bad(BadLine)

// Fails with the first bad line, if there is one.
pub fn read_all(take reader: io.Reader, batch_bytes: Size = default_batch_bytes) -> Receipts {
  (receipts, _) = cores.fold_stream(
    Input { reader, lines: streams.LineReader.new_batching(system.no_limit, batch_bytes) },
    Input.next,
    :in_order,
    Receipts.new(),
    text => Parsed.good(Batch.parse(text)) catch bad_line { :bad(bad_line) },
    (edit receipts, take parsed) => match take parsed {
      :good(batch) => receipts.add(batch)
      :bad(bad_line) => fail BadLine { ..bad_line, line: receipts.line_count + bad_line.line }
    },
  )

  receipts
}

type Input { reader: io.Reader, lines: streams.LineReader }

// Returns some whole lines, or none at the end of the input.
fn Input.next(edit self) -> List<u8>? {
  is_first = @lines.number == 0
  has_more = @lines.next(() => @reader.next()) catch streams.LineTooLong(_) {
    panic("lines have no limit")
  }

  if not has_more { return none }
  text = @lines.take_line_with_ending()
  if is_first and text.strip_prefix("\u{feff}") is some(rest) { copy rest } else { text }
}
