// Parses some whole lines of the input. Each line is a receipt, such as `milk*2, rye bread`.
//
// A batch numbers its products by itself, so that threads can parse batches and share nothing.
import masks
import ./names { Names }
import ./shelf { Delivery, Purchase, Sorter }

const byte_order_mark = '\u{feff}'

pub table Problem | message: LogLine {
  not_utf8        | "a product's name isn't UTF-8"
  unprintable     | "a product's name has a tab, a control character or an invisible mark in it"
  quoted          | "a product's name can't start with a quote"
  no_name         | "a quantity has no product before it"
  bad_quantity    | "expected a number after *"
}

// Lines count from 1, at the start of the batch.
pub data BadLine { line: Int, problem: Problem }

// `sales` has the number of receipts for each of the names.
pub data Batch {
  names: Names,
  sales: List<u32> = [],
  deliveries: List<Delivery> = [],
  line_count: Int = 0,
  receipt_count: Int = 0,
}

// `purchases` has the latest `waiting_lines` lines, which haven't been delivered yet.
pub type Parser {
  batch: Batch,
  purchases: List<Purchase> = [],
  waiting_lines: Size = 0,
  line_has_product: Bool = false,
  sorter: Sorter,
}

pub fn Batch.parse(text: [u8]) -> Batch {
  var parser = Parser.new()
  parser.add(text)
  parser.into_batch()
}

pub fn Parser.new() -> Parser {
  Parser { batch: Batch { names: Names.new() }, sorter: Sorter.new() }
}

pub fn Parser.into_batch(take self) -> Batch {
  @deliver()
  take @batch
}

// Takes whole lines. Only the last line of the input may lack its newline.
pub simd fn Parser.add(edit self, text: [u8]) {
  var start = 0, last_star = -1
  for base in 0..text.size by 64 {
    var marks = marks_at(text, base)
    while marks != 0 {
      at = base + marks.trailing_zeros()
      marks = masks.clear_first_set_bit(marks)
      if text[at] == '*' {
        last_star = at
        continue
      }

      @add_field(text, start, last_star, at)
      if text[at] == '\n' { @end_line() }
      start = at + 1
    }
  }

  if text.last() is some(last) and last != '\n' {
    @add_field(text, start, last_star, text.size)
    @end_line()
  }
}

// Returns a bit for each of the 64 bytes from `base` on that's a comma, a star or a newline.
inline fn marks_at(text: [u8], base: Size) -> u64 {
  if base + 64 <= text.size { return masks.bitmask_x64(k => is_mark(text[base + k])) }
  var marks: u64 = 0
  for k, byte in text[base..] { marks |= u64(Int(is_mark(byte))) << k }
  marks
}

inline fn is_mark(byte: u8) -> Bool { (byte == ',') | (byte == '*') | (byte == '\n') }

inline fn is_blank(byte: u8) -> Bool { byte is ' ' | '\t' | '\r' }

// Adds the product in `text[start..end]` to the current line. It has a quantity if `last_star` is
// in that range.
inline fn Parser.add_field(edit self, text: [u8], start: Int, last_star: Int, end: Int) {
  has_quantity = last_star >= start
  var from = start, to = if has_quantity { last_star } else { end }
  while from < to and is_blank(text[from]) { from += 1 }
  while from < to and is_blank(text[to - 1]) { to -= 1 }
  if has_quantity and not is_quantity(text[last_star + 1..end]) { fail @bad_line(:bad_quantity) }
  if from == to {
    if has_quantity { fail @bad_line(:no_name) }
    return
  }

  product = @batch.names.find(text, from, to) else @add_product(text[from..to])
  @purchases.push(shelf.purchase_of(product))
  @line_has_product = true
}

// A name is checked only the first time that it's seen.
fn Parser.add_product(edit self, name: [u8]) -> u32 {
  if problem_with(name) is some(problem) { fail @bad_line(problem) }
  @batch.sales.push(0)
  @batch.names.add(name)
}

// A line with no products isn't a receipt.
inline fn Parser.end_line(edit self) {
  @batch.line_count += 1
  if not replace(edit @line_has_product, false) { return }
  @batch.receipt_count += 1
  @purchases[@purchases.size - 1] |= shelf.ends_line
  @waiting_lines += 1
  if @waiting_lines == shelf.capacity { @deliver() }
}

fn Parser.deliver(edit self) {
  if @waiting_lines == 0 { return }
  delivery = @sorter.sort(@purchases, @batch.names.count())
  delivery.count_sales(edit @batch.sales)
  @batch.deliveries.push(delivery)
  @purchases.clear()
  @waiting_lines = 0
}

fn Parser.bad_line(self, problem: Problem) -> BadLine {
  BadLine { line: @batch.line_count + 1, problem }
}

// A quote is refused because a CSV file's `"milk, whole"` would otherwise be read as two products.
fn problem_with(name: [u8]) -> Problem? {
  text = name.utf8() else return :not_utf8
  if text.chars.any(c => c.is_unsafe_to_print() or c == byte_order_mark) { return :unprintable }
  if text.starts_with("\"") { :quoted } else { none }
}

// Accepts a count, a weight or a refund, such as 2, 0.75 or -1. Its value is never needed.
fn is_quantity(text: [u8]) -> Bool {
  var digits = 0, points = 0
  for at, byte in text.trim() {
    match byte {
      '0'..='9' => digits += 1
      '.' => points += 1
      '-' if at == 0 => {}
      else => return false
    }
  }

  digits > 0 and points <= 1
}
