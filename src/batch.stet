// Parses some whole lines of the input. Each line is a receipt, such as `milk*2, rye bread`.
//
// A batch numbers its products by itself, so that threads can parse batches and share nothing.
import masks
import ./names { Names }

const byte_order_mark = '\u{feff}'

pub table Problem | message: LogLine {
  not_utf8        | "a product's name isn't UTF-8"
  unprintable     | "a product's name has a tab, a control character or an invisible mark in it"
  quoted          | "a product's name can't start with a quote"
  no_name         | "a quantity has no product before it"
  bad_quantity    | "expected a number after *"
}

// Lines count from 1, at the start of the batch.
pub data BadLine { line: Int, problem: Problem }

// `last_line` is the latest line that has the product, so that a repeat on that line is noticed.
data Sales { receipts: u32 = 0, last_line: u32 = 0 }

// Receipt r has the products `entries[bounds[r]..bounds[r + 1]]`, each of them once.
pub type Batch {
  pub readonly names: Names,
  pub readonly line_count: u32 = 0,
  sales: List<Sales> = [],
  entries: List<u32> = [],
  bounds: List<u32> = [0],
}

pub fn Batch.receipt_count(self) -> Int { @bounds.size - 1 }

pub inline fn Batch.receipt(self, number: Int) -> [u32] {
  @entries[@bounds[number]..@bounds[number + 1]]
}

pub fn Batch.receipts_with(self, product: Int) -> u32 { @sales[product].receipts }

// Frees the names, and any spare room. Every batch is kept until the input ends, so those would add
// up to gigabytes.
pub fn Batch.keep_only_numbers(edit self) {
  @names = Names.new()
  @entries.shrink_to_fit()
}

pub simd fn Batch.parse(text: [u8]) -> Batch {
  var batch = Batch { names: Names.new() }, start = 0, last_star = -1
  for base in 0..text.size by 64 {
    var marks = marks_at(text, base)
    while marks != 0 {
      at = base + marks.trailing_zeros()
      marks = masks.clear_first_set_bit(marks)
      if text[at] == '*' {
        last_star = at
        continue
      }

      batch.add_field(text, start, last_star, at)
      if text[at] == '\n' { batch.end_line() }
      start = at + 1
    }
  }

  if text.last() is some(last) and last != '\n' {
    batch.add_field(text, start, last_star, text.size)
    batch.end_line()
  }

  batch
}

// Returns a bit for each of the 64 bytes from `base` on that's a comma, a star or a newline.
inline fn marks_at(text: [u8], base: Size) -> u64 {
  if base + 64 <= text.size { return masks.bitmask_x64(k => is_mark(text[base + k])) }
  var marks: u64 = 0
  for k, byte in text[base..] { marks |= u64(Int(is_mark(byte))) << k }
  marks
}

inline fn is_mark(byte: u8) -> Bool { (byte == ',') | (byte == '*') | (byte == '\n') }

inline fn is_blank(byte: u8) -> Bool { byte is ' ' | '\t' | '\r' }

// Adds the product in `text[start..end]` to the current line. It has a quantity if `last_star` is
// in that range.
inline fn Batch.add_field(edit self, text: [u8], start: Int, last_star: Int, end: Int) {
  has_quantity = last_star >= start
  var from = start, to = if has_quantity { last_star } else { end }
  while from < to and is_blank(text[from]) { from += 1 }
  while from < to and is_blank(text[to - 1]) { to -= 1 }
  if has_quantity and not is_quantity(text[last_star + 1..end]) { fail @bad_line(:bad_quantity) }
  if from == to {
    if has_quantity { fail @bad_line(:no_name) }
    return
  }

  product = @names.find(text, from, to) else @add_product(text[from..to])
  line = @line_count + 1
  edit sales = @sales[product]
  if sales.last_line == line { return }
  sales = Sales { receipts: sales.receipts + 1, last_line: line }
  @entries.push(product)
}

// A name is checked only the first time that it's seen.
fn Batch.add_product(edit self, name: [u8]) -> u32 {
  if problem_with(name) is some(problem) { fail @bad_line(problem) }
  @sales.push(Sales {})
  @names.add(name)
}

// A line with no products isn't a receipt.
inline fn Batch.end_line(edit self) {
  @line_count += 1
  if @entries.size > @bounds[@bounds.size - 1] { @bounds.push(u32(@entries.size)) }
}

fn Batch.bad_line(self, problem: Problem) -> BadLine {
  BadLine { line: Int(@line_count) + 1, problem }
}

// A quote is refused because a CSV file's `"milk, whole"` would otherwise be read as two products.
fn problem_with(name: [u8]) -> Problem? {
  text = name.utf8() else return :not_utf8
  if text.chars.any(c => c.is_unsafe_to_print() or c == byte_order_mark) { return :unprintable }
  if text.starts_with("\"") { :quoted } else { none }
}

// Accepts a count, a weight or a refund, such as 2, 0.75 or -1. Its value is never needed.
fn is_quantity(text: [u8]) -> Bool {
  var digits = 0, points = 0
  for at, byte in text.trim() {
    match byte {
      '0'..='9' => digits += 1
      '.' => points += 1
      '-' if at == 0 => {}
      else => return false
    }
  }

  digits > 0 and points <= 1
}
