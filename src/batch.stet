// Parses some whole lines of the input. Each line is a receipt, such as `milk*2, rye bread`.
//
// A batch numbers its products by itself, so that threads can parse batches and share nothing.
import ./names { Names }
import ./shelf { Rack }
import ./sorter { Purchase, Sorter, ends_line, nothing, purchase_of }
import ./tokens { Scanner }

// A name can't have this character. At the start of a file, it's a mark that's ignored.
const byte_order_char = '\u{feff}'
pub const byte_order_mark = "{byte_order_char}"

const blanks = ascii_set(" \t\r")
const blanks_and_commas = ascii_set(" \t\r,")

pub table Problem | message: LogLine {
  not_utf8        | "a product's name isn't UTF-8"
  unprintable     | "a product's name has a tab, a control character or an invisible mark in it"
  quoted          | "a product's name can't start with a quote"
  no_name         | "a quantity has no product before it"
  bad_quantity    | "expected a number after *"
}

// Lines count from 1, at the start of the batch.
pub data BadLine { line: Int, problem: Problem }

// `sales` has the number of receipts for each of the names, or of purchases if it isn't listed.
pub data Batch {
  names: Names,
  sales: List<u32> = [],
  rack: Rack = Rack.new(),
  line_count: Int = 0,
  receipt_count: Int = 0,
}

// The sorter has the latest `waiting_lines` lines, which haven't been delivered yet. A line with
// no products isn't a receipt, though it does get an empty basket. `given` is all of its text.
pub type Parser {
  batch: Batch,
  waiting_lines: Size = 0,
  empty_lines: Size = 0,
  expected_bytes: Size,
  given_bytes: Size = 0,
  pub readonly given: ProofOnly<List<u8>> = proof_only([]),
  scanner: Scanner,
  sorter: Sorter,
}

pub fn Batch.parse(text: [u8]) -> Batch {
  var parser = Parser.new(none, text.size)
  parser.add(text)
  parser.into_batch()
}

// Only the `listed` products get lists of baskets, or with none, all do. `expected_bytes` is about
// how much text it will be given.
pub fn Parser.new(listed: Names?, expected_bytes: Size) -> Parser {
  known = listed else Names.new()
  Parser {
    batch: Batch { names: known, sales: List.filled(known.count(), 0) },
    expected_bytes,
    scanner: Scanner.new(),
    sorter: Sorter.new(listed.map(each => u32(each.count()))),
  }
}

pub fn Parser.into_batch(take self) -> Batch {
  @deliver()
  @batch.receipt_count = @batch.line_count - @empty_lines
  take @batch
}

// Takes whole lines. Only the last line of the input may lack its newline.
pub fn Parser.add(edit self, text: [u8]) {
  claim @given == old @given + text

  @given = proof_only(@given + text)
  var at = 0
  while at < text.size {
    rest = text[at..]
    if rest.first_items(tokens.window_bytes - 1).find_last('\n') is some(newline) {
      @add_lines(rest[..newline + 1])
      at += newline + 1
      @given_bytes += newline + 1
    } else {
      (line, _) = rest.cut('\n')
      @add_line(line)
      at += line.size + 1
      @given_bytes += line.size + 1
    }
  }
}

// The plain way, for a line that the scanner can't take. It has no newline.
fn Parser.add_line(edit self, line: [u8]) {
  var start = 0, purchases = List<Purchase>()
  while start <= line.size {
    end = start + line[start..].find_or_end(',')
    purchase = @read_field(line, start, end) catch problem {
      fail BadLine { line: @batch.line_count + 1, problem }
    }

    purchases.push(if end == line.size { purchase | ends_line } else { purchase })
    start = end + 1
  }

  @empty_lines += Int(starts_empty_line(line))
  @start_lines(1)
  @sorter.add(purchases, @batch.sales.size)
}

// The scanner knows most tokens, and only the fields with the others are read.
fn Parser.add_lines(edit self, lines: [u8]) {
  @scanner.scan(lines)
  var done = 0
  for number in 0..@scanner.unknown_count {
    token = @scanner.unknown(number)
    if token < done { continue }
    field = @scanner.field_around(token)
    @learn(lines, field) catch problem {
      earlier_lines = lines[..field.start].count(byte => byte == '\n')
      fail BadLine { line: @batch.line_count + earlier_lines + 1, problem }
    }

    done = field.end
  }

  @start_lines(@scanner.line_count)
  @sorter.add(@scanner.purchases(), @batch.sales.size)
}

// A name and a quantity mean the same in any field, but the pieces of a name with a star don't. A
// blank is never remembered, so each one comes here, where an empty line or a missing name shows.
inline fn Parser.learn(edit self, lines: [u8], field: tokens.Field) {
  purchase = @read_field(lines, field.start, field.stop)
  for token in field.first..field.end {
    meaning = if token == field.first { purchase } else { nothing }
    @scanner.set(token, meaning)
    if purchase != nothing and field.end - field.first <= 2 { @scanner.remember(token, meaning) }
  }

  if purchase == nothing and (field.start == 0 or lines[field.start - 1] == '\n') {
    @empty_lines += Int(starts_empty_line(lines[field.start..]))
  }
}

fn starts_empty_line(text: [u8]) -> Bool {
  text.get(text.skip(0, blanks_and_commas)) is none | some('\n')
}

// Reads the field `text[start..end]`.
inline fn Parser.read_field(edit self, text: [u8], start: Int, end: Int) -> Purchase {
  star = text[start..end].find_last('*')
  var from = start, to = if star is some(offset) { start + offset } else { end }
  if star is not none and not is_quantity(text[to + 1..end]) { fail Problem.bad_quantity }
  while from < to and blanks.has(text[from]) { from += 1 }
  while from < to and blanks.has(text[to - 1]) { to -= 1 }
  if from == to {
    if star is not none { fail Problem.no_name }
    return nothing
  }

  purchase_of(@batch.names.find(text, from, to) else @add_product(text[from..to]))
}

// A name is checked only the first time that it's seen.
fn Parser.add_product(edit self, name: [u8]) -> u32 {
  if problem_with(name) is some(problem) { fail problem }
  @batch.sales.push(0)
  @batch.names.add(name)
}

// Counts some lines that are about to be added, and starts a new shelf unless they fit.
fn Parser.start_lines(edit self, lines: Size) {
  if @waiting_lines + lines > shelf.capacity {
    is_first = @waiting_lines == @batch.line_count
    @deliver()
    if is_first { @batch.rack.expect_growth(@expected_bytes / @given_bytes) }
  }

  @waiting_lines += lines
  @batch.line_count += lines
}

fn Parser.deliver(edit self) {
  if @waiting_lines == 0 { return }
  @sorter.deliver(edit @batch.sales, edit @batch.rack)
  @waiting_lines = 0
}

// A quote is refused because a CSV file's `"milk, whole"` would otherwise be read as two products.
fn problem_with(name: [u8]) -> Problem? {
  text = name.utf8() else return :not_utf8
  if text.chars.any(c => c.is_unsafe_to_print() or c == byte_order_char) { return :unprintable }
  if text.starts_with("\"") { :quoted } else { none }
}

// Accepts a count, a weight or a refund, such as 2, 0.75 or -1. Its value is never needed.
fn is_quantity(text: [u8]) -> Bool {
  var digits = 0, points = 0
  for at, byte in text.trim() {
    match byte {
      '0'..='9' => digits += 1
      '.' => points += 1
      '-' if at == 0 => {}
      else => return false
    }
  }

  digits > 0 and points <= 1
}
