// Divides a file into stretches that can be read apart, though lines cross their ends.
import io
import ./batch { Parser, byte_order_mark }

part proofs/stretches

// A stretch's text is never in memory at once, so it can be large.
const most_bytes = 512 << 20

// A sample has this fraction of a file.
const sample_ratio = 128

// The lines that start at these offsets of a file.
pub data Stretch { start: Size, end: Size } where start <= end

// The first start of a line from `at` on, or else the end of the text.
spec fn line_from(text: [u8], at: Int) -> Int {
  decreases text.size - at
  claim min(at, text.size) <= result <= text.size and is_between_lines(text, result)
  claim every later in max(at, 0)..result { not is_between_lines(text, later) }

  if at <= 0 { return 0 }
  if at >= text.size { return text.size }
  if is_between_lines(text, at) { at } else { line_from(text, at + 1) }
}

spec fn is_between_lines(text: [u8], at: Int) -> Bool {
  at == 0 or at == text.size or (0 < at < text.size and text[at - 1] == '\n')
}

spec fn without_mark(text: [u8]) -> [u8] { text.strip_prefix(byte_order_mark) else text }

// The lines that start before `end`, without any byte-order mark.
spec fn lines_before(text: [u8], end: Int) -> [u8] { without_mark(text[..line_from(text, end)]) }

// `lines` are just what the stretch adds to the lines before it.
spec fn Stretch.has_lines(self, text: [u8], lines: [u8]) -> Bool {
  lines_before(text, @start) + lines == lines_before(text, @end)
}

// The stretches lie end to end, from 0 up to `size`.
pub spec fn covers(stretches: [Stretch], size: Int) -> Bool {
  last = stretches.last() else return size == 0
  last.end == size and covers(stretches[..stretches.size - 1], last.start)
}

// The stretches get shorter toward its end, so that the threads finish together.
pub fn all(file_size: Size, least: Size, threads: Int) -> List<Stretch> {
  claim covers(result, file_size)

  var stretches = List<Stretch>(), start = 0
  while start < file_size {
    invariant covers(stretches, min(start, file_size))

    share = ((file_size - start) / (2 * threads)).clamp(least, most_bytes)
    stretches.push(Stretch { start, end: min(start + share, file_size) })
    start += share
  }

  stretches
}

// Spreads short stretches evenly over the file. A small file gets none.
pub fn sample(file_size: Size, bytes_each: Size) -> List<Stretch> {
  step = sample_ratio * bytes_each
  List.filled_by(file_size / step, n => Stretch { start: n * step, end: n * step + bytes_each })
}

// Gives the parser a stretch's lines, a buffer at a time. The buffer grows if a line is longer.
pub fn parse(
  file: io.File,
  file_size: Size,
  stretch: Stretch,
  edit buffer: List<u8>,
  edit parser: Parser,
) {
  claim never uses files except [files.read]
  claim every text: List<u8> {
    if succeeds
        and io.holds(file.name, text)
        and text.size == file_size
        and stretch.end <= file_size {
      (old parser.given).is_prefix_of(parser.given)
        and stretch.has_lines(text, parser.given[old parser.given.size..])
    }
  }

  var at = first_line_of(file, stretch, edit buffer)
  while at < stretch.end {
    invariant 0 <= at and (old parser.given).is_prefix_of(parser.given)
    invariant every text: List<u8> {
      if io.holds(file.name, text) and text.size == file_size and stretch.end <= file_size {
        at <= line_from(text, stretch.end)
          and (at >= stretch.end or is_between_lines(text, at))
          and lines_before(text, stretch.start) + parser.given[old parser.given.size..]
            == lines_before(text, at)
      }
    }

    size = min(buffer.size, file_size - at)
    read_exactly(file, at, edit buffer[..size])

    prove every text: List<u8> {
      if io.holds(file.name, text) {
        every i in at..at + size { text[i] == buffer[i - at] }
      }
    }

    // The line that's cut off is read again with the next piece.
    last_start = min(stretch.end - 1 - at, size)
    prove every i in last_start..size { buffer[i] == buffer[last_start..size][i - last_start] }
    end = if buffer[last_start..size].find('\n') is some(newline) {
      last_start + newline + 1
    } else if at + size == file_size {
      size
    } else if buffer[..size].find_last('\n') is some(newline) {
      newline + 1
    } else {
      buffer.grow_to(2 * buffer.size, 0)
      continue
    }

    lines = buffer[..end]
    prove every text: List<u8> {
      if io.holds(file.name, text) and text.size == file_size and stretch.end <= file_size {
        at + end <= line_from(text, stretch.end)
          and is_between_lines(text, at + end)
          and lines == text[at..at + end]
      }
    }

    prove every text: List<u8> {
      if io.holds(file.name, text) and text.size == file_size and stretch.end <= file_size {
        lines_before(text, at + end)
          == lines_before(text, at) + if at == 0 { without_mark(lines) } else { lines }
      }
    } by {
      pieces_join(text, at, at + end)
    }

    parser.add(if at == 0 { lines.strip_prefix(byte_order_mark) else lines } else { lines })
    at += end
  }
}

// Returns where the stretch's first line starts, or the stretch's end if it has none.
fn first_line_of(file: io.File, stretch: Stretch, edit buffer: [u8]) -> Int {
  claim every text: List<u8> {
    if succeeds and io.holds(file.name, text) and stretch.end <= text.size {
      result == min(line_from(text, stretch.start), stretch.end)
    }
  }

  if stretch.start == 0 { return 0 }
  for at in stretch.start - 1..stretch.end by buffer.size {
    invariant every text: List<u8> {
      if io.holds(file.name, text) and stretch.end <= text.size {
        line_from(text, stretch.start) >= min(at + 1, stretch.end)
      }
    }

    size = min(buffer.size, stretch.end - at)
    read_exactly(file, at, edit buffer[..size])
    prove every text: List<u8> {
      if io.holds(file.name, text) {
        every i in 0..size {
          if buffer[i] == '\n' { is_between_lines(text, at + i + 1) }
        }
      }
    }

    prove every text: List<u8> {
      if io.holds(file.name, text) {
        every i in at..at + size { text[i] == buffer[..size][i - at] }
      }
    }

    if buffer[..size].find('\n') is some(newline) { return at + newline + 1 }
  }

  stretch.end
}

// A file that has become shorter fails as it does for an `io.Reader`.
fn read_exactly(file: io.File, at: Int, edit into: [u8]) {
  claim every text: List<u8> {
    if succeeds and io.holds(file.name, text) and into.size > 0 {
      0 <= at <= text.size - into.size and into == text[at..at + into.size]
    }
  }

  if file.read_at(at, edit into) < into.size { fail file.error(:busy) }
}
