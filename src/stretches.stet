// Divides a file into stretches that can be read apart, though lines cross their ends.
import io
import ./batch { Parser }

// A stretch's text is never in memory at once, so it can be large.
const most_bytes = 512 << 20

// A sample has this fraction of a file.
const sample_ratio = 128

pub const byte_order_mark = "\u{feff}"

// The lines that start at these offsets of a file.
pub data Stretch { start: Size, end: Size }

// Covers the file. The stretches get shorter toward its end, so that the threads finish together.
pub fn all(file_size: Size, least: Size, threads: Int) -> List<Stretch> {
  var stretches = List<Stretch>(), start = 0
  while start < file_size {
    share = ((file_size - start) / (2 * threads)).clamp(least, most_bytes)
    stretches.push(Stretch { start, end: min(start + share, file_size) })
    start += share
  }

  stretches
}

// Spreads short stretches evenly over the file. A small file gets none.
pub fn sample(file_size: Size, bytes_each: Size) -> List<Stretch> {
  step = sample_ratio * bytes_each
  List.filled_by(file_size / step, n => Stretch { start: n * step, end: n * step + bytes_each })
}

// Gives the parser a stretch's lines, a buffer at a time. The buffer grows if a line is longer.
pub fn parse(
  file: io.File,
  file_size: Size,
  stretch: Stretch,
  edit buffer: List<u8>,
  edit parser: Parser,
) {
  var at = first_line_of(file, stretch, edit buffer)
  while at < stretch.end {
    size = min(buffer.size, file_size - at)
    read_exactly(file, at, edit buffer[..size])

    // The line that's cut off is read again with the next piece.
    last_start = min(stretch.end - 1 - at, size)
    end = if buffer[last_start..size].find('\n') is some(newline) {
      last_start + newline + 1
    } else if at + size == file_size {
      size
    } else if buffer[..size].find_last('\n') is some(newline) {
      newline + 1
    } else {
      buffer.grow_to(2 * buffer.size, 0)
      continue
    }

    lines = buffer[..end]
    parser.add(if at == 0 { lines.strip_prefix(byte_order_mark) else lines } else { lines })
    at += end
  }
}

// Returns where the stretch's first line starts, or the stretch's end if it has none.
fn first_line_of(file: io.File, stretch: Stretch, edit buffer: [u8]) -> Int {
  if stretch.start == 0 { return 0 }
  for at in stretch.start - 1..stretch.end by buffer.size {
    size = min(buffer.size, stretch.end - at)
    read_exactly(file, at, edit buffer[..size])
    if buffer[..size].find('\n') is some(newline) { return at + newline + 1 }
  }

  stretch.end
}

// A file that has become shorter fails as it does for an `io.Reader`.
fn read_exactly(file: io.File, at: Int, edit into: [u8]) {
  if file.read_at(at, edit into) < into.size { fail file.error(:busy) }
}
