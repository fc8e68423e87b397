part of stretches

// However a file is covered, its stretches' lines make up its whole text, once and in order.
pub proof fn each_line_is_read_once(text: [u8], stretches: [Stretch], lines: [List<u8>]) {
  require covers(stretches, text.size), lines.size == stretches.size
  require every at, stretch in stretches { stretch.has_lines(text, lines[at]) }
  claim lines.flat_map(each => each) == without_mark(text)

  lines_join(text, stretches, lines, text.size)
}

proof fn lines_join(text: [u8], stretches: [Stretch], lines: [List<u8>], end: Int) {
  require covers(stretches, end), lines.size == stretches.size
  require every at, stretch in stretches { stretch.has_lines(text, lines[at]) }
  claim lines.flat_map(each => each) == lines_before(text, end)

  if stretches.last() is some(last) {
    lines_join(text, stretches[..stretches.size - 1], lines[..lines.size - 1], last.start)
  }
}

// A mark has no newline in it, so it's all in the first piece.
proof fn pieces_join(text: [u8], at: Int, end: Int) {
  require 0 <= at <= end <= text.size, is_between_lines(text, at)
  claim without_mark(text[..end])
    == without_mark(text[..at]) + if at == 0 { without_mark(text[at..end]) } else { text[at..end] }
}
