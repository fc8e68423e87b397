// The products that a buyer asks about, or hides. Their names are read as a receipt's are.
import system
import ./batch { BadLine, Batch, byte_order_mark }

// It has each name once, in order of first mention.
pub type Range { names: Set<Text> = Set() }

pub data NoNames {}

pub fn Range.new() -> Range { Range {} }

pub fn Range.list(self) -> List<Text> { @names.keys() }

// Only commas come between an option's names, so a line end is a control character in one. An
// argument comes with its bytes that aren't UTF-8 escaped, so they're put back to be checked.
pub fn Range.add_option(edit self, text: Str) {
  if text.has('\n') { fail BadLine { line: 1, problem: :unprintable } }
  @add_lines(system.raw_name_bytes(text))
}

pub fn Range.add_file(edit self, text: [u8]) {
  @add_lines(text.strip_prefix(byte_order_mark) else text)
}

fn Range.add_lines(edit self, text: [u8]) {
  batch = Batch.parse(text)
  if batch.names.count() == 0 { fail NoNames {} }
  for number in 0..batch.names.count() { @names.add(batch.names.spelling(number).utf8_lossy()) }
}
