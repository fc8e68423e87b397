// together [OPTIONS] [FILE]
//
// Reads receipts from the named file, or standard input if there's none, and prints what sells
// together.
import cli
import cores
import io
import ./batch { BadLine }
import ./receipts { TooManyReceipts }

type Threads = Int where it >= 1

// Finds products that are often bought together. Each line is a receipt, such as: milk*2, rye bread
data Options {
  file: cli.FileOrDash?,
  threads: Threads?,  // use at most N threads, in place of one for each core
}

Options is cli.Cli { file as "FILE", threads as "-j --threads N" }

fn main() -> u8 {
  options = cli.read<Options>("together") catch e { return cli.report(e) }
  if options.threads is some(threads) { cores.at_most(threads) }
  input = receipts.read_all(io.reader_or_stdin(options.file?.path())) catch e {
    return match e {
      BadLine(bad) => io.report(1, "together: line {bad.line}: {bad.problem.message}")
      TooManyReceipts(_) => io.report(1, "together: there are over {u32.max_value()} receipts")
      io.Error(reason) => io.report(2, "together: {reason}")
    }
  }

  Console.print("{Int(input.count).with_noun("receipt", "receipts")}")
  0
}
