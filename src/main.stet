// together [OPTIONS] [FILE]
//
// Reads receipts from the named file, or standard input if there's none, and prints what sells
// together.
import cli
import cores
import io
import ./agenda
import ./batch { BadLine }
import ./index { Index }
import ./receipts { TooManyReceipts }
import ./report
import ./suggestions
import ./thresholds { Percent, Positive, Support }

// Finds products that are often bought together. Each line is a receipt, such as: milk*2, rye bread
data Options {
  file: cli.FileOrDash?,
  min_support: Support = :share(Percent.of(0.1)),  // how many receipts, or what share, is frequent
  min_confidence: Percent = Percent.of(20),  // how often a suggestion has to come true
  top: Size = 20,  // how many suggestions to print
  threads: Positive?,  // use at most N threads, in place of one for each core
}

Options is cli.Cli {
  file as "FILE",
  min_support as "-s --min-support N",
  min_confidence as "-c --min-confidence PERCENT",
  top as "-n --top N",
  threads as "-j --threads N"
}

fn main() -> u8 {
  options = cli.read<Options>("together") catch e { return cli.report(e) }
  cores.use_huge_pages()
  if options.threads is some(threads) { cores.at_most(threads) }
  input = receipts.read_input(options.file?.path(), options.min_support) catch e {
    return match e {
      BadLine(bad) => io.report(1, "together: line {bad.line}: {bad.problem.message}")
      TooManyReceipts(_) => io.report(1, "together: there are over {u32.max_value()} receipts")
      io.Error(reason) => io.report(2, "together: {reason}")
    }
  }

  min_count = options.min_support.min_count(input.count)
  index = Index.new(input, min_count)
  combinations = agenda.find_combinations(index, threads: cores.count())
  strongest = suggestions.strongest(index, combinations, options.min_confidence, options.top)
  io.with_stdout(add => report.write(index, combinations, strongest, add)) catch e {
    return io.report(3, "together: the report is incomplete: {e}")
  }

  0
}
