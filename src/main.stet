// together [OPTIONS] [FILE]
//
// Reads receipts from the named file, or standard input if there's none, and prints what sells
// together. With --about or --range, it prints what goes with each of the products that they name.
import cli
import cores
import io
import system
import ./agenda
import ./batch { BadLine }
import ./excerpts { TooLarge }
import ./index { Index }
import ./range { NoNames, Range }
import ./receipts { Receipts, TooManyReceipts }
import ./report
import ./sections
import ./suggestions
import ./thresholds { Percent, Positive, Support }

const default_support = Support.share(Percent.of(0.1))

// A section with more than this many is refused.
const most_combinations = 2_000_000

// Finds products that are often bought together. Each line is a receipt, such as: milk*2, rye bread
data Options {
  file: cli.FileOrDash?,
  about: List<Text>,      // report on each of these products, with commas between them
  range: List<cli.File>,  // the same, for the products that a file names
  hide: List<Text>,       // leave these products out of the report, with commas between them

  // how many receipts, or what share, is frequent (0.1% by default). For a named product, a share
  // is of its own receipts (5%, and at least 10, by default)
  min_support: Support?,
  min_confidence: Percent = Percent.of(20),  // how often a suggestion has to come true
  top: Size = 20,                            // how many suggestions to print
  threads: Positive?,                        // use at most N threads, in place of one for each core
}

Options is cli.Cli {
  file as "FILE",
  about as "--about NAMES",
  range as "--range FILE",
  hide as "--hide NAMES",
  min_support as "-s --min-support N",
  min_confidence as "-c --min-confidence PERCENT",
  top as "-n --top N",
  threads as "-j --threads N"
}

data BadNames { message: LogLine }

// Takes a value for each time that the option was given.
fn products_in(option: LogLine, values: [Text]) -> Range {
  var named = Range.new()
  for names in values {
    named.add_option(names) catch e {
      fail match e {
        BadLine(bad) => BadNames { message: "{option}: {bad.problem.message}" }
        NoNames(_) => BadNames { message: "{option}: no product is named" }
      }
    }
  }

  named
}

// There are none only if neither option was given.
fn named_products(options: Options) -> List<Text> {
  var named = products_in("--about", options.about)
  for file in options.range {
    named.add_file(io.reader(file.path()).read_all()) catch e {
      reason: LogLine = match e {
        BadLine(bad) => "{file}: line {bad.line}: {bad.problem.message}"
        NoNames(_) => "{file}: no product is named"
        io.Error(error) => "{error}"
      }

      fail BadNames { message: "--range {reason}" }
    }
  }

  named.list()
}

fn hidden_products(options: Options, named: [Text]) -> Set<Text> {
  hidden = Set.of(products_in("--hide", options.hide).list())
  if named.first_where(name => hidden.has(name)) is some(name) {
    fail BadNames {
      message: "--hide: {system.unquoted_line(name)} is named by --about or --range too",
    }
  }

  hidden
}

fn main() -> u8 {
  options = cli.read<Options>("together") catch e { return cli.report(e) }
  cores.use_huge_pages()
  if options.threads is some(threads) { cores.at_most(threads) }
  names = named_products(options) catch e { return io.report(2, "together: {e.message}") }
  hidden = hidden_products(options, names) catch e { return io.report(2, "together: {e.message}") }

  // Any product may be named, or be a slow seller's partner, so then they're all listed.
  support = if names.is_empty() { options.min_support else default_support } else { :receipts(1) }
  input = receipts.read_input(options.file?.path(), support) catch e {
    return match e {
      BadLine(bad) => io.report(1, "together: line {bad.line}: {bad.problem.message}")
      TooManyReceipts(_) => io.report(1, "together: there are over {u32.max_value()} receipts")
      io.Error(reason) => io.report(2, "together: {reason}")
    }
  }

  {
    if names.is_empty() {
      print_whole_report(input, support, hidden, options)
    } else {
      print_sections(input, names, hidden, options)
    }
  } catch e {
    return match e {
      TooLarge(refused) => io.report(2, "together: {refusal(refused.names)}")
      io.Error(reason) => io.report(3, "together: the report is incomplete: {reason}")
    }
  }

  0
}

fn refusal(names: [Text]) -> LogLine {
  system.unquoted_line(
    "a section may have at most {most_combinations.with_commas()} combinations, and a higher "
      + "--min-support gives fewer. These would have more: {names.join(", ")}"
  )
}

fn print_whole_report(take input: Receipts, support: Support, hidden: Set<Text>, options: Options) {
  min_count = support.min_count(input.count)
  index = Index.new(input, min_count, hidden)
  combinations = agenda.find_combinations(index, threads: cores.count())
  strongest = suggestions.strongest(index, combinations, options.min_confidence, options.top)
  io.with_stdout(add => report.write(index, combinations, strongest, add))
}

fn print_sections(take input: Receipts, names: [Text], hidden: Set<Text>, options: Options) {
  limits = sections.Limits {
    min_support: options.min_support,
    min_confidence: options.min_confidence,
    top: options.top,
    hidden,
    most_combinations,
  }

  found = sections.about(input, names, limits, threads: cores.count())
  io.with_stdout(add => report.write_sections(found, add))
}
