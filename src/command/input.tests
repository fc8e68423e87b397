// Where the receipts come from, and how they're read.
import server/scenarios { CommandResult, run_command }
import ../main { shop, with_shop, with_tool }
import ../plain_report
import ../samples

test "it reports on a file, or on standard input" with scenarios {
  stdout = """
    Receipts: 6
    Frequent: on at least 2

    Frequent combinations: 5
      receipts  products
             4  bread
             3  bread, butter
             3  milk
             2  bread, milk
             2  chips, salsa

    Strongest suggestions: 4
          lift  confidence    receipts  bought -> also bought
          3.00     100.00%           2  salsa -> chips
          3.00     100.00%           2  chips -> salsa
          1.50     100.00%           3  butter -> bread
          1.50      75.00%           3  bread -> butter

    """

  with_tool(() => {
    expect run_command("shop -s 2") == CommandResult { stdout }
    expect run_command("--min-support 17%", input: shop) == CommandResult { stdout }
    expect run_command("- -s 2 --threads 1", input: shop) == CommandResult { stdout }
  })
}

test "a file that's large enough to be read in stretches gets the plain report" with scenarios {
  lines = samples.wide_lines(1, 3, has_hamper: false).repeat(40)
  text = lines.join("\n")
  expect text.size > 256 << 10
  with_shop(text, () => {
    expect run_command("shop -s 120")
      == CommandResult { stdout: plain_report.text(lines, 120, 20, 20) }
  })
}

test "no receipts give an empty report" with scenarios {
  stdout = "Receipts: 0\nFrequent: on at least 1\n\nFrequent combinations: 0\n"
    + "\nStrongest suggestions: 0\n"
  with_tool(() => {
    expect run_command("", input: each("", "\n\n")) == CommandResult { stdout }
  })
}

test "input that can't be read gives an error and no report" with scenarios {
  with_tool(() => {
    expect run_command("x")
      == CommandResult { exit_code: 2, stderr: "together: \"x\": no such file or folder\n" }
    expect run_command("", input: "tea\njam*two\n")
      == CommandResult { exit_code: 1, stderr: "together: line 2: expected a number after *\n" }
  })
}
