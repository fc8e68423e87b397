// Where the receipts come from, and how they're read.
import server/scenarios { CommandResult, run_command }
import ../main { shop, with_shop, with_tool }
import ../plain_report
import ../samples

test "it reports on a file, or on standard input" with scenarios {
  stdout = """
    Receipts: 6
    Frequent: on at least 2

    Frequent combinations: 5
      receipts  products
             4  bread
             3  bread, butter
             3  milk
             2  bread, milk
             2  chips, salsa

    Strongest suggestions: 4
          lift  confidence    receipts  bought -> also bought
          3.00     100.00%           2  salsa -> chips
          3.00     100.00%           2  chips -> salsa
          1.50     100.00%           3  butter -> bread
          1.50      75.00%           3  bread -> butter

    """

  with_tool(() => {
    expect run_command("shop -s 2") == CommandResult { stdout }
    expect run_command("--min-support 17%", input: shop) == CommandResult { stdout }
    expect run_command("- -s 2 --threads 1", input: shop) == CommandResult { stdout }
  })
}

test "a file that's large enough to be read in stretches gets the plain report" with scenarios {
  lines = samples.wide_lines(1, 3, has_hamper: false).repeat(40)
  text = lines.join("\n")
  expect text.size > 256 << 10
  with_shop(text, () => {
    expect run_command("shop -s 120")
      == CommandResult { stdout: plain_report.text(lines, 120, 20, 20) }
  })
}

test "blanks, quantities and a byte-order mark aren't part of a name" with scenarios {
  input = "\u{feff}cheese*0,75, Tea\r\n\r\n , ,\r\nham*1,75,tea*-1\r\n tea*0 ,,5* brandy*1\r\n"
    + "5* brandy * 2,tea,tea\r\nTea,cheese*0.75"
  stdout = """
    Receipts: 5
    Frequent: on at least 2

    Frequent combinations: 4
      receipts  products
             3  tea
             2  tea, 5* brandy
             2  75
             2  Tea, cheese

    Strongest suggestions: 4
          lift  confidence    receipts  bought -> also bought
          2.50     100.00%           2  cheese -> Tea
          2.50     100.00%           2  Tea -> cheese
          1.66     100.00%           2  5* brandy -> tea
          1.66      66.66%           2  tea -> 5* brandy

    """

  with_tool(() => {
    expect run_command("-s 2", input: input) == CommandResult { stdout }
  })
}

test "no receipts give an empty report" with scenarios {
  stdout = "Receipts: 0\nFrequent: on at least 1\n\nFrequent combinations: 0\n"
    + "\nStrongest suggestions: 0\n"
  with_tool(() => {
    expect run_command("", input: each("", "\n\n")) == CommandResult { stdout }
  })
}

test "input that can't be read gives an error and no report" with scenarios {
  with_tool(() => {
    expect run_command("x")
      == CommandResult { exit_code: 2, stderr: "together: \"x\": no such file or folder\n" }
    expect run_command("", input: "tea\njam*two\n")
      == CommandResult { exit_code: 1, stderr: "together: line 2: expected a number after *\n" }
  })
}

test "only the first bad line is reported" with scenarios {
  with_tool(() => {
    result = run_command("", input: "tea\n\n\"milk, whole\"\njam*two\n")
    expect result.exit_code == 1 and result.stdout == ""
    expect result.stderr.contains("line 3") and not result.stderr.contains("line 4")
  })
}

test "a bad receipt is reported ahead of a section that's too large" with scenarios {
  // Each word is a week's order of 50 products, and has the numbers of those that it lacks.
  weeks = "13 41 24,25 1,29 3 7,31 - 37 - 14 3,14,31 19 - 23 - - - 19 14 37 44 - 36 4 34,41 22 -"
    + " 19 - 2,15 35,40 - 6,10 0,16,35,40,43,44 8 18 21 11,33 26 0,27 43 - - 5,39 10 - 3 22 -"
    + " 22 5,18,40,42,48 43"
  products = List.filled_by(50, n => "{n}")
  orders = weeks.words().map(lacking => {
    "saffron,p{products.filter(number => not lacking.split(',').has(number)).join(",p")}\n"
  })

  with_tool(() => {
    expect run_command("--about saffron", input: orders.join("") + "tea*x\n")
      == CommandResult { exit_code: 1, stderr: "together: line 53: expected a number after *\n" }
  })
}
