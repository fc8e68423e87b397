// These tests run the real main on a simulated machine.
import server/scenarios { CommandResult, run_command }
import ./plain_report
import ./samples

const shop = """
  bread, butter, milk*2
  bread, butter
  bread, butter, jam
  chips, salsa*3, milk
  chips, salsa, chips
  milk, bread
  """

fn with_tool(scene: fn()) {
  scenarios.run(main, autostart: false, files: [("shop", shop)], scene)
}

test "it reports on a file, or on standard input" with scenarios {
  stdout = """
    Receipts: 6
    Frequent: on at least 2

    Frequent combinations: 5
      receipts  products
             4  bread
             3  bread, butter
             3  milk
             2  bread, milk
             2  chips, salsa

    Strongest suggestions: 4
          lift  confidence    receipts  bought -> also bought
          3.00     100.00%           2  salsa -> chips
          3.00     100.00%           2  chips -> salsa
          1.50     100.00%           3  butter -> bread
          1.50      75.00%           3  bread -> butter

    """

  with_tool(() => {
    expect run_command("shop -s 2") == CommandResult { stdout }
    expect run_command("--min-support 17%", input: shop) == CommandResult { stdout }
    expect run_command("- -s 2 --threads 1", input: shop) == CommandResult { stdout }
  })
}

test "a file that's large enough to be read in stretches gets the plain report" with scenarios {
  lines = samples.wide_lines(1, 3, has_hamper: false).repeat(40)
  text = lines.join("\n")
  expect text.size > 256 << 10
  scenarios.run(main, autostart: false, files: [("shop", text)], () => {
    expect run_command("shop -s 120")
      == CommandResult { stdout: plain_report.text(lines, 120, 20, 20) }
  })
}

test "options limit the suggestions" with scenarios {
  with_tool(() => {
    expect run_command("shop -s 2 --top 1").stdout.ends_with("salsa -> chips\n")
    expect run_command("shop -s 2 --top 0").stdout.ends_with("Strongest suggestions: 0\n")
    expect run_command("shop -s 2 -c 75%").stdout.ends_with("bread -> butter\n")
    expect run_command("shop -s 2 -c 75.1%").stdout.ends_with("butter -> bread\n")
  })
}

test "no receipts give an empty report" with scenarios {
  stdout = "Receipts: 0\nFrequent: on at least 1\n\nFrequent combinations: 0\n"
    + "\nStrongest suggestions: 0\n"
  with_tool(() => {
    expect run_command("", input: each("", "\n\n")) == CommandResult { stdout }
  })
}

test "input that can't be read gives an error and no report" with scenarios {
  with_tool(() => {
    expect run_command("x")
      == CommandResult { exit_code: 2, stderr: "together: \"x\": no such file or folder\n" }
    expect run_command("", input: "tea\njam*two\n")
      == CommandResult { exit_code: 1, stderr: "together: line 2: expected a number after *\n" }
  })
}

test "a bad option is refused" with scenarios {
  with_tool(() => {
    for option in ["--threads 0", "-s 0", "-s 101%", "-c 50", "--top=-1"] {
      result = run_command("shop {option}")
      expect result.exit_code == 2 and result.stdout == ""
    }
  })
}

test "the help gives the defaults" with scenarios {
  with_tool(() => {
    help = run_command("--help").stdout
    expect help.contains("(0.1% by default)") and help.contains("(20% by default)")
  })
}

// Takes each receipt with its number of copies.
fn expect_report(options: Str, bought: [(Text, Size)], stdout: Str) {
  input = bought.map(((line, copies)) => "{line}\n".repeat(copies)).join("")
  with_tool(() => {
    expect run_command(options, input: input) == CommandResult { stdout }
  })
}

test "a deposit that comes with every beer makes no copies of a suggestion" with scenarios {
  bought: List<(Text, Size)> = [
    ("chips,salsa,beer,deposit", 1),
    ("chips,beer,deposit", 1),
    ("chips,salsa", 1),
    ("chips", 1),
    ("beer,deposit", 1),
    ("milk", 3),
  ]
  stdout = """
    Receipts: 8
    Frequent: on at least 1

    Frequent combinations: 6
      receipts  products
             4  chips
             3  beer, deposit
             3  milk
             2  chips, beer, deposit
             2  chips, salsa
             1  chips, beer, deposit, salsa

    Strongest suggestions: 5
          lift  confidence    receipts  bought -> also bought
          2.66     100.00%           3  deposit -> beer
          2.66     100.00%           3  beer -> deposit
          2.00     100.00%           2  salsa -> chips
          2.00      50.00%           2  chips -> salsa
          1.33      66.66%           2  beer, deposit -> chips

    """

  expect_report("-s 1", bought, stdout)
}

test "an offer line's copies take none of the places" with scenarios {
  bought: List<(Text, Size)> = [
    ("gin,tonic,offer,chips,salsa", 2),
    ("gin,tonic,offer,chips", 2),
    ("chips,salsa", 2),
    ("chips", 2),
    ("gin,tonic,offer", 4),
    ("gin", 10),
    ("tonic", 10),
  ]
  stdout = """
    Receipts: 32
    Frequent: on at least 2

    Frequent combinations: 7
      receipts  products
            18  gin
            18  tonic
             8  gin, tonic, offer
             8  chips
             4  gin, tonic, chips, offer
             4  chips, salsa
             2  gin, tonic, chips, offer, salsa

    Strongest suggestions: 4
          lift  confidence    receipts  bought -> also bought
          4.00     100.00%           8  gin, tonic -> offer
          4.00     100.00%           4  salsa -> chips
          4.00      50.00%           4  chips -> salsa
          2.00      50.00%           4  gin, tonic, offer -> chips

    """

  expect_report("-s 2 -c 50% -n 4", bought, stdout)
}

test "exactly 1.1 times a smaller combination's confidence is enough" with scenarios {
  bought: List<(Text, Size)> = [
    ("beer,deposit,chips,salsa", 11),
    ("beer,deposit,chips", 9),
    ("chips,salsa", 9),
    ("chips", 11),
    ("beer,deposit", 60),
  ]
  stdout = """
    Receipts: 100
    Frequent: on at least 5

    Frequent combinations: 5
      receipts  products
            80  beer, deposit
            40  chips
            20  beer, deposit, chips
            20  chips, salsa
            11  beer, deposit, chips, salsa

    Strongest suggestions: 5
          lift  confidence    receipts  bought -> also bought
          2.75      55.00%          11  beer, deposit, chips -> salsa
          2.50     100.00%          20  salsa -> chips
          2.50      50.00%          20  chips -> salsa
          1.25     100.00%          80  deposit -> beer
          1.25     100.00%          80  beer -> deposit

    """

  expect_report("-s 5", bought, stdout)
}

test "less than 1.1 times a smaller combination's confidence isn't enough" with scenarios {
  bought: List<(Text, Size)> = [
    ("beer,deposit,chips,salsa", 11),
    ("beer,deposit,chips", 9),
    ("chips,salsa", 9),
    ("chips", 11),
    ("beer,deposit", 60),
    ("chips,salsa", 1),
  ]
  stdout = """
    Receipts: 101
    Frequent: on at least 5

    Frequent combinations: 5
      receipts  products
            80  beer, deposit
            41  chips
            21  chips, salsa
            20  beer, deposit, chips
            11  beer, deposit, chips, salsa

    Strongest suggestions: 4
          lift  confidence    receipts  bought -> also bought
          2.46     100.00%          21  salsa -> chips
          2.46      51.21%          21  chips -> salsa
          1.26     100.00%          80  deposit -> beer
          1.26     100.00%          80  beer -> deposit

    """

  expect_report("-s 5", bought, stdout)
}

test "a bag that's on every receipt is named, and makes no copies" with scenarios {
  bought: List<(Text, Size)> = [
    ("bag,chips,salsa", 2),
    ("bag,chips,salsa,beer,deposit", 2),
    ("bag,beer,deposit", 2),
    ("bag,milk", 6),
  ]
  stdout = """
    Receipts: 12
    Frequent: on at least 2

    Frequent combinations: 5
      receipts  products
            12  bag
             6  bag, milk
             4  bag, beer, deposit
             4  bag, chips, salsa
             2  bag, beer, chips, deposit, salsa

    Strongest suggestions: 4
          lift  confidence    receipts  bought -> also bought
          3.00     100.00%           4  bag, deposit -> beer
          3.00     100.00%           4  bag, beer -> deposit
          3.00     100.00%           4  bag, salsa -> chips
          3.00     100.00%           4  bag, chips -> salsa

    """

  expect_report("-s 2", bought, stdout)
}

test "a smaller combination counts though those in between do worse" with scenarios {
  bought: List<(Text, Size)> = [
    ("tea,milk,sugar,cake", 2),
    ("tea,milk,sugar", 1),
    ("tea,milk", 2),
    ("tea,sugar", 2),
    ("milk,sugar", 2),
    ("tea,milk,cake", 1),
    ("tea,sugar,cake", 1),
    ("milk,sugar,cake", 1),
    ("tea,cake", 8),
    ("soap", 20),
  ]
  stdout = """
    Receipts: 40
    Frequent: on at least 2

    Frequent combinations: 16
      receipts  products
            20  soap
            17  tea
            13  cake
            12  tea, cake
             9  milk
             9  sugar
             6  tea, milk
             6  tea, sugar
             6  milk, sugar
             4  cake, milk
             4  cake, sugar
             3  tea, cake, milk
             3  tea, cake, sugar
             3  tea, milk, sugar
             3  cake, milk, sugar
             2  tea, cake, milk, sugar

    Strongest suggestions: 8
          lift  confidence    receipts  bought -> also bought
          3.33      75.00%           3  cake, sugar -> milk
          3.33      75.00%           3  cake, milk -> sugar
          2.96      66.66%           6  sugar -> milk
          2.96      66.66%           6  milk -> sugar
          2.17      92.30%          12  cake -> tea
          2.17      70.58%          12  tea -> cake
          1.56      66.66%           6  milk -> tea
          1.56      66.66%           6  sugar -> tea

    """

  expect_report("-s 2 -c 60%", bought, stdout)
}

test "a smaller combination counts however many products it lacks" with scenarios {
  hamper = List.filled_by(60, n => "h{(n + 1).zero_pad(2)}").join(", ")
  bought: List<(Text, Size)> = [
    ("chips,salsa,{hamper}", 2),
    ("chips,{hamper}", 2),
    ("chips,salsa", 2),
    ("chips", 2),
    ("salsa", 1),
    ("{hamper}", 12),
    ("milk", 11),
  ]
  stdout = """
    Receipts: 32
    Frequent: on at least 2

    Frequent combinations: 7
      receipts  products
            16  {hamper}
            11  milk
             8  chips
             5  salsa
             4  {hamper}, chips
             4  chips, salsa
             2  {hamper}, chips, salsa

    Strongest suggestions: 4
          lift  confidence    receipts  bought -> also bought
          4.00     100.00%           2  {hamper}, salsa -> chips
          3.20      80.00%           4  salsa -> chips
          3.20      50.00%           4  chips -> salsa
          2.00     100.00%          16  {hamper.trim_prefix("h01, ")} -> h01

    """

  expect_report("-s 2 -n 4", bought, stdout)
}

test "each named product gets one section, with those of --about first" with scenarios {
  with_tool(() => {
    scenarios.write_file("one", "tea\nmilk")
    scenarios.write_file("two", "jam,chips")
    result = run_command("--range one --about milk,jam --range two --about bread -s 50% shop")
    values = result.stdout.lines()
      .filter(line => ["About:", "Sold:", "Frequent:"].any(label => line.starts_with(label)))
      .filter_map(line => line.words().last())
    expect values.join(" ") == "milk 3 2 jam 1 1 bread 4 2 tea 0 1 chips 2 1"
  })
}

fn expect_refusal(options: Str, message: Str) {
  expect run_command(options, input: shop)
    == CommandResult { exit_code: 2, stderr: "together: {message}\n" }
}

test "a bad name, no name or a range that can't be read gives no report" with scenarios {
  with_tool(() => {
    scenarios.write_file("blank", " ,\n\n")
    scenarios.write_file("bad", "tea\n\n*2")
    expect_refusal("--about 'bread, 5* brandy'", "--about: expected a number after *")
    expect_refusal("--about bread --about ''", "--about: no product is named")
    expect_refusal("--about bread --range blank", "--range blank: no product is named")
    expect_refusal("--range bad", "--range bad: line 3: a quantity has no product before it")
    expect_refusal("--range x", "--range \"x\": no such file or folder")
  })
}
