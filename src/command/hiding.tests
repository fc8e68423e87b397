// What --hide leaves out, what it adds, and which names it takes.
import random
import server/scenarios { CommandResult, run_command }
import ../main { expect_refusal, expect_report, with_tool }
import ../samples

const shop_with_bags = """
  bread, butter, bag
  bread, butter
  bread, bag*2
  chips, salsa, bag
  chips, salsa
  milk, bread
  bag
  milk
  """

const shop_with_coupons = """
  coupon, wine
  coupon, wine
  wine
  tea, milk
  tea, milk
  tea, milk, bag
  tea, bag
  milk
  bread
  bread, bag
  """

// The tables' headings count their lines, so they're cut off at the colon.
fn rows_in(report: Str) -> List<Text> {
  tables = ["Partners", "Frequent combinations", "Strongest suggestions"]
  report.lines()
    .filter(line => not line.contains("  receipts  "))
    .map(line => "{tables.first_where(name => line.starts_with(name)) else line}")
}

test "a hidden product's lines are left out, and its receipts still count" with scenarios {
  stdout = """
    Receipts: 8
    Frequent: on at least 2

    Frequent combinations: 4
      receipts  products
             4  bread
             2  bread, butter
             2  chips, salsa
             2  milk

    Strongest suggestions: 4
          lift  confidence    receipts  bought -> also bought
          4.00     100.00%           2  salsa -> chips
          4.00     100.00%           2  chips -> salsa
          2.00     100.00%           2  butter -> bread
          2.00      50.00%           2  bread -> butter

    """

  expect_report("--hide bag -s 2", [(shop_with_bags, 1)], stdout)
}

test "a hidden product's suggestions take none of the places" with scenarios {
  stdout = """
    Receipts: 10
    Frequent: on at least 2

    Frequent combinations: 7
      receipts  products
             4  milk
             4  tea
             3  milk, tea
             3  bag
             3  wine
             2  tea, bag
             2  bread

    Strongest suggestions: 1
          lift  confidence    receipts  bought -> also bought
          1.87      75.00%           3  tea -> milk

    """

  expect_report("--hide coupon -s 2 -n 1", [(shop_with_coupons, 1)], stdout)
}

test "a hidden partner takes none of a section's places" with scenarios {
  bought: List<(Text, Size)> = [
    ("tea, milk", 2),
    ("tea, milk, bag", 1),
    ("tea, bag", 1),
    ("milk", 2),
    ("bread", 2),
  ]
  stdout = """
    Receipts: 8

    About: tea
    Sold: on 4
    Frequent: on at least 2

    Partners: 1
          lift  confidence    receipts  also bought
          1.20      75.00%           3  milk

    Frequent combinations: 2
      receipts  products
             4  tea
             3  milk, tea

    Strongest suggestions: 1
          lift  confidence    receipts  bought -> also bought
          1.20      75.00%           3  tea -> milk

    """

  expect_report("--about tea --hide bag -s 2 -n 1", bought, stdout)
}

test "every product may be hidden" with scenarios {
  stdout = "Receipts: 3\nFrequent: on at least 1\n\nFrequent combinations: 0\n"
    + "\nStrongest suggestions: 0\n"
  expect_report("--hide bag,coupon", [("bag\nbag, coupon\n\ncoupon*-1", 1)], stdout)
}

test "hiding only strikes lines out, if no product depends on the hidden one" (seed: Int)
    with scenarios {
  // Each receipt is there once without a bag, and up to three times with one.
  var rng = random.new(seed)
  lines = samples.till_lines(seed, 30)
  input = (lines + lines.flat_map(line => List.filled(rng.below(4), "{line},bag"))).join("\n")
  options = "-s 2 -n 100000 {["", "--about a,0"][rng.below(2)]}"
  with_tool(() => {
    expect rows_in(run_command("{options} --hide bag", input: input).stdout)
      == rows_in(run_command(options, input: input).stdout).filter(row => not row.contains("bag"))
  })
}

test "a product that always comes with a hidden one is listed without it" with scenarios {
  bought: List<(Text, Size)> = [
    ("bag,beer,deposit,nuts", 2),
    ("bag,beer,deposit", 3),
    ("bag,nuts", 1),
    ("bag,milk", 4),
  ]
  stdout = """
    Receipts: 10
    Frequent: on at least 2

    Frequent combinations: 4
      receipts  products
             5  beer
             4  milk
             3  nuts
             2  beer, nuts

    Strongest suggestions: 2
          lift  confidence    receipts  bought -> also bought
          1.33      66.66%           2  nuts -> beer
          1.33      40.00%           2  beer -> nuts

    """

  expect_report("--hide bag,deposit -s 2", bought, stdout)
}

test "a line that hiding adds makes suggestions, and every receipt is counted" with scenarios {
  bought: List<(Text, Size)> = [
    ("beer,deposit,chips", 2),
    ("beer,deposit", 1),
    ("chips", 1),
    ("milk", 2),
    ("deposit", 1),
    ("bread", 1),
  ]
  stdout = """
    Receipts: 8
    Frequent: on at least 2

    Frequent combinations: 4
      receipts  products
             3  beer
             3  chips
             2  beer, chips
             2  milk

    Strongest suggestions: 2
          lift  confidence    receipts  bought -> also bought
          1.77      66.66%           2  chips -> beer
          1.77      66.66%           2  beer -> chips

    """

  expect_report("--hide deposit -s 2", bought, stdout)
}

test "--hide may be repeated, and follows a receipt's rules" with scenarios {
  stdout = """
    Receipts: 10
    Frequent: on at least 3

    Frequent combinations: 4
      receipts  products
             4  milk
             4  tea
             3  milk, tea
             3  wine

    Strongest suggestions: 2
          lift  confidence    receipts  bought -> also bought
          1.87      75.00%           3  tea -> milk
          1.87      75.00%           3  milk -> tea

    """

  expect_report(
    "--hide ' bag*2 ,, coupon' --hide 'Milk, bag' -s 25%",
    [(shop_with_coupons, 1)],
    stdout,
  )
}

test "hiding a product that never sold does nothing" with scenarios {
  options = each("shop -s 2", "shop -s 2 --about milk")
  with_tool(() => {
    expect run_command("{options} --hide Milk,caviar") == run_command(options)
  })
}

test "a bad --hide is refused before any receipt is read" with scenarios {
  file = each("bags", "bad", "missing")
  with_tool(() => {
    scenarios.write_file("bags", shop_with_bags)
    scenarios.write_file("bad", "tea*two")
    scenarios.write_file("mine.txt", "bread\nbag\n")
    expect_refusal("{file} --hide ' , '", "--hide: no product is named")
    expect_refusal("{file} --hide bag --hide ''", "--hide: no product is named")
    expect_refusal("{file} --hide 'bag, 5* brandy'", "--hide: expected a number after *")

    clash = "is named by --about or --range too"
    expect_refusal("{file} --hide coupon,bag --range mine.txt", "--hide: bag {clash}")
    expect_refusal("{file} --hide 'tea,é 9\"*2' --about 'jam,é 9\",tea'", "--hide: é 9\" {clash}")
  })
}

test "a bad receipt is refused, though its product is hidden" with scenarios {
  with_tool(() => {
    expect run_command("--hide bag", input: "bread, bag\nbag*two\n")
      == CommandResult { exit_code: 1, stderr: "together: line 2: expected a number after *\n" }
  })
}
