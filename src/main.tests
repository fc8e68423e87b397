// These tests run the real main on a simulated machine.
import random
import server/scenarios { CommandResult, run_command }
import ./plain_report
import ./samples

const shop = """
  bread, butter, milk*2
  bread, butter
  bread, butter, jam
  chips, salsa*3, milk
  chips, salsa, chips
  milk, bread
  """

fn with_tool(scene: fn()) {
  scenarios.run(main, autostart: false, files: [("shop", shop)], scene)
}

test "it reports on a file, or on standard input" with scenarios {
  stdout = """
    Receipts: 6
    Frequent: on at least 2

    Frequent combinations: 5
      receipts  products
             4  bread
             3  bread, butter
             3  milk
             2  bread, milk
             2  chips, salsa

    Strongest suggestions: 4
          lift  confidence    receipts  bought -> also bought
          3.00     100.00%           2  salsa -> chips
          3.00     100.00%           2  chips -> salsa
          1.50     100.00%           3  butter -> bread
          1.50      75.00%           3  bread -> butter

    """

  with_tool(() => {
    expect run_command("shop -s 2") == CommandResult { stdout }
    expect run_command("--min-support 17%", input: shop) == CommandResult { stdout }
    expect run_command("- -s 2 --threads 1", input: shop) == CommandResult { stdout }
  })
}

test "a file that's large enough to be read in stretches gets the plain report" with scenarios {
  lines = samples.wide_lines(1, 3, has_hamper: false).repeat(40)
  text = lines.join("\n")
  expect text.size > 256 << 10
  scenarios.run(main, autostart: false, files: [("shop", text)], () => {
    expect run_command("shop -s 120")
      == CommandResult { stdout: plain_report.text(lines, 120, 20, 20) }
  })
}

test "options limit the suggestions" with scenarios {
  with_tool(() => {
    expect run_command("shop -s 2 --top 1").stdout.ends_with("salsa -> chips\n")
    expect run_command("shop -s 2 --top 0").stdout.ends_with("Strongest suggestions: 0\n")
    expect run_command("shop -s 2 -c 75%").stdout.ends_with("bread -> butter\n")
    expect run_command("shop -s 2 -c 75.1%").stdout.ends_with("butter -> bread\n")
  })
}

test "no receipts give an empty report" with scenarios {
  stdout = "Receipts: 0\nFrequent: on at least 1\n\nFrequent combinations: 0\n"
    + "\nStrongest suggestions: 0\n"
  with_tool(() => {
    expect run_command("", input: each("", "\n\n")) == CommandResult { stdout }
  })
}

test "input that can't be read gives an error and no report" with scenarios {
  with_tool(() => {
    expect run_command("x")
      == CommandResult { exit_code: 2, stderr: "together: \"x\": no such file or folder\n" }
    expect run_command("", input: "tea\njam*two\n")
      == CommandResult { exit_code: 1, stderr: "together: line 2: expected a number after *\n" }
  })
}

test "a bad option is refused" with scenarios {
  with_tool(() => {
    for option in ["--threads 0", "-s 0", "-s 101%", "-c 50", "--top=-1"] {
      result = run_command("shop {option}")
      expect result.exit_code == 2 and result.stdout == ""
    }
  })
}

test "the help gives the defaults" with scenarios {
  with_tool(() => {
    help = run_command("--help").stdout
    expect help.contains("(0.1% by default)") and help.contains("(20% by default)")
  })
}

// Takes each receipt with its number of copies.
fn text_of(bought: [(Text, Size)]) -> Text {
  bought.map(((line, copies)) => "{line}\n".repeat(copies)).join("")
}

fn expect_report(options: Str, bought: [(Text, Size)], stdout: Str) {
  input = text_of(bought)
  with_tool(() => {
    expect run_command(options, input: input) == CommandResult { stdout }
  })
}

test "a deposit that comes with every beer makes no copies of a suggestion" with scenarios {
  bought: List<(Text, Size)> = [
    ("chips,salsa,beer,deposit", 1),
    ("chips,beer,deposit", 1),
    ("chips,salsa", 1),
    ("chips", 1),
    ("beer,deposit", 1),
    ("milk", 3),
  ]
  stdout = """
    Receipts: 8
    Frequent: on at least 1

    Frequent combinations: 6
      receipts  products
             4  chips
             3  beer, deposit
             3  milk
             2  chips, beer, deposit
             2  chips, salsa
             1  chips, beer, deposit, salsa

    Strongest suggestions: 5
          lift  confidence    receipts  bought -> also bought
          2.66     100.00%           3  deposit -> beer
          2.66     100.00%           3  beer -> deposit
          2.00     100.00%           2  salsa -> chips
          2.00      50.00%           2  chips -> salsa
          1.33      66.66%           2  beer, deposit -> chips

    """

  expect_report("-s 1", bought, stdout)
}

test "an offer line's copies take none of the places" with scenarios {
  bought: List<(Text, Size)> = [
    ("gin,tonic,offer,chips,salsa", 2),
    ("gin,tonic,offer,chips", 2),
    ("chips,salsa", 2),
    ("chips", 2),
    ("gin,tonic,offer", 4),
    ("gin", 10),
    ("tonic", 10),
  ]
  stdout = """
    Receipts: 32
    Frequent: on at least 2

    Frequent combinations: 7
      receipts  products
            18  gin
            18  tonic
             8  gin, tonic, offer
             8  chips
             4  gin, tonic, chips, offer
             4  chips, salsa
             2  gin, tonic, chips, offer, salsa

    Strongest suggestions: 4
          lift  confidence    receipts  bought -> also bought
          4.00     100.00%           8  gin, tonic -> offer
          4.00     100.00%           4  salsa -> chips
          4.00      50.00%           4  chips -> salsa
          2.00      50.00%           4  gin, tonic, offer -> chips

    """

  expect_report("-s 2 -c 50% -n 4", bought, stdout)
}

test "exactly 1.1 times a smaller combination's confidence is enough" with scenarios {
  bought: List<(Text, Size)> = [
    ("beer,deposit,chips,salsa", 11),
    ("beer,deposit,chips", 9),
    ("chips,salsa", 9),
    ("chips", 11),
    ("beer,deposit", 60),
  ]
  stdout = """
    Receipts: 100
    Frequent: on at least 5

    Frequent combinations: 5
      receipts  products
            80  beer, deposit
            40  chips
            20  beer, deposit, chips
            20  chips, salsa
            11  beer, deposit, chips, salsa

    Strongest suggestions: 5
          lift  confidence    receipts  bought -> also bought
          2.75      55.00%          11  beer, deposit, chips -> salsa
          2.50     100.00%          20  salsa -> chips
          2.50      50.00%          20  chips -> salsa
          1.25     100.00%          80  deposit -> beer
          1.25     100.00%          80  beer -> deposit

    """

  expect_report("-s 5", bought, stdout)
}

test "less than 1.1 times a smaller combination's confidence isn't enough" with scenarios {
  bought: List<(Text, Size)> = [
    ("beer,deposit,chips,salsa", 11),
    ("beer,deposit,chips", 9),
    ("chips,salsa", 9),
    ("chips", 11),
    ("beer,deposit", 60),
    ("chips,salsa", 1),
  ]
  stdout = """
    Receipts: 101
    Frequent: on at least 5

    Frequent combinations: 5
      receipts  products
            80  beer, deposit
            41  chips
            21  chips, salsa
            20  beer, deposit, chips
            11  beer, deposit, chips, salsa

    Strongest suggestions: 4
          lift  confidence    receipts  bought -> also bought
          2.46     100.00%          21  salsa -> chips
          2.46      51.21%          21  chips -> salsa
          1.26     100.00%          80  deposit -> beer
          1.26     100.00%          80  beer -> deposit

    """

  expect_report("-s 5", bought, stdout)
}

test "a bag that's on every receipt is named, and makes no copies" with scenarios {
  bought: List<(Text, Size)> = [
    ("bag,chips,salsa", 2),
    ("bag,chips,salsa,beer,deposit", 2),
    ("bag,beer,deposit", 2),
    ("bag,milk", 6),
  ]
  stdout = """
    Receipts: 12
    Frequent: on at least 2

    Frequent combinations: 5
      receipts  products
            12  bag
             6  bag, milk
             4  bag, beer, deposit
             4  bag, chips, salsa
             2  bag, beer, chips, deposit, salsa

    Strongest suggestions: 4
          lift  confidence    receipts  bought -> also bought
          3.00     100.00%           4  bag, deposit -> beer
          3.00     100.00%           4  bag, beer -> deposit
          3.00     100.00%           4  bag, salsa -> chips
          3.00     100.00%           4  bag, chips -> salsa

    """

  expect_report("-s 2", bought, stdout)
}

test "a smaller combination counts though those in between do worse" with scenarios {
  bought: List<(Text, Size)> = [
    ("tea,milk,sugar,cake", 2),
    ("tea,milk,sugar", 1),
    ("tea,milk", 2),
    ("tea,sugar", 2),
    ("milk,sugar", 2),
    ("tea,milk,cake", 1),
    ("tea,sugar,cake", 1),
    ("milk,sugar,cake", 1),
    ("tea,cake", 8),
    ("soap", 20),
  ]
  stdout = """
    Receipts: 40
    Frequent: on at least 2

    Frequent combinations: 16
      receipts  products
            20  soap
            17  tea
            13  cake
            12  tea, cake
             9  milk
             9  sugar
             6  tea, milk
             6  tea, sugar
             6  milk, sugar
             4  cake, milk
             4  cake, sugar
             3  tea, cake, milk
             3  tea, cake, sugar
             3  tea, milk, sugar
             3  cake, milk, sugar
             2  tea, cake, milk, sugar

    Strongest suggestions: 8
          lift  confidence    receipts  bought -> also bought
          3.33      75.00%           3  cake, sugar -> milk
          3.33      75.00%           3  cake, milk -> sugar
          2.96      66.66%           6  sugar -> milk
          2.96      66.66%           6  milk -> sugar
          2.17      92.30%          12  cake -> tea
          2.17      70.58%          12  tea -> cake
          1.56      66.66%           6  milk -> tea
          1.56      66.66%           6  sugar -> tea

    """

  expect_report("-s 2 -c 60%", bought, stdout)
}

test "a smaller combination counts however many products it lacks" with scenarios {
  hamper = List.filled_by(60, n => "h{(n + 1).zero_pad(2)}").join(", ")
  bought: List<(Text, Size)> = [
    ("chips,salsa,{hamper}", 2),
    ("chips,{hamper}", 2),
    ("chips,salsa", 2),
    ("chips", 2),
    ("salsa", 1),
    ("{hamper}", 12),
    ("milk", 11),
  ]
  stdout = """
    Receipts: 32
    Frequent: on at least 2

    Frequent combinations: 7
      receipts  products
            16  {hamper}
            11  milk
             8  chips
             5  salsa
             4  {hamper}, chips
             4  chips, salsa
             2  {hamper}, chips, salsa

    Strongest suggestions: 4
          lift  confidence    receipts  bought -> also bought
          4.00     100.00%           2  {hamper}, salsa -> chips
          3.20      80.00%           4  salsa -> chips
          3.20      50.00%           4  chips -> salsa
          2.00     100.00%          16  {hamper.trim_prefix("h01, ")} -> h01

    """

  expect_report("-s 2 -n 4", bought, stdout)
}

test "each named product gets one section, with those of --about first" with scenarios {
  with_tool(() => {
    scenarios.write_file("one", "tea\nmilk")
    scenarios.write_file("two", "jam,chips")
    result = run_command("--range one --about milk,jam --range two --about bread -s 50% shop")
    values = result.stdout.lines()
      .filter(line => ["About:", "Sold:", "Frequent:"].any(label => line.starts_with(label)))
      .filter_map(line => line.words().last())
    expect values.join(" ") == "milk 3 2 jam 1 1 bread 4 2 tea 0 1 chips 2 1"
  })
}

fn expect_refusal(options: Str, message: Str) {
  expect run_command(options, input: shop)
    == CommandResult { exit_code: 2, stderr: "together: {message}\n" }
}

test "a bad name, no name or a range that can't be read gives no report" with scenarios {
  with_tool(() => {
    scenarios.write_file("blank", " ,\n\n")
    scenarios.write_file("bad", "tea\n\n*2")
    expect_refusal("--about 'bread, 5* brandy'", "--about: expected a number after *")
    expect_refusal("--about bread --about ''", "--about: no product is named")
    expect_refusal("--about bread --range blank", "--range blank: no product is named")
    expect_refusal("--range bad", "--range bad: line 3: a quantity has no product before it")
    expect_refusal("--range x", "--range \"x\": no such file or folder")
  })
}

test "a named product gets a section" with scenarios {
  stdout = """
    Receipts: 6

    About: butter
    Sold: on 3
    Frequent: on at least 2

    Partners: 1
          lift  confidence    receipts  also bought
          1.50     100.00%           3  bread

    Frequent combinations: 1
      receipts  products
             3  bread, butter

    Strongest suggestions: 2
          lift  confidence    receipts  bought -> also bought
          1.50     100.00%           3  butter -> bread
          1.50      75.00%           3  bread -> butter

    """

  expect_report("--about butter -s 2", [(shop, 1)], stdout)
}

test "a share is of each product's own receipts, and one that never sold has empty tables"
    with scenarios {
  stdout = """
    Receipts: 6

    About: jam
    Sold: on 1
    Frequent: on at least 1

    Partners: 2
          lift  confidence    receipts  also bought
          2.00     100.00%           1  butter
          1.50     100.00%           1  bread

    Frequent combinations: 1
      receipts  products
             1  bread, butter, jam

    Strongest suggestions: 2
          lift  confidence    receipts  bought -> also bought
          2.00     100.00%           1  bread, jam -> butter
          2.00      33.33%           1  bread, butter -> jam

    About: Jam
    Sold: on 0
    Frequent: on at least 1

    Partners: 0

    Frequent combinations: 0

    Strongest suggestions: 0

    About: bread
    Sold: on 4
    Frequent: on at least 3

    Partners: 1
          lift  confidence    receipts  also bought
          1.50      75.00%           3  butter

    Frequent combinations: 2
      receipts  products
             4  bread
             3  bread, butter

    Strongest suggestions: 2
          lift  confidence    receipts  bought -> also bought
          1.50     100.00%           3  butter -> bread
          1.50      75.00%           3  bread -> butter

    """

  expect_report("--about 'jam, Jam,bread' --about 'jam*2' -s 60%", [(shop, 1)], stdout)
}

test "a section's default support is 5% of its receipts, and at least 10" with scenarios {
  bought: List<(Text, Size)> = [
    ("milk", 180),
    ("milk,oats", 11),
    ("milk,cocoa", 10),
    ("rice,saffron", 9),
    ("oats", 4),
    ("rice", 186),
  ]
  stdout = """
    Receipts: 400

    About: milk
    Sold: on 201
    Frequent: on at least 11

    Partners: 1
          lift  confidence    receipts  also bought
          1.45       5.47%          11  oats

    Frequent combinations: 2
      receipts  products
           201  milk
            11  milk, oats

    Strongest suggestions: 1
          lift  confidence    receipts  bought -> also bought
          1.45      73.33%          11  oats -> milk

    About: cocoa
    Sold: on 10
    Frequent: on at least 10

    Partners: 1
          lift  confidence    receipts  also bought
          1.99     100.00%          10  milk

    Frequent combinations: 1
      receipts  products
            10  milk, cocoa

    Strongest suggestions: 1
          lift  confidence    receipts  bought -> also bought
          1.99     100.00%          10  cocoa -> milk

    About: saffron
    Sold: on 9
    Frequent: on at least 10

    Partners: 0

    Frequent combinations: 0

    Strongest suggestions: 0

    """

  expect_report("--about milk,cocoa,saffron", bought, stdout)
}

test "a section's suggestion is compared with combinations that lack its product" with scenarios {
  bought: List<(Text, Size)> = [
    ("chips,salsa,beer", 2),
    ("chips,beer", 2),
    ("chips,salsa", 3),
    ("chips", 3),
    ("beer", 2),
    ("milk", 8),
  ]
  stdout = """
    Receipts: 20

    About: beer
    Sold: on 6
    Frequent: on at least 1

    Partners: 2
          lift  confidence    receipts  also bought
          1.33      66.66%           4  chips
          1.33      33.33%           2  salsa

    Frequent combinations: 3
      receipts  products
             6  beer
             4  chips, beer
             2  chips, beer, salsa

    Strongest suggestions: 2
          lift  confidence    receipts  bought -> also bought
          1.33      66.66%           4  beer -> chips
          1.33      40.00%           4  chips -> beer

    """

  expect_report("--about beer -s 1", bought, stdout)
}

test "a range file follows a receipt's rules, and --top limits each section" with scenarios {
  bought: List<(Text, Size)> = [
    ("nori,wasabi", 2),
    ("tea,honey", 2),
    ("tea,scones", 3),
    ("lime,tonic", 2),
    ("lime,gin", 2),
    ("5* brandy*1,tea", 1),
  ]
  stdout = """
    Receipts: 12

    About: lime
    Sold: on 4
    Frequent: on at least 2

    Partners: 1
          lift  confidence    receipts  also bought
          3.00      50.00%           2  gin

    Frequent combinations: 3
      receipts  products
             4  lime
             2  lime, gin
             2  lime, tonic

    Strongest suggestions: 1
          lift  confidence    receipts  bought -> also bought
          3.00     100.00%           2  gin -> lime

    About: tea
    Sold: on 6
    Frequent: on at least 2

    Partners: 1
          lift  confidence    receipts  also bought
          2.00      50.00%           3  scones

    Frequent combinations: 3
      receipts  products
             6  tea
             3  tea, scones
             2  tea, honey

    Strongest suggestions: 1
          lift  confidence    receipts  bought -> also bought
          2.00     100.00%           3  scones -> tea

    About: 5* brandy
    Sold: on 1
    Frequent: on at least 2

    Partners: 0

    Frequent combinations: 0

    Strongest suggestions: 0

    """

  with_tool(() => {
    scenarios.write_file("range.txt", "\u{feff}tea\r\n\r\n 5* brandy*1 ,lime\r\n")
    scenarios.write_file("receipts.txt", text_of(bought))
    expect run_command("--range range.txt --about lime -s 2 -n 1 receipts.txt")
      == CommandResult { stdout }
  })
}

test "--min-confidence doesn't apply to partners, which needn't be listed pairs" with scenarios {
  bought: List<(Text, Size)> = [
    ("bag,beer,deposit,nuts", 2),
    ("bag,beer*6,deposit*6", 3),
    ("bag,nuts", 1),
    ("bag,milk", 4),
  ]
  stdout = """
    Receipts: 10

    About: beer
    Sold: on 5
    Frequent: on at least 2

    Partners: 2
          lift  confidence    receipts  also bought
          2.00     100.00%           5  deposit
          1.33      40.00%           2  nuts

    Frequent combinations: 2
      receipts  products
             5  bag, beer, deposit
             2  bag, beer, deposit, nuts

    Strongest suggestions: 2
          lift  confidence    receipts  bought -> also bought
          2.00     100.00%           5  bag, deposit -> beer
          2.00     100.00%           5  bag, beer -> deposit

    """

  expect_report("--about beer -s 2 -c 60%", bought, stdout)
}

test "a section takes the largest --top" with scenarios {
  with_tool(() => {
    stdout = run_command("shop --about butter -s 2").stdout
    expect run_command("shop --about butter -s 2 -n {Size.largest()}") == CommandResult { stdout }
  })
}

const shop_with_bags = """
  bread, butter, bag
  bread, butter
  bread, bag*2
  chips, salsa, bag
  chips, salsa
  milk, bread
  bag
  milk
  """

const shop_with_coupons = """
  coupon, wine
  coupon, wine
  wine
  tea, milk
  tea, milk
  tea, milk, bag
  tea, bag
  milk
  bread
  bread, bag
  """

test "a hidden product's lines are left out, and its receipts still count" with scenarios {
  stdout = """
    Receipts: 8
    Frequent: on at least 2

    Frequent combinations: 4
      receipts  products
             4  bread
             2  bread, butter
             2  chips, salsa
             2  milk

    Strongest suggestions: 4
          lift  confidence    receipts  bought -> also bought
          4.00     100.00%           2  salsa -> chips
          4.00     100.00%           2  chips -> salsa
          2.00     100.00%           2  butter -> bread
          2.00      50.00%           2  bread -> butter

    """

  expect_report("--hide bag -s 2", [(shop_with_bags, 1)], stdout)
}

test "a hidden product's suggestions take none of the places" with scenarios {
  stdout = """
    Receipts: 10
    Frequent: on at least 2

    Frequent combinations: 7
      receipts  products
             4  milk
             4  tea
             3  milk, tea
             3  bag
             3  wine
             2  tea, bag
             2  bread

    Strongest suggestions: 1
          lift  confidence    receipts  bought -> also bought
          1.87      75.00%           3  tea -> milk

    """

  expect_report("--hide coupon -s 2 -n 1", [(shop_with_coupons, 1)], stdout)
}

test "--hide may be repeated, and follows a receipt's rules" with scenarios {
  stdout = """
    Receipts: 10
    Frequent: on at least 3

    Frequent combinations: 4
      receipts  products
             4  milk
             4  tea
             3  milk, tea
             3  wine

    Strongest suggestions: 2
          lift  confidence    receipts  bought -> also bought
          1.87      75.00%           3  tea -> milk
          1.87      75.00%           3  milk -> tea

    """

  expect_report(
    "--hide ' bag*2 ,, coupon' --hide 'Milk, bag' -s 25%",
    [(shop_with_coupons, 1)],
    stdout,
  )
}

test "a hidden partner takes none of a section's places" with scenarios {
  bought: List<(Text, Size)> = [
    ("tea, milk", 2),
    ("tea, milk, bag", 1),
    ("tea, bag", 1),
    ("milk", 2),
    ("bread", 2),
  ]
  stdout = """
    Receipts: 8

    About: tea
    Sold: on 4
    Frequent: on at least 2

    Partners: 1
          lift  confidence    receipts  also bought
          1.20      75.00%           3  milk

    Frequent combinations: 2
      receipts  products
             4  tea
             3  milk, tea

    Strongest suggestions: 1
          lift  confidence    receipts  bought -> also bought
          1.20      75.00%           3  tea -> milk

    """

  expect_report("--about tea --hide bag -s 2 -n 1", bought, stdout)
}

test "every product may be hidden" with scenarios {
  stdout = "Receipts: 3\nFrequent: on at least 1\n\nFrequent combinations: 0\n"
    + "\nStrongest suggestions: 0\n"
  expect_report("--hide bag,coupon", [("bag\nbag, coupon\n\ncoupon*-1", 1)], stdout)
}

test "a product that always comes with a hidden one is listed without it" with scenarios {
  bought: List<(Text, Size)> = [
    ("bag,beer,deposit,nuts", 2),
    ("bag,beer,deposit", 3),
    ("bag,nuts", 1),
    ("bag,milk", 4),
  ]
  stdout = """
    Receipts: 10
    Frequent: on at least 2

    Frequent combinations: 4
      receipts  products
             5  beer
             4  milk
             3  nuts
             2  beer, nuts

    Strongest suggestions: 2
          lift  confidence    receipts  bought -> also bought
          1.33      66.66%           2  nuts -> beer
          1.33      40.00%           2  beer -> nuts

    """

  expect_report("--hide bag,deposit -s 2", bought, stdout)
}

test "hiding a product that never sold does nothing" with scenarios {
  options = each("shop -s 2", "shop -s 2 --about milk")
  with_tool(() => {
    expect run_command("{options} --hide Milk,caviar") == run_command(options)
  })
}

test "a bad receipt is refused, though its product is hidden" with scenarios {
  with_tool(() => {
    expect run_command("--hide bag", input: "bread, bag\nbag*two\n")
      == CommandResult { exit_code: 1, stderr: "together: line 2: expected a number after *\n" }
  })
}

test "a bad --hide is refused before any receipt is read" with scenarios {
  file = each("bags", "bad", "missing")
  with_tool(() => {
    scenarios.write_file("bags", shop_with_bags)
    scenarios.write_file("bad", "tea*two")
    scenarios.write_file("mine.txt", "bread\nbag\n")
    expect_refusal("{file} --hide ' , '", "--hide: no product is named")
    expect_refusal("{file} --hide bag --hide ''", "--hide: no product is named")
    expect_refusal("{file} --hide 'bag, 5* brandy'", "--hide: expected a number after *")

    clash = "is named by --about or --range too"
    expect_refusal("{file} --hide coupon,bag --range mine.txt", "--hide: bag {clash}")
    expect_refusal("{file} --hide 'tea,é 9\"*2' --about 'jam,é 9\",tea'", "--hide: é 9\" {clash}")
  })
}

// The tables' headings count their lines, so they're cut off at the colon.
fn rows_in(report: Str) -> List<Text> {
  tables = ["Partners", "Frequent combinations", "Strongest suggestions"]
  report.lines()
    .filter(line => not line.contains("  receipts  "))
    .map(line => "{tables.first_where(name => line.starts_with(name)) else line}")
}

test "hiding only strikes lines out, if no product depends on the hidden one" (seed: Int)
    with scenarios {
  // Each receipt is there once without a bag, and up to three times with one.
  var rng = random.new(seed)
  lines = samples.till_lines(seed, 30)
  input = (lines + lines.flat_map(line => List.filled(rng.below(4), "{line},bag"))).join("\n")
  options = "-s 2 -n 100000 {["", "--about a,0"][rng.below(2)]}"
  with_tool(() => {
    expect rows_in(run_command("{options} --hide bag", input: input).stdout)
      == rows_in(run_command(options, input: input).stdout).filter(row => not row.contains("bag"))
  })
}

test "a stocktake's own suggestions are printed if they have no rival" with scenarios {
  bought: List<(Text, Size)> = [
    ("milk,bread", 9),
    ("milk,eggs", 5),
    ("bread,butter", 4),
    ("tea", 6),
    ("rice,oil", 3),
    ("salt", 1),
    ("jam,bread,butter", 1),
    ("capers,oil", 1),
    ("capers,oil,milk", 1),
    ("capers,rice,salt", 1),
    ("milk,bread,eggs,butter,tea,jam,rice,oil,salt,capers", 12),
  ]
  stdout = """
    Receipts: 44

    About: capers
    Sold: on 15
    Frequent: on at least 10

    Partners: 9
          lift  confidence    receipts  also bought
          2.72      86.66%          13  salt
          2.70      80.00%          12  jam
          2.41      93.33%          14  oil
          2.38      86.66%          13  rice
          2.07      80.00%          12  butter
          2.07      80.00%          12  eggs
          1.95      80.00%          12  tea
          1.41      86.66%          13  milk
          1.35      80.00%          12  bread

    Frequent combinations: 5
      receipts  products
            15  capers
            14  oil, capers
            13  milk, oil, capers
            13  rice, capers, salt
            12  milk, bread, tea, butter, eggs, oil, rice, capers, salt, jam

    Strongest suggestions: 10
          lift  confidence    receipts  bought -> also bought
          3.38     100.00%          12  milk, bread, tea, butter, eggs, oil, rice, capers, salt -> jam
          3.14     100.00%          13  rice, capers -> salt
          2.93     100.00%          13  milk, oil -> capers
          2.93     100.00%          13  rice, salt -> capers
          2.75     100.00%          13  capers, salt -> rice
          2.58     100.00%          12  milk, bread, tea, butter, oil, rice, capers, salt, jam -> eggs
          2.44     100.00%          12  milk, bread, butter, eggs, oil, rice, capers, salt, jam -> tea
          2.41      93.33%          14  capers -> oil
          2.41      82.35%          14  oil -> capers
          1.51      92.85%          13  oil, capers -> milk

    """

  expect_report("--about capers", bought, stdout)
}

test "a line that hiding adds makes suggestions, and every receipt is counted" with scenarios {
  bought: List<(Text, Size)> = [
    ("beer,deposit,chips", 2),
    ("beer,deposit", 1),
    ("chips", 1),
    ("milk", 2),
    ("deposit", 1),
    ("bread", 1),
  ]
  stdout = """
    Receipts: 8
    Frequent: on at least 2

    Frequent combinations: 4
      receipts  products
             3  beer
             3  chips
             2  beer, chips
             2  milk

    Strongest suggestions: 2
          lift  confidence    receipts  bought -> also bought
          1.77      66.66%           2  chips -> beer
          1.77      66.66%           2  beer -> chips

    """

  expect_report("--hide deposit -s 2", bought, stdout)
}
