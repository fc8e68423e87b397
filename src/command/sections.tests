// What a named product's section has: its least count, its partners and its other tables.
import server/scenarios { CommandResult, run_command }
import ../main { expect_report, shop, with_tool }

test "a named product gets a section" with scenarios {
  stdout = """
    Receipts: 6

    About: butter
    Sold: on 3
    Frequent: on at least 2

    Partners: 1
          lift  confidence    receipts  also bought
          1.50     100.00%           3  bread

    Frequent combinations: 1
      receipts  products
             3  bread, butter

    Strongest suggestions: 2
          lift  confidence    receipts  bought -> also bought
          1.50     100.00%           3  butter -> bread
          1.50      75.00%           3  bread -> butter

    """

  expect_report("--about butter -s 2", [(shop, 1)], stdout)
}

test "a share is of each product's own receipts, and one that never sold has empty tables"
    with scenarios {
  stdout = """
    Receipts: 6

    About: jam
    Sold: on 1
    Frequent: on at least 1

    Partners: 2
          lift  confidence    receipts  also bought
          2.00     100.00%           1  butter
          1.50     100.00%           1  bread

    Frequent combinations: 1
      receipts  products
             1  bread, butter, jam

    Strongest suggestions: 2
          lift  confidence    receipts  bought -> also bought
          2.00     100.00%           1  bread, jam -> butter
          2.00      33.33%           1  bread, butter -> jam

    About: Jam
    Sold: on 0
    Frequent: on at least 1

    Partners: 0

    Frequent combinations: 0

    Strongest suggestions: 0

    About: bread
    Sold: on 4
    Frequent: on at least 3

    Partners: 1
          lift  confidence    receipts  also bought
          1.50      75.00%           3  butter

    Frequent combinations: 2
      receipts  products
             4  bread
             3  bread, butter

    Strongest suggestions: 2
          lift  confidence    receipts  bought -> also bought
          1.50     100.00%           3  butter -> bread
          1.50      75.00%           3  bread -> butter

    """

  expect_report("--about 'jam, Jam,bread' --about 'jam*2' -s 60%", [(shop, 1)], stdout)
}

test "a section's default support is 5% of its receipts, and at least 10" with scenarios {
  bought: List<(Text, Size)> = [
    ("milk", 180),
    ("milk,oats", 11),
    ("milk,cocoa", 10),
    ("rice,saffron", 9),
    ("oats", 4),
    ("rice", 186),
  ]
  stdout = """
    Receipts: 400

    About: milk
    Sold: on 201
    Frequent: on at least 11

    Partners: 1
          lift  confidence    receipts  also bought
          1.45       5.47%          11  oats

    Frequent combinations: 2
      receipts  products
           201  milk
            11  milk, oats

    Strongest suggestions: 1
          lift  confidence    receipts  bought -> also bought
          1.45      73.33%          11  oats -> milk

    About: cocoa
    Sold: on 10
    Frequent: on at least 10

    Partners: 1
          lift  confidence    receipts  also bought
          1.99     100.00%          10  milk

    Frequent combinations: 1
      receipts  products
            10  milk, cocoa

    Strongest suggestions: 1
          lift  confidence    receipts  bought -> also bought
          1.99     100.00%          10  cocoa -> milk

    About: saffron
    Sold: on 9
    Frequent: on at least 10

    Partners: 0

    Frequent combinations: 0

    Strongest suggestions: 0

    """

  expect_report("--about milk,cocoa,saffron", bought, stdout)
}

test "a share that's asked for has no floor of 10, even if it's 5%" with scenarios {
  bought: List<(Text, Size)> = [
    ("tea,milk", 2),
    ("tea,lemon", 1),
    ("tea", 18),
    ("milk", 1),
    ("soap", 9),
  ]
  stdout = """
    Receipts: 31

    About: tea
    Sold: on 21
    Frequent: on at least 2

    Partners: 0

    Frequent combinations: 2
      receipts  products
            21  tea
             2  tea, milk

    Strongest suggestions: 0

    """

  expect_report("--about tea -s 5% -n 0", bought, stdout)
}

test "partners of equal lift go by their receipts, and then by name" with scenarios {
  bought: List<(Text, Size)> = [
    ("ale,nuts,crisps,dip", 2),
    ("ale,nuts,crisps", 2),
    ("ale,Olives,bread", 1),
    ("ale,bread", 1),
    ("nuts", 4),
    ("crisps,milk", 1),
    ("dip,milk", 2),
    ("bread", 2),
    ("Olives", 1),
    ("milk", 8),
  ]
  stdout = """
    Receipts: 24

    About: ale
    Sold: on 6
    Frequent: on at least 1

    Partners: 5
          lift  confidence    receipts  also bought
          3.20      66.66%           4  crisps
          2.00      66.66%           4  nuts
          2.00      33.33%           2  bread
          2.00      33.33%           2  dip
          2.00      16.66%           1  Olives

    Frequent combinations: 5
      receipts  products
             6  ale
             4  nuts, ale, crisps
             2  nuts, ale, crisps, dip
             2  ale, bread
             1  ale, bread, Olives

    Strongest suggestions: 9
          lift  confidence    receipts  bought -> also bought
          6.00     100.00%           1  ale, Olives -> bread
          6.00      50.00%           1  ale, bread -> Olives
          4.80     100.00%           4  nuts, ale -> crisps
          4.00     100.00%           4  nuts, crisps -> ale
          4.00     100.00%           1  bread, Olives -> ale
          3.00     100.00%           4  ale, crisps -> nuts
          3.00      50.00%           2  nuts, ale, crisps -> dip
          2.00      50.00%           2  bread -> ale
          2.00      33.33%           2  ale -> bread

    """

  expect_report("--about ale -s 1", bought, stdout)
}

test "--min-confidence doesn't apply to partners, which needn't be listed pairs" with scenarios {
  bought: List<(Text, Size)> = [
    ("bag,beer,deposit,nuts", 2),
    ("bag,beer*6,deposit*6", 3),
    ("bag,nuts", 1),
    ("bag,milk", 4),
  ]
  stdout = """
    Receipts: 10

    About: beer
    Sold: on 5
    Frequent: on at least 2

    Partners: 2
          lift  confidence    receipts  also bought
          2.00     100.00%           5  deposit
          1.33      40.00%           2  nuts

    Frequent combinations: 2
      receipts  products
             5  bag, beer, deposit
             2  bag, beer, deposit, nuts

    Strongest suggestions: 2
          lift  confidence    receipts  bought -> also bought
          2.00     100.00%           5  bag, deposit -> beer
          2.00     100.00%           5  bag, beer -> deposit

    """

  expect_report("--about beer -s 2 -c 60%", bought, stdout)
}

test "a section takes the largest --top" with scenarios {
  with_tool(() => {
    stdout = run_command("shop --about butter -s 2").stdout
    expect run_command("shop --about butter -s 2 -n {Size.largest()}") == CommandResult { stdout }
  })
}
