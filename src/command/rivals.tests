// The test of 1.1 times, first in the whole report and then in sections.
import server/scenarios
import ../main { expect_report }

test "exactly 1.1 times a smaller combination's confidence is enough" with scenarios {
  bought: List<(Text, Size)> = [
    ("beer,deposit,chips,salsa", 11),
    ("beer,deposit,chips", 9),
    ("chips,salsa", 9),
    ("chips", 11),
    ("beer,deposit", 60),
  ]
  stdout = """
    Receipts: 100
    Frequent: on at least 5

    Frequent combinations: 5
      receipts  products
            80  beer, deposit
            40  chips
            20  beer, deposit, chips
            20  chips, salsa
            11  beer, deposit, chips, salsa

    Strongest suggestions: 5
          lift  confidence    receipts  bought -> also bought
          2.75      55.00%          11  beer, deposit, chips -> salsa
          2.50     100.00%          20  salsa -> chips
          2.50      50.00%          20  chips -> salsa
          1.25     100.00%          80  deposit -> beer
          1.25     100.00%          80  beer -> deposit

    """

  expect_report("-s 5", bought, stdout)
}

test "less than 1.1 times a smaller combination's confidence isn't enough" with scenarios {
  bought: List<(Text, Size)> = [
    ("beer,deposit,chips,salsa", 11),
    ("beer,deposit,chips", 9),
    ("chips,salsa", 9),
    ("chips", 11),
    ("beer,deposit", 60),
    ("chips,salsa", 1),
  ]
  stdout = """
    Receipts: 101
    Frequent: on at least 5

    Frequent combinations: 5
      receipts  products
            80  beer, deposit
            41  chips
            21  chips, salsa
            20  beer, deposit, chips
            11  beer, deposit, chips, salsa

    Strongest suggestions: 4
          lift  confidence    receipts  bought -> also bought
          2.46     100.00%          21  salsa -> chips
          2.46      51.21%          21  chips -> salsa
          1.26     100.00%          80  deposit -> beer
          1.26     100.00%          80  beer -> deposit

    """

  expect_report("-s 5", bought, stdout)
}

test "a smaller combination counts though those in between do worse" with scenarios {
  bought: List<(Text, Size)> = [
    ("tea,milk,sugar,cake", 2),
    ("tea,milk,sugar", 1),
    ("tea,milk", 2),
    ("tea,sugar", 2),
    ("milk,sugar", 2),
    ("tea,milk,cake", 1),
    ("tea,sugar,cake", 1),
    ("milk,sugar,cake", 1),
    ("tea,cake", 8),
    ("soap", 20),
  ]
  stdout = """
    Receipts: 40
    Frequent: on at least 2

    Frequent combinations: 16
      receipts  products
            20  soap
            17  tea
            13  cake
            12  tea, cake
             9  milk
             9  sugar
             6  tea, milk
             6  tea, sugar
             6  milk, sugar
             4  cake, milk
             4  cake, sugar
             3  tea, cake, milk
             3  tea, cake, sugar
             3  tea, milk, sugar
             3  cake, milk, sugar
             2  tea, cake, milk, sugar

    Strongest suggestions: 8
          lift  confidence    receipts  bought -> also bought
          3.33      75.00%           3  cake, sugar -> milk
          3.33      75.00%           3  cake, milk -> sugar
          2.96      66.66%           6  sugar -> milk
          2.96      66.66%           6  milk -> sugar
          2.17      92.30%          12  cake -> tea
          2.17      70.58%          12  tea -> cake
          1.56      66.66%           6  milk -> tea
          1.56      66.66%           6  sugar -> tea

    """

  expect_report("-s 2 -c 60%", bought, stdout)
}

test "a smaller combination counts however many products it lacks" with scenarios {
  hamper = List.filled_by(60, n => "h{(n + 1).zero_pad(2)}").join(", ")
  bought: List<(Text, Size)> = [
    ("chips,salsa,{hamper}", 2),
    ("chips,{hamper}", 2),
    ("chips,salsa", 2),
    ("chips", 2),
    ("salsa", 1),
    ("{hamper}", 12),
    ("milk", 11),
  ]
  stdout = """
    Receipts: 32
    Frequent: on at least 2

    Frequent combinations: 7
      receipts  products
            16  {hamper}
            11  milk
             8  chips
             5  salsa
             4  {hamper}, chips
             4  chips, salsa
             2  {hamper}, chips, salsa

    Strongest suggestions: 4
          lift  confidence    receipts  bought -> also bought
          4.00     100.00%           2  {hamper}, salsa -> chips
          3.20      80.00%           4  salsa -> chips
          3.20      50.00%           4  chips -> salsa
          2.00     100.00%          16  {hamper.trim_prefix("h01, ")} -> h01

    """

  expect_report("-s 2 -n 4", bought, stdout)
}

test "a deposit that comes with every beer makes no copies of a suggestion" with scenarios {
  bought: List<(Text, Size)> = [
    ("chips,salsa,beer,deposit", 1),
    ("chips,beer,deposit", 1),
    ("chips,salsa", 1),
    ("chips", 1),
    ("beer,deposit", 1),
    ("milk", 3),
  ]
  stdout = """
    Receipts: 8
    Frequent: on at least 1

    Frequent combinations: 6
      receipts  products
             4  chips
             3  beer, deposit
             3  milk
             2  chips, beer, deposit
             2  chips, salsa
             1  chips, beer, deposit, salsa

    Strongest suggestions: 5
          lift  confidence    receipts  bought -> also bought
          2.66     100.00%           3  deposit -> beer
          2.66     100.00%           3  beer -> deposit
          2.00     100.00%           2  salsa -> chips
          2.00      50.00%           2  chips -> salsa
          1.33      66.66%           2  beer, deposit -> chips

    """

  expect_report("-s 1", bought, stdout)
}

test "an offer line's copies take none of the places" with scenarios {
  bought: List<(Text, Size)> = [
    ("gin,tonic,offer,chips,salsa", 2),
    ("gin,tonic,offer,chips", 2),
    ("chips,salsa", 2),
    ("chips", 2),
    ("gin,tonic,offer", 4),
    ("gin", 10),
    ("tonic", 10),
  ]
  stdout = """
    Receipts: 32
    Frequent: on at least 2

    Frequent combinations: 7
      receipts  products
            18  gin
            18  tonic
             8  gin, tonic, offer
             8  chips
             4  gin, tonic, chips, offer
             4  chips, salsa
             2  gin, tonic, chips, offer, salsa

    Strongest suggestions: 4
          lift  confidence    receipts  bought -> also bought
          4.00     100.00%           8  gin, tonic -> offer
          4.00     100.00%           4  salsa -> chips
          4.00      50.00%           4  chips -> salsa
          2.00      50.00%           4  gin, tonic, offer -> chips

    """

  expect_report("-s 2 -c 50% -n 4", bought, stdout)
}

test "a bag that's on every receipt is named, and makes no copies" with scenarios {
  bought: List<(Text, Size)> = [
    ("bag,chips,salsa", 2),
    ("bag,chips,salsa,beer,deposit", 2),
    ("bag,beer,deposit", 2),
    ("bag,milk", 6),
  ]
  stdout = """
    Receipts: 12
    Frequent: on at least 2

    Frequent combinations: 5
      receipts  products
            12  bag
             6  bag, milk
             4  bag, beer, deposit
             4  bag, chips, salsa
             2  bag, beer, chips, deposit, salsa

    Strongest suggestions: 4
          lift  confidence    receipts  bought -> also bought
          3.00     100.00%           4  bag, deposit -> beer
          3.00     100.00%           4  bag, beer -> deposit
          3.00     100.00%           4  bag, salsa -> chips
          3.00     100.00%           4  bag, chips -> salsa

    """

  expect_report("-s 2", bought, stdout)
}

test "a section's suggestion is compared with combinations that lack its product" with scenarios {
  bought: List<(Text, Size)> = [
    ("chips,salsa,beer", 2),
    ("chips,beer", 2),
    ("chips,salsa", 3),
    ("chips", 3),
    ("beer", 2),
    ("milk", 8),
  ]
  stdout = """
    Receipts: 20

    About: beer
    Sold: on 6
    Frequent: on at least 1

    Partners: 2
          lift  confidence    receipts  also bought
          1.33      66.66%           4  chips
          1.33      33.33%           2  salsa

    Frequent combinations: 3
      receipts  products
             6  beer
             4  chips, beer
             2  chips, beer, salsa

    Strongest suggestions: 2
          lift  confidence    receipts  bought -> also bought
          1.33      66.66%           4  beer -> chips
          1.33      40.00%           4  chips -> beer

    """

  expect_report("--about beer -s 1", bought, stdout)
}

test "a stocktake's own suggestions are printed if they have no rival" with scenarios {
  bought: List<(Text, Size)> = [
    ("milk,bread", 9),
    ("milk,eggs", 5),
    ("bread,butter", 4),
    ("tea", 6),
    ("rice,oil", 3),
    ("salt", 1),
    ("jam,bread,butter", 1),
    ("capers,oil", 1),
    ("capers,oil,milk", 1),
    ("capers,rice,salt", 1),
    ("milk,bread,eggs,butter,tea,jam,rice,oil,salt,capers", 12),
  ]
  stdout = """
    Receipts: 44

    About: capers
    Sold: on 15
    Frequent: on at least 10

    Partners: 9
          lift  confidence    receipts  also bought
          2.72      86.66%          13  salt
          2.70      80.00%          12  jam
          2.41      93.33%          14  oil
          2.38      86.66%          13  rice
          2.07      80.00%          12  butter
          2.07      80.00%          12  eggs
          1.95      80.00%          12  tea
          1.41      86.66%          13  milk
          1.35      80.00%          12  bread

    Frequent combinations: 5
      receipts  products
            15  capers
            14  oil, capers
            13  milk, oil, capers
            13  rice, capers, salt
            12  milk, bread, tea, butter, eggs, oil, rice, capers, salt, jam

    Strongest suggestions: 10
          lift  confidence    receipts  bought -> also bought
          3.38     100.00%          12  milk, bread, tea, butter, eggs, oil, rice, capers, salt -> jam
          3.14     100.00%          13  rice, capers -> salt
          2.93     100.00%          13  milk, oil -> capers
          2.93     100.00%          13  rice, salt -> capers
          2.75     100.00%          13  capers, salt -> rice
          2.58     100.00%          12  milk, bread, tea, butter, oil, rice, capers, salt, jam -> eggs
          2.44     100.00%          12  milk, bread, butter, eggs, oil, rice, capers, salt, jam -> tea
          2.41      93.33%          14  capers -> oil
          2.41      82.35%          14  oil -> capers
          1.51      92.85%          13  oil, capers -> milk

    """

  expect_report("--about capers", bought, stdout)
}

test "a long order suggests a product only if no part of it does as well" with scenarios {
  rest = List.filled_by(36, n => "s{(n + 3).zero_pad(2)}").join(", ")
  bought: List<(Text, Size)> = [
    ("s01,s02,{rest},jam,honey,capers", 10),
    ("s01,s02,{rest},jam", 1),
    ("s02,{rest}", 1),
    ("s01,{rest}", 1),
    ("{rest}", 2),
    ("capers,jam", 1),
    ("capers", 9),
    ("honey", 3),
    ("milk", 20),
  ]
  stdout = """
    Receipts: 48

    About: capers
    Sold: on 20
    Frequent: on at least 10

    Partners: 4
          lift  confidence    receipts  also bought
          2.20      55.00%          11  jam
          2.00      50.00%          10  s01
          2.00      50.00%          10  s02
          1.84      50.00%          10  honey

    Frequent combinations: 3
      receipts  products
            20  capers
            11  capers, jam
            10  capers, {rest}, honey, jam, s01, s02

    Strongest suggestions: 3
          lift  confidence    receipts  bought -> also bought
          3.69     100.00%          10  capers, {rest}, jam, s01, s02 -> honey
          2.20      91.66%          11  jam -> capers
          2.20      55.00%          11  capers -> jam

    """

  expect_report("--about capers -n 4", bought, stdout)
}
