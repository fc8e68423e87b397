// Which products --about and --range name, and which names are refused.
import server/scenarios { CommandResult, run_command }
import ../main { expect_refusal, text_of, with_tool }

test "each named product gets one section, with those of --about first" with scenarios {
  with_tool(() => {
    scenarios.write_file("one", "tea\nmilk")
    scenarios.write_file("two", "jam,chips")
    result = run_command("--range one --about milk,jam --range two --about bread -s 50% shop")
    values = result.stdout.lines()
      .filter(line => ["About:", "Sold:", "Frequent:"].any(label => line.starts_with(label)))
      .filter_map(line => line.words().last())
    expect values.join(" ") == "milk 3 2 jam 1 1 bread 4 2 tea 0 1 chips 2 1"
  })
}

test "a range file follows a receipt's rules, and --top limits each section" with scenarios {
  bought: List<(Text, Size)> = [
    ("nori,wasabi", 2),
    ("tea,honey", 2),
    ("tea,scones", 3),
    ("lime,tonic", 2),
    ("lime,gin", 2),
    ("5* brandy*1,tea", 1),
  ]
  stdout = """
    Receipts: 12

    About: lime
    Sold: on 4
    Frequent: on at least 2

    Partners: 1
          lift  confidence    receipts  also bought
          3.00      50.00%           2  gin

    Frequent combinations: 3
      receipts  products
             4  lime
             2  lime, gin
             2  lime, tonic

    Strongest suggestions: 1
          lift  confidence    receipts  bought -> also bought
          3.00     100.00%           2  gin -> lime

    About: tea
    Sold: on 6
    Frequent: on at least 2

    Partners: 1
          lift  confidence    receipts  also bought
          2.00      50.00%           3  scones

    Frequent combinations: 3
      receipts  products
             6  tea
             3  tea, scones
             2  tea, honey

    Strongest suggestions: 1
          lift  confidence    receipts  bought -> also bought
          2.00     100.00%           3  scones -> tea

    About: 5* brandy
    Sold: on 1
    Frequent: on at least 2

    Partners: 0

    Frequent combinations: 0

    Strongest suggestions: 0

    """

  with_tool(() => {
    scenarios.write_file("range.txt", "\u{feff}tea\r\n\r\n 5* brandy*1 ,lime\r\n")
    scenarios.write_file("receipts.txt", text_of(bought))
    expect run_command("--range range.txt --about lime -s 2 -n 1 receipts.txt")
      == CommandResult { stdout }
  })
}

test "a bad name, no name or a range that can't be read gives no report" with scenarios {
  with_tool(() => {
    scenarios.write_file("blank", " ,\n\n")
    scenarios.write_file("bad", "tea\n\n*2")
    expect_refusal("--about 'bread, 5* brandy'", "--about: expected a number after *")
    expect_refusal("--about bread --about ''", "--about: no product is named")
    expect_refusal("--about bread --range blank", "--range blank: no product is named")
    expect_refusal("--range bad", "--range bad: line 3: a quantity has no product before it")
    expect_refusal("--range x", "--range \"x\": no such file or folder")
  })
}
