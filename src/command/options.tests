// The options' defaults, what they limit, and which values are refused.
import server/scenarios { run_command }
import ../main { expect_report, with_tool }

test "the help gives the defaults" with scenarios {
  with_tool(() => {
    help = run_command("--help").stdout
    expect help.contains("(0.1% by default)") and help.contains("(20% by default)")
  })
}

test "by default, 0.1% of the receipts is frequent, and 20% is confident enough" with scenarios {
  bought: List<(Text, Size)> = [
    ("nori,rice", 2),
    ("rice", 8),
    ("lime,gin", 2),
    ("gin", 9),
    ("saffron", 1),
    ("milk", 979),
  ]
  stdout = """
    Receipts: 1001
    Frequent: on at least 2

    Frequent combinations: 5
      receipts  products
           979  milk
            11  gin
            10  rice
             2  gin, lime
             2  rice, nori

    Strongest suggestions: 3
          lift  confidence    receipts  bought -> also bought
        100.10     100.00%           2  nori -> rice
        100.10      20.00%           2  rice -> nori
         91.00     100.00%           2  lime -> gin

    """

  expect_report("", bought, stdout)
}

test "options limit the suggestions" with scenarios {
  with_tool(() => {
    expect run_command("shop -s 2 --top 1").stdout.ends_with("salsa -> chips\n")
    expect run_command("shop -s 2 --top 0").stdout.ends_with("Strongest suggestions: 0\n")
    expect run_command("shop -s 2 -c 75%").stdout.ends_with("bread -> butter\n")
    expect run_command("shop -s 2 -c 75.1%").stdout.ends_with("butter -> bread\n")
  })
}

test "a bad option is refused" with scenarios {
  with_tool(() => {
    for option in ["--threads 0", "-s 0", "-s 101%", "-c 50", "--top=-1"] {
      result = run_command("shop {option}")
      expect result.exit_code == 2 and result.stdout == ""
    }
  })
}

test "--min-confidence needs its percent sign" with scenarios {
  with_tool(() => {
    result = run_command("-c 50", input: "tea,jam\n")
    expect result.exit_code == 2 and result.stdout == ""
    expect result.stderr.contains("min-confidence")
  })
}
