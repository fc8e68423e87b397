// The options' defaults, what they limit, and which values are refused.
import server/scenarios { run_command }
import ../main { with_tool }

test "the help gives the defaults" with scenarios {
  with_tool(() => {
    help = run_command("--help").stdout
    expect help.contains("(0.1% by default)") and help.contains("(20% by default)")
  })
}

test "options limit the suggestions" with scenarios {
  with_tool(() => {
    expect run_command("shop -s 2 --top 1").stdout.ends_with("salsa -> chips\n")
    expect run_command("shop -s 2 --top 0").stdout.ends_with("Strongest suggestions: 0\n")
    expect run_command("shop -s 2 -c 75%").stdout.ends_with("bread -> butter\n")
    expect run_command("shop -s 2 -c 75.1%").stdout.ends_with("butter -> bread\n")
  })
}

test "a bad option is refused" with scenarios {
  with_tool(() => {
    for option in ["--threads 0", "-s 0", "-s 101%", "-c 50", "--top=-1"] {
      result = run_command("shop {option}")
      expect result.exit_code == 2 and result.stdout == ""
    }
  })
}
