// These tests run the real main on a simulated machine.
import server/scenarios { CommandResult, run_command }

const shop = """
  bread, butter, milk*2
  bread, butter
  bread, butter, jam
  chips, salsa*3, milk
  chips, salsa, chips
  milk, bread
  """

fn with_tool(scene: fn()) {
  scenarios.run(main, autostart: false, files: [("shop", shop)], scene)
}

test "it reports on a file, or on standard input" with scenarios {
  with_tool(() => {
    expected = CommandResult { stdout: "6 receipts\n" }
    expect run_command("shop") == expected
    expect run_command("", input: shop) == expected
    expect run_command("- --threads 1", input: shop) == expected
  })
}

test "input that can't be read gives an error and no report" with scenarios {
  with_tool(() => {
    expect run_command("x")
      == CommandResult { exit_code: 2, stderr: "together: \"x\": no such file or folder\n" }
    expect run_command("", input: "tea\njam*two\n")
      == CommandResult { exit_code: 1, stderr: "together: line 2: expected a number after *\n" }
  })
}

test "a bad option is refused" with scenarios {
  with_tool(() => {
    for option in ["--threads 0"] {
      result = run_command("shop {option}")
      expect result.exit_code == 2 and result.stdout == ""
    }
  })
}
