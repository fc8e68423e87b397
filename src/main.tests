// Helpers for the tests in command/, which run the real main on a simulated machine.
import server/scenarios { CommandResult, run_command }

// This is README.md's example.
pub const shop = """
  bread, butter, milk*2
  bread, butter
  bread, butter, jam
  chips, salsa*3, milk
  chips, salsa, chips
  milk, bread
  """

pub fn with_tool(scene: fn()) { with_shop(shop, scene) }

// The machine has these receipts in a file called shop.
pub fn with_shop(receipts: Str, scene: fn()) {
  scenarios.run(main, autostart: false, files: [("shop", receipts)], scene)
}

// Takes each receipt with its number of copies.
pub fn text_of(bought: [(Text, Size)]) -> Text {
  bought.map(((line, copies)) => "{line}\n".repeat(copies)).join("")
}

pub fn expect_report(options: Str, bought: [(Text, Size)], stdout: Str) {
  input = text_of(bought)
  with_tool(() => {
    expect run_command(options, input: input) == CommandResult { stdout }
  })
}

pub fn expect_refusal(options: Str, message: Str) {
  expect run_command(options, input: shop)
    == CommandResult { exit_code: 2, stderr: "together: {message}\n" }
}
