// These tests run the real main, and the real C module, on a simulated machine. Those here are
// about the command line and the exit codes. The ones in cases/ use the same helpers for whole
// plans.
import server/scenarios { CommandResult, run_command, start_command, write_file }

const example: [u8] = embed "../examples/inn.plan"
const example_report: [u8] = embed "../examples/inn.report"
const tea_plan: [u8] = embed "../examples/tea.plan"
pub const prices = "price full 100\nprice half 70\n"

// The prices in the owner's own plans.
pub const inn_prices = "price full 12000\nprice half 8000\n"

pub fn with_tool(scene: fn()) {
  scenarios.run(main, autostart: false, files: [("inn.plan", example.utf8_lossy())], scene)
}

// Expects the tool to succeed on this plan, and to print just this.
pub fn expect_prints(options: Str, input: Str, stdout: Str, stderr: Str = "") {
  with_tool(() => {
    expect run_command(options, input) == CommandResult { stdout, stderr }
  })
}

pub fn refusal(exit_code: u8, message: Str) -> CommandResult {
  CommandResult { exit_code, stderr: "relay: {message}\n" }
}

// These two skip the simulated machine, which makes them quicker.
pub fn report_for(input: Str, max_steps: Size) -> Text { relay(input, max_steps).text }

pub fn order_for(input: Str, max_steps: Size) -> Text {
  relay(input, max_steps, wants_order: true).text
}

test "the example, from a file or standard input" with scenarios {
  expected = CommandResult { stdout: example_report.utf8_lossy() }
  with_tool(() => {
    expect run_command("inn.plan") == expected
    expect run_command("", input: example.utf8_lossy()) == expected
  })
}

test "the README's example, even with a byte-order mark and CR LF" with scenarios {
  text = tea_plan.utf8_lossy()
  saved = each(text, "\u{feff}" + text.replace("\n", "\r\n"))
  stdout = """
    Tea room: 4-mat floor
    Old layout                   New layout
    ┌───────────┬─────┬─────┐    ┌───────────┬─────┬─────┐
    │    A1     │ new │░░░░░│    │    A1     │     │░░░░░│
    ├─────┬─────┼─────┤░░░░░│    ├─────┬─────┤ A2  │░░░░░│
    │ new │▓▓▓▓▓│ new │░░░░░│    │     │▓▓▓▓▓│     │░░░░░│
    ├─────┴─────┼─────┼─────┘    │ A3  ├─────┴─────┼─────┘
    │    A2     │ new │          │     │    new    │
    └───────────┴─────┘          └─────┴───────────┘

    ▓ hearth   ░ alcove   X four corners meet   new: a mat to buy

                      Old layout  New layout
    Full mats reused           2           3
    Half mats reused           0           0
    Full mats to buy           0           1
    Half mats to buy           4           0
    Cost                 ¥32,000     ¥12,000

    The new layout saves ¥20,000.
    No valid layout that respects the alcoves is cheaper.

    """
  with_tool(() => {
    write_file("plans/tea.plan", saved)
    expect run_command("plans/tea.plan") == CommandResult { stdout }
  })
}

test "--steps cuts the search short" with scenarios {
  with_tool(() => {
    expect run_command("inn.plan --steps 0").stdout.ends_with("may exist. Try a larger --steps.\n")
  })
}

test "each failure has its message and exit code" with scenarios {
  side = each(46_340, 99_999)
  with_tool(() => {
    expect run_command("", input: "price full")
      == refusal(1, "line 1: expected a size and a price, as in: price full 12000")
    expect run_command("", input: prices + "room A\nfloor 0 0 2 2\nhearth 2 2 1 1")
      == refusal(1, "room A has a hearth that isn't all on its floor")
    expect run_command("", input: inn_prices + "room Tea room\nfloor 0 0 3 3\nhearth 2 2 2 1\n")
      == refusal(1, "room Tea room has a hearth that isn't all on its floor")
    expect run_command("", input: prices + "room A\nfloor 0 0 {side} {side}") == refusal(
      1,
      "room A takes the plan past 10,000,000 squares, which is the most that can be drawn",
    )
    expect run_command("x") == refusal(2, "\"x\": no such file or folder")
    expect run_command("gone.plan") == refusal(2, "\"gone.plan\": no such file or folder")
    expect run_command("inn.plan --steps -1").exit_code == 2
  })

  expect relay([0xff], 0) fails Mistake { message: "the plan isn't UTF-8 text" }
}

test "a room that the old module can't grid is refused" {
  OldModule.grid.answer_next(old_module.GridError.too_large)
  expect relay(prices + "room A\nfloor 0 0 1 1", 0) fails Mistake {
    message: "room A is too large for the old module to grid",
  }
}

test "a reader that goes away ends the tool with 141" with scenarios {
  with_tool(() => {
    process = start_command("inn.plan")
    process.close_output()
    expect process.wait_for_exit(1m) == 141
  })
}
