// relay [--order] [--steps N] [PLAN]
//
// Reads the plan, has the old C module grid and fill each room, searches for better layouts, and
// prints the two for comparison, or the order for the new one.
import cli
import io
import system
import ./extent
import ./layout { Grid }
import ./old_module { OldModule }
import ./parser
import ./plan { Mistake, Room }
import ./planner
import ./report

// Lays tatami so that four corners never meet, and compares the cost with the old row filling.
data Options {
  plan: cli.File?,            // the prices, existing mats and rooms (default: standard input)
  steps: Size = 100_000_000,  // how long to search in each room
  order: Bool,                // list the new layout's mats in place of the report
}

Options is cli.Cli { plan as "PLAN", steps as "--steps N" }

fn grid_room(room: Room) -> Grid {
  OldModule.grid(room.floors, room.alcoves, room.hearths) catch e {
    problem = match e {
      :too_large => "is too large for the old module to grid"
      :stray_hearth => "has a hearth that isn't all on its floor"
    }

    fail Mistake { message: "room {room.name} {problem}" }
  }
}

// The text for standard output, and the lines for standard error.
data Output { text: Text, warnings: List<Text> = [] }

fn relay(input: [u8], max_steps: Size, wants_order: Bool = false) -> Output {
  inn = parser.parse(input.utf8() else fail Mistake { message: "the plan isn't UTF-8 text" })
  fitted = extent.fit(inn)
  grids = fitted.map(room => grid_room(room))
  old_layouts = grids.map(grid => OldModule.fill_rows(grid))
  comparison = planner.compare(grids, old_layouts, inn.existing, inn.prices, max_steps)
  if wants_order {
    Output {
      text: report.write_order(inn, fitted, comparison),
      warnings: report.order_warnings(inn, grids, comparison),
    }
  } else {
    Output { text: report.write(inn, fitted, grids, comparison) }
  }
}

fn main() -> u8 {
  options = cli.read<Options>("relay") catch e { return cli.report(e) }
  input = io.reader_or_stdin(options.plan?.path()).read_all() catch e {
    return io.report(2, "relay: {e}")
  }

  output = relay(input, options.steps, options.order) catch e {
    return io.report(1, "relay: {system.unquoted_line(e.message)}")
  }

  for warning in output.warnings { Log.line("relay: {system.unquoted_line(warning)}") }
  io.with_stdout(add => add(output.text)) catch e {
    return io.report(3, "relay: the output is incomplete: {e}")
  }

  0
}
