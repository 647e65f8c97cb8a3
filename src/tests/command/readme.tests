// README.md's examples have to run as they're shown.
import server/scenarios { CommandResult }
import /src/main { example_log, example_posted, example_scale, printed, run_on }

const readme: [u8] = embed "../../../README.md"

fn indented(text: Str) -> Text {
  text.lines().map(line => if line.is_empty() { "" } else { "    {line}" }).join("\n")
}

test "the example's files begin as README.md shows" {
  (name, file, line_count) =
    each(("log", example_log, 4), ("scale", example_scale, 4), ("posted", example_posted, 3))
  start = file.utf8_lossy().lines().first_items(line_count).join("\n")
  expect readme.contains("example/{name}.csv begins:\n\n{indented(start)}\n\n")
}

test "the example prints what README.md shows" with scenarios {
  result = run_on(example_log, example_scale)
  expect result.exit_code == 0
  expect readme.contains("That prints:\n\n{indented(result.stdout)}\n\n## Reading the report")
}

test "the example with posted grades prints what README.md shows" with scenarios {
  stdout = printed(run_on(example_log, example_scale, example_posted))
  expect readme.contains("That prints:\n\n{indented(stdout)}\n\nThe fit is the same")
}

// One list would put Kids' Cave, at 1.52, above Black Roof, at 1.35.
test "each group's hardest routes are listed apart" with scenarios {
  lists = """
    Hardest routes in Ann's group:
      1. Black Roof (V5)
      2. Red Arete (V3)

    Hardest routes in Eve's group:
      1. Kids' Cave (V5)
      2. Kids' Ladder (V0), grade set mostly by the penalty

    """
  tables = run_on(example_log, example_scale).stdout
  expect run_on(example_log, example_scale, options: "--hardest 2")
    == CommandResult { stdout: "{tables}\n{lists}" }
  expect readme.contains("That adds:\n\n{indented(lists)}\n\n- ")
}
