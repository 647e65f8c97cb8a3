// These tests run the real main on a simulated machine.
import server/scenarios { CommandResult, run_command, start_command, write_file }

pub const small_log = "climber,route,outcome\nAnn,Roof,success\n"
const small_scale = "grade,from\nV0,-2\nV1,0\nV2,1\n"

const readme: [u8] = embed "../README.md"
pub const example_log: [u8] = embed "../example/log.csv"
pub const example_scale: [u8] = embed "../example/scale.csv"
pub const example_posted: [u8] = embed "../example/posted.csv"

// The machine starts with the small log in log.csv, and the small scale in scale.csv.
fn with_tool(scene: fn()) {
  files = [("log.csv", small_log.bytes), ("scale.csv", small_scale.bytes)]
  scenarios.run(main, autostart: false, files: files, scene)
}

// Runs any command line on a new machine, after writing these files.
pub fn run_tool(arguments: Str, files: [(Str, [u8])] = [], input: [u8] = []) -> CommandResult {
  var result = CommandResult {}
  with_tool(() => {
    for (name, contents) in files { write_file(name, contents) }
    result = run_command(arguments, input)
  })

  result
}

// Runs the command on a log, a scale and any posted grades.
pub fn run_on(
  log: [u8] = small_log,
  grades: [u8] = small_scale,
  tags: [u8]? = none,
  options: Str = "",
) -> CommandResult {
  var arguments = "log.csv --scale scale.csv"
  var files: List<(Str, [u8])> = [("log.csv", log), ("scale.csv", grades)]
  if tags is some(contents) {
    arguments += " --posted posted.csv"
    files.push(("posted.csv", contents))
  }

  run_tool("{arguments} {options}", files)
}

// Returns what a run printed. It has to have succeeded.
pub fn printed(result: CommandResult) -> Text {
  expect result.exit_code == 0 and result.stderr == ""
  result.stdout
}

pub fn refusal(message: Str) -> CommandResult {
  CommandResult { exit_code: 2, stderr: "routegrade: {message}\n" }
}

// Writes a log from each "climber,route" with its counts of successes and failures.
pub fn log_with(records: [(Str, Int, Int)]) -> Text {
  var text = "climber,route,outcome\n"
  for (names, successes, failures) in records {
    text += "{names},failure\n".repeat(failures) + "{names},success\n".repeat(successes)
  }

  text
}

// 1.32 solves 0.05x = 1 - logistic(2x).
test "grades a log from a file or from standard input" with scenarios {
  stdout = """
    Fitted 1 attempt with penalty 0.05. The fit converged.

    == Ann's group: 1 climber, 1 route, converged after 6 iterations ==

    Climber  Grade  Ability  Successes
    Ann      V2        1.32     1 of 1  always succeeded: grade set mostly by the penalty

    Route  Grade  Difficulty  Successes
    Roof   V0          -1.32     1 of 1  every attempt succeeded: grade set mostly by the penalty

    """
  expect run_on(small_log) == CommandResult { stdout }
  expect run_tool("- --scale scale.csv", input: small_log) == CommandResult { stdout }
}

fn indented(text: Str) -> Text {
  text.lines().map(line => if line.is_empty() { "" } else { "    {line}" }).join("\n")
}

test "the example prints what README.md shows" with scenarios {
  result = run_on(example_log, example_scale)
  expect result.exit_code == 0
  expect readme.contains("That prints:\n\n{indented(result.stdout)}\n\n## The files")
}

test "the example with posted grades prints what README.md shows" with scenarios {
  stdout = printed(run_on(example_log, example_scale, example_posted))
  expect readme.contains("That prints:\n\n{indented(stdout)}\n\nThe fit is the same")
}

// One list would put Kids' Cave, at 1.52, above Black Roof, at 1.35.
test "each group's hardest routes are listed apart" with scenarios {
  lists = """
    Hardest routes in Ann's group:
      1. Black Roof (V5)
      2. Red Arete (V3)

    Hardest routes in Eve's group:
      1. Kids' Cave (V5)
      2. Kids' Ladder (V0), grade set mostly by the penalty

    """
  tables = run_on(example_log, example_scale).stdout
  expect run_on(example_log, example_scale, options: "--hardest 2")
    == CommandResult { stdout: "{tables}\n{lists}" }
  expect readme.contains("That adds:\n\n{indented(lists)}\n\n- ")
}

test "--hardest takes the numbers that --max-iterations does" with scenarios {
  option = each("--max-iterations", "--hardest")
  value = each("+9", "09", "{Int.max_value()}")
  expect run_on(options: "{option} {value}").exit_code == 0
}

test "--hardest is refused without a whole number" with scenarios {
  value = each("2.5", "2.0", "two", "", "9223372036854775808")
  result = run_on(options: "--hardest {value}")
  expect result.exit_code == 2 and result.stdout == "" and result.stderr.contains("--hardest")
}

test "the help describes --hardest" with scenarios {
  help = run_tool("--help").stdout
  expect help.contains("--hardest N") and help.contains("N hardest routes")
}

test "the defaults are the ones that README.md gives" with scenarios {
  help = run_tool("--help").stdout
  expect help.contains("(0.05 by default)") and help.contains("(200 by default)")
}

// Runs a gym whose grades are 1.1 logits apart, and whose routes are all correctly posted. Everyone
// climbs within a grade of their own, and succeeds as often as the model predicts.
fn run_known_gym(top_grade: Int, climbers_per_grade: Int, routes_per_grade: Int) -> Text {
  var grades = "grade,from\n", tags = "route,grade\n", records = List<(Text, Int)>()
  for grade in 0..=top_grade {
    grades += "V{grade},{scale.Logits.units(110 * grade)}\n"
    for route in 0..routes_per_grade {
      tags += "route-{grade}-{route},V{grade}\n"
      for level in max(grade - 1, 0)..=min(grade + 1, top_grade) {
        for climber in 0..climbers_per_grade {
          records.push(("climber-{level}-{climber},route-{grade}-{route}", 2 + level - grade))
        }
      }
    }
  }

  gym_log = log_with(records.map(((names, successes)) => (names[..], successes, 4 - successes)))
  printed(run_on(gym_log, grades, tags))
}

test "the default penalty gets no correct tag disputed from V0 to V10" with scenarios {
  expect run_known_gym(10, 10, 3).count("than posted") == 0
}

// Any penalty squeezes a wider or a thinner gym more, as README.md warns.
test "by default, a well-tried route is within a grade of the truth, and isn't disputed" (
  shape: (u8, u8, u8),
) with scenarios {
  (top_grade, climbers, routes) =
    (10 - Int(shape.0) % 10, 10 + Int(shape.1) % 6, 3 + Int(shape.2) % 3)
  stdout = run_known_gym(top_grade, climbers, routes)
  rows = stdout.lines().filter(line => line.starts_with("route-"))
  expect rows.size == (top_grade + 1) * routes
  for row in rows {
    [found, truth] = row.words().filter_map(word => (try word.strip_prefix("V")).to_int())
      else panic("a row has a grade and a posted grade")
    expect (found - truth).abs() <= 1
    expect not row.ends_with("than posted")
  }
}

// 1.68 solves 0.02x = 1 - logistic(2x).
test "a weaker penalty lets a perfect record go further" with scenarios {
  result = run_on(options: "--penalty 0.02")
  expect result.stdout.contains("Ann      V2        1.68")
}

// 3.92 solves 0.0001x = 1 - logistic(2x). A fit that stops early prints 3.91.
test "the weakest penalty is accepted, and its estimate is right to the last place" with scenarios {
  result = run_on(options: "--penalty 0.0001")
  expect result.exit_code == 0
  expect result.stdout.starts_with("Fitted 1 attempt with penalty 0.0001. The fit converged.")
  expect result.stdout.contains("Ann      V2        3.92")
}

test "a fit that doesn't converge is printed, and exits with 1" with scenarios {
  result = run_on(options: "--max-iterations 1")
  expect result.exit_code == 1 and result.stderr == "routegrade: the fit didn't converge\n"
  expect result.stdout.contains("did NOT converge") and result.stdout.contains("Roof")
}

// A long, perfect record at the weakest penalty takes many iterations.
test "the fit runs for as many iterations as the option allows" with scenarios {
  limit = each(2, 21)
  long_log = small_log + "Ann,Roof,success\n".repeat(5000)
  result = run_on(long_log, options: "--penalty 0.0001 --max-iterations {limit}")
  expect result.stdout.contains("NOT converged after {limit} iterations")
}

test "an option that's out of range is refused" with scenarios {
  option = each("--penalty", "--max-iterations", "--hardest")
  value = each("0", "-1", "0.00009", "nan", "inf", "1e999")
  result = run_on(options: "{option} {value}")
  expect result.exit_code == 2 and result.stdout == "" and result.stderr.contains(option)
}

test "a reader that goes away ends the tool with 141" with scenarios {
  with_tool(() => {
    process = start_command("log.csv --scale scale.csv")
    process.close_output()
    expect process.wait_for_exit(1m) == 141
  })
}
