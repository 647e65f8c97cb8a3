// These tests run the real main on a simulated machine. This file has the helpers, a plain run and
// the exit codes, and tests/command/ has a file for each other subject.
import server/scenarios { CommandResult, run_command, start_command, write_file }

pub const small_log = "climber,route,outcome\nAnn,Roof,success\n"
const small_scale = "grade,from\nV0,-2\nV1,0\nV2,1\n"

pub const example_log: [u8] = embed "../example/log.csv"
pub const example_scale: [u8] = embed "../example/scale.csv"
pub const example_posted: [u8] = embed "../example/posted.csv"

// The machine starts with the small log in log.csv, and the small scale in scale.csv.
fn with_tool(scene: fn()) {
  files = [("log.csv", small_log.bytes), ("scale.csv", small_scale.bytes)]
  scenarios.run(main, autostart: false, files: files, scene)
}

// Runs any command line on a new machine, after writing these files.
pub fn run_tool(arguments: Str, files: [(Str, [u8])] = [], input: [u8] = []) -> CommandResult {
  var result = CommandResult {}
  with_tool(() => {
    for (name, contents) in files { write_file(name, contents) }
    result = run_command(arguments, input)
  })

  result
}

// Runs the command on a log, a scale and any posted grades.
pub fn run_on(
  log: [u8] = small_log,
  grades: [u8] = small_scale,
  tags: [u8]? = none,
  options: Str = "",
) -> CommandResult {
  var arguments = "log.csv --scale scale.csv"
  var files: List<(Str, [u8])> = [("log.csv", log), ("scale.csv", grades)]
  if tags is some(contents) {
    arguments += " --posted posted.csv"
    files.push(("posted.csv", contents))
  }

  run_tool("{arguments} {options}", files)
}

// Returns what a run printed. It has to have succeeded.
pub fn printed(result: CommandResult) -> Text {
  expect result.exit_code == 0 and result.stderr == ""
  result.stdout
}

pub fn refusal(message: Str) -> CommandResult {
  CommandResult { exit_code: 2, stderr: "routegrade: {message}\n" }
}

// Writes a log from each "climber,route" with its counts of successes and failures.
pub fn log_with(records: [(Str, Int, Int)]) -> Text {
  var text = "climber,route,outcome\n"
  for (names, successes, failures) in records {
    text += "{names},failure\n".repeat(failures) + "{names},success\n".repeat(successes)
  }

  text
}

// 1.32 solves 0.05x = 1 - logistic(2x).
test "grades a log from a file or from standard input" with scenarios {
  stdout = """
    Fitted 1 attempt with penalty 0.05. The fit converged.

    == Ann's group: 1 climber, 1 route, converged after 6 iterations ==

    Climber  Grade  Ability  Successes
    Ann      V2        1.32     1 of 1  always succeeded: grade set mostly by the penalty

    Route  Grade  Difficulty  Successes
    Roof   V0          -1.32     1 of 1  every attempt succeeded: grade set mostly by the penalty

    """
  expect run_on(small_log) == CommandResult { stdout }
  expect run_tool("- --scale scale.csv", input: small_log) == CommandResult { stdout }
}

test "a fit that doesn't converge is printed, and exits with 1" with scenarios {
  result = run_on(options: "--max-iterations 1")
  expect result.exit_code == 1 and result.stderr == "routegrade: the fit didn't converge\n"
  expect result.stdout.contains("did NOT converge") and result.stdout.contains("Roof")
}

test "a reader that goes away ends the tool with 141" with scenarios {
  with_tool(() => {
    process = start_command("log.csv --scale scale.csv")
    process.close_output()
    expect process.wait_for_exit(1m) == 141
  })
}
