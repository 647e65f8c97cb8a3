// routegrade LOG --scale FILE [--posted FILE] [--hardest N]
//
// Reads the files and prints the report. No other module uses a port.
import cli
import io
import system
import ./attempts
import ./hardest
import ./posted
import ./rasch
import ./report
import ./scale
import ./sheet

// Estimates climbers' abilities and routes' difficulties from a log, and prints them as grades.
//
// LOG is a CSV file with the columns climber, route and outcome (success or failure), or - for
// standard input.
data Options {
  log: cli.FileOrDash,
  scale: cli.File,  // a CSV file with the columns grade and from (in logits), easiest first
  posted: cli.File?,  // a CSV file with the columns route and grade, to anchor the grades to
  penalty: rasch.Penalty = 0.05,  // how hard to pull estimates toward the average
  max_iterations: rasch.IterationLimit = 200,  // when to give up on converging
  hardest: hardest.Place?,  // also list each group's N hardest routes, and any that tie with them
}

Options is cli.Cli {
  log as "LOG", scale as "--scale FILE", posted as "--posted FILE", penalty as "--penalty STRENGTH"
}

const exit_not_converged: u8 = 1
const exit_bad_input: u8 = 2
const exit_output_lost: u8 = 3

data BadInput { message: Text }

// Reads standard input if there's no path.
fn load<T: Owned>(path: Path?, name: Str, parse: fn(Str) -> T fails sheet.Invalid) -> T {
  bytes = io.reader_or_stdin(path).read_all() catch e {
    fail BadInput { message: "{e.unquoted()}" }
  }

  text = bytes.utf8() else fail BadInput { message: "{name}: the file isn't UTF-8 text" }
  parse(text) catch e { fail BadInput { message: "{name}: {e.message}" } }
}

fn make_report(options: Options) -> report.Report {
  grades = load(options.scale.path(), options.scale.text(), scale.parse)

  // Anchoring moves routes toward the middles of their posted grades.
  if options.posted is not none and not grades.has_middles() {
    fail BadInput { message: "{options.scale.text()}: --posted needs at least two grades" }
  }

  posted_grades = options.posted.map(file => {
    load(file.path(), file.text(), text => posted.parse(text, grades))
  })

  log_name = options.log.file()?.text() else "standard input"
  log = load(options.log.path(), log_name, attempts.parse)
  settings = rasch.Settings { penalty: options.penalty, max_iterations: options.max_iterations }
  report.of(log, grades, settings, posted_grades, options.hardest)
}

fn main() -> u8 {
  claim cli.read called
  claim after cli.read(_, _, _, _, _) returned _ { make_report called }

  // The codes are README.md's, and are written out so that they check the constants too.
  claim if make_report failed _ { result == 2 and io.with_stdout never called }
  claim every make_report(_) returned made {
    if io.with_stdout failed _ {
      result == 3
    } else {
      io.printed() == made.text.bytes and result == if made.is_converged { 0 } else { 1 }
    }
  }

  options = cli.read<Options>("routegrade") catch e { return cli.report(e) }
  result = make_report(options) catch e {
    return io.report(exit_bad_input, "routegrade: {system.unquoted_line(e.message)}")
  }

  io.with_stdout(add => add(result.text)) catch e {
    return io.report(exit_output_lost, "routegrade: the report is incomplete: {e}")
  }

  if result.is_converged {
    0
  } else {
    io.report(exit_not_converged, "routegrade: the fit didn't converge")
  }
}
