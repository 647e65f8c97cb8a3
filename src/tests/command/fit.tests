// What the penalty and the iteration limit do to the fit.
import server/scenarios
import /src/main { log_with, printed, run_on, small_log }
import /src/scale

// Runs a gym whose grades are 1.1 logits apart, and whose routes are all correctly posted. Everyone
// climbs within a grade of their own, and succeeds as often as the model predicts.
fn run_known_gym(top_grade: Int, climbers_per_grade: Int, routes_per_grade: Int) -> Text {
  var grades = "grade,from\n", tags = "route,grade\n", records = List<(Text, Int)>()
  for grade in 0..=top_grade {
    grades += "V{grade},{scale.Logits.units(110 * grade)}\n"
    for route in 0..routes_per_grade {
      tags += "route-{grade}-{route},V{grade}\n"
      for level in max(grade - 1, 0)..=min(grade + 1, top_grade) {
        for climber in 0..climbers_per_grade {
          records.push(("climber-{level}-{climber},route-{grade}-{route}", 2 + level - grade))
        }
      }
    }
  }

  gym_log = log_with(records.map(((names, successes)) => (names[..], successes, 4 - successes)))
  printed(run_on(gym_log, grades, tags))
}

test "the default penalty gets no correct tag disputed from V0 to V10" with scenarios {
  expect run_known_gym(10, 10, 3).count("than posted") == 0
}

// Any penalty squeezes a wider or a thinner gym more, as README.md warns.
test "by default, a well-tried route is within a grade of the truth, and isn't disputed" (
  shape: (u8, u8, u8),
) with scenarios {
  (top_grade, climbers, routes) =
    (10 - Int(shape.0) % 10, 10 + Int(shape.1) % 6, 3 + Int(shape.2) % 3)
  stdout = run_known_gym(top_grade, climbers, routes)
  rows = stdout.lines().filter(line => line.starts_with("route-"))
  expect rows.size == (top_grade + 1) * routes
  for row in rows {
    [found, truth] = row.words().filter_map(word => (try word.strip_prefix("V")).to_int())
      else panic("a row has a grade and a posted grade")
    expect (found - truth).abs() <= 1
    expect not row.ends_with("than posted")
  }
}

// 1.68 solves 0.02x = 1 - logistic(2x).
test "a weaker penalty lets a perfect record go further" with scenarios {
  result = run_on(options: "--penalty 0.02")
  expect result.stdout.contains("Ann      V2        1.68")
}

// 3.92 solves 0.0001x = 1 - logistic(2x). A fit that stops early prints 3.91.
test "the weakest penalty is accepted, and its estimate is right to the last place" with scenarios {
  result = run_on(options: "--penalty 0.0001")
  expect result.exit_code == 0
  expect result.stdout.starts_with("Fitted 1 attempt with penalty 0.0001. The fit converged.")
  expect result.stdout.contains("Ann      V2        3.92")
}

// A long, perfect record at the weakest penalty takes many iterations.
test "the fit runs for as many iterations as the option allows" with scenarios {
  limit = each(2, 21)
  long_log = small_log + "Ann,Roof,success\n".repeat(5000)
  result = run_on(long_log, options: "--penalty 0.0001 --max-iterations {limit}")
  expect result.stdout.contains("NOT converged after {limit} iterations")
}
