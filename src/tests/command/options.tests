// Which options the command takes, and what its help says of them.
import server/scenarios
import /src/main { run_on, run_tool }

test "an option that's out of range is refused" with scenarios {
  option = each("--penalty", "--max-iterations", "--hardest")
  value = each("0", "-1", "0.00009", "nan", "inf", "1e999")
  result = run_on(options: "{option} {value}")
  expect result.exit_code == 2 and result.stdout == "" and result.stderr.contains(option)
}

test "--hardest takes the numbers that --max-iterations does" with scenarios {
  option = each("--max-iterations", "--hardest")
  value = each("+9", "09", "{Int.max_value()}")
  expect run_on(options: "{option} {value}").exit_code == 0
}

test "--hardest is refused without a whole number" with scenarios {
  value = each("2.5", "2.0", "two", "", "9223372036854775808")
  result = run_on(options: "--hardest {value}")
  expect result.exit_code == 2 and result.stdout == "" and result.stderr.contains("--hardest")
}

test "the help describes --hardest" with scenarios {
  help = run_tool("--help").stdout
  expect help.contains("--hardest N") and help.contains("N hardest routes")
}

test "the defaults are the ones that README.md gives" with scenarios {
  help = run_tool("--help").stdout
  expect help.contains("(0.05 by default)") and help.contains("(200 by default)")
}
