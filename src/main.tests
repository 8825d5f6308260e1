// These tests run the real main on a simulated machine.
import server/scenarios { CommandResult, run_command }

fn with_tool(scene: fn()) { scenarios.run(main, autostart: false, scene) }

fn expect_line(arguments: Str, line: Str) {
  expect run_command(arguments) == CommandResult { stdout: "{line}\n" }
}

fn expect_refusal(arguments: Str, message: Str) {
  result = run_command(arguments)
  expect result.exit_code == 2
  expect result.stdout == ""
  expect result.stderr.contains(message)
}

test "an elongation's line has the name, the lit fraction and the age" with scenarios {
  with_tool(() => {
    expect_line("elongation 0", "elongation 0: New Moon, 0.0% lit, 0.0 days old")
    expect_line("elongation 60", "elongation 60: Waxing Crescent, 25.0% lit, 4.9 days old")
    expect_line("elongation 90", "elongation 90: First Quarter, 50.0% lit, 7.3 days old")
    expect_line("elongation 120", "elongation 120: Waxing Gibbous, 75.0% lit, 9.8 days old")
    expect_line("elongation 180", "elongation 180: Full Moon, 100.0% lit, 14.7 days old")
    expect_line("elongation 240", "elongation 240: Waning Gibbous, 75.0% lit, 19.6 days old")
    expect_line("elongation -90", "elongation 270: Last Quarter, 50.0% lit, 22.1 days old")
    expect_line("elongation 359.5", "elongation 359.5: Waning Crescent, 0.0% lit, 29.4 days old")
    expect_line("elongation 360", "elongation 0: New Moon, 0.0% lit, 0.0 days old")
    expect_line("elongation -0.0", "elongation 0: New Moon, 0.0% lit, 0.0 days old")
  })
}

test "an elongation has to be a finite number" with scenarios {
  with_tool(() => {
    for word in ["half", "nan", "inf", "1e999"] {
      expect_refusal("elongation {word}", "has to be a number")
    }
  })
}
