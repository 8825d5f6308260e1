// `elongation`: its line, and angles outside one turn.
import server/scenarios { read_file_bytes, run_command }
import /src/main { expect_lines, picture, with_tool }

test "an elongation's line has the name, the lit fraction and the age" with scenarios {
  with_tool(() => {
    expect_lines("elongation 0", "elongation 0: New Moon, 0.0% lit, 0.0 days old")
    expect_lines("elongation 60", "elongation 60: Waxing Crescent, 25.0% lit, 4.9 days old")
    expect_lines("elongation 90", "elongation 90: First Quarter, 50.0% lit, 7.3 days old")
    expect_lines("elongation 120", "elongation 120: Waxing Gibbous, 75.0% lit, 9.8 days old")
    expect_lines("elongation 180", "elongation 180: Full Moon, 100.0% lit, 14.7 days old")
    expect_lines("elongation 240", "elongation 240: Waning Gibbous, 75.0% lit, 19.6 days old")
    expect_lines("elongation -90", "elongation 270: Last Quarter, 50.0% lit, 22.1 days old")
    expect_lines("elongation 359.5", "elongation 359.5: Waning Crescent, 0.0% lit, 29.4 days old")
    expect_lines("elongation 360", "elongation 0: New Moon, 0.0% lit, 0.0 days old")
    expect_lines("elongation -0.0", "elongation 0: New Moon, 0.0% lit, 0.0 days old")
  })
}

test "an elongation outside one turn is printed with no stray digits" with scenarios {
  with_tool(() => {
    expect_lines("elongation -300.1", "elongation 59.9: Waxing Crescent, 24.9% lit, 4.9 days old")
    expect_lines("elongation 360.1", "elongation 0.1: New Moon, 0.0% lit, 0.0 days old")
  })
}

type Millionths = Int where 0 <= it < 360_000_000
type Turns = Int where -1000 <= it <= 1000

fn decimal(millionths: Int) -> Text {
  size = millionths.abs()
  "{if millionths < 0 { "-" } else { "" }}{size / 1_000_000}.{(size % 1_000_000).zero_pad(6)}"
}

test "whole turns change neither an elongation's line nor its picture" (
  angle: Millionths,
  turns: Turns,
) with scenarios {
  plain = "elongation {decimal(angle)}"
  turned = "elongation {decimal(angle + turns * 360_000_000)}"
  with_tool(() => {
    line = run_command(turned).stdout
    expect line == run_command(plain).stdout
    expect line.starts_with("elongation {F64(angle) / 1e6}: ")
    expect picture(turned, "moon.svg") == picture(plain, "moon.svg")
  })
}

test "an elongation and a limb outside one turn are drawn, under a name in capitals"
    with scenarios {
  with_tool(() => {
    expect_lines(
      "elongation -300.1 --limb 400 --size 10 --out A.PPM",
      "elongation 59.9: Waxing Crescent, 24.9% lit, 4.9 days old",
    )

    expect read_file_bytes("A.PPM") is some(file) and file.starts_with("P6\n12 12\n255\n")
    expect read_file_bytes("A.PPM") == picture("elongation 59.9 --limb 40 --size 10", "plain.ppm")
  })
}
