// `--earthshine` and `--no-earthshine`: what they change, and which values are refused.
import codec
import shlex
import server/scenarios
import /src/main {
  disks_in, expect_lines, expect_refusal, picture, printable, raster, refusal_of, saved_names,
  with_tool,
}

test "--no-earthshine leaves every dark part of a strip black" with scenarios {
  with_tool(() => {
    for arguments in ["month 2027-01", "night 2027-01-03 2027-01-11"] {
      image = raster("{arguments} --size 10 --no-earthshine")
      expect image.pixels.all(byte => byte == 0 or byte > 148)
    }
  })
}

test "--earthshine changes no line, with a picture or without" with scenarios {
  with_tool(() => {
    expect_lines(
      "night 2027-03-18 2027-03-19 --zone America/New_York --earthshine 2.5",
      """
        2027-03-18 21:00-04:00: Waxing Gibbous, 85.2% lit, 10.6 days old
        2027-03-19 21:00-04:00: Waxing Gibbous, 92.5% lit, 11.6 days old
        """,
    )

    expect saved_names().is_empty()

    expect_lines(
      "elongation 90 --earthshine 4 --size 60 --out quarter.ppm",
      "elongation 90: First Quarter, 50.0% lit, 7.3 days old",
    )

    expect_lines(
      "elongation 150 --earthshine 20 --out gibbous.svg",
      "elongation 150: Waxing Gibbous, 93.3% lit, 12.3 days old",
    )

    expect_lines(
      "calendar 2027-05 --zone Europe/Berlin --earthshine 1.5 --out may.svg",
      """
        2027-05-06 12:58+02:00: New Moon
        2027-05-13 06:43+02:00: First Quarter
        2027-05-20 12:59+02:00: Full Moon
        2027-05-28 15:58+02:00: Last Quarter
        """,
    )
  })
}

// This reads the disk's leftmost pixel, which is dark while the moon waxes.
fn expect_dark_part(arguments: Str, color: [u8]) {
  image = raster("{arguments} --size 60")
  expect image.size() == (72, 72)
  expect image.color_at(6, 36) == color
  expect disks_in(arguments)[0].contains("fill=\"#{codec.hex(color)}\"")
}

test "--earthshine brightens the dark part in both formats, as far as the limb" with scenarios {
  with_tool(() => {
    expect_dark_part("elongation 90", [30, 34, 44])
    expect_dark_part("elongation 90 --earthshine 2.5", [51, 57, 71])
    expect_dark_part("elongation 90 --earthshine 4", [65, 72, 89])
    expect_dark_part("elongation 150 --earthshine 20", [100, 110, 134])
    expect_dark_part("elongation 30 --earthshine 20", [113, 125, 152])
  })
}

fn each_command() -> Str {
  each("elongation 40", "night 2027-03-10 2027-03-19", "month 2027-03", "calendar 2027-03")
}

test "--earthshine 1 is the default" with scenarios {
  command = "{each_command()} --size 10"
  name = each("moon.ppm", "moon.svg")
  with_tool(() => {
    expect picture("{command} --earthshine 1", name) == picture(command, name)
  })
}

test "in a PPM, --earthshine brightens every dark part and nothing else" with scenarios {
  command = "{each_command()} --size 10"
  with_tool(() => {
    without = picture("{command} --no-earthshine", "moon.ppm")
    usual = picture(command, "moon.ppm")
    boosted = picture("{command} --earthshine 20", "moon.ppm")
    expect boosted.size == usual.size and usual != without
    for at, byte in boosted {
      if usual[at] == without[at] {
        expect byte == usual[at]
      } else {
        expect usual[at] < byte <= 152
      }
    }
  })
}

test "in an SVG, --earthshine changes every disk's dark circle and nothing else" with scenarios {
  command = each_command()
  with_tool(() => {
    usual = picture(command, "moon.svg").utf8_lossy()
    boosted = picture("{command} --earthshine 20", "moon.svg").utf8_lossy()
    expect boosted.size == usual.size
    usual_lines = usual.lines()
    for index, line in boosted.lines() {
      if line.starts_with("<circle") {
        expect line != usual_lines[index] and line.cut('#').0 == usual_lines[index].cut('#').0
      } else {
        expect line == usual_lines[index]
      }
    }
  })
}

// The message names the option and its range, and has no other number.
fn expect_bad_earthshine(arguments: Str) {
  message = refusal_of(arguments)
  expect message.contains("--earthshine") and message.contains("from 1 to 20")
  expect not message.replace("from 1 to 20", "").bytes.any(byte => byte.is_digit())
}

test "--earthshine is from 1 to 20, and can't go with --no-earthshine" with scenarios {
  command = each_command()
  with_tool(() => {
    expect_bad_earthshine("elongation 90 --earthshine 4x --out quarter.svg")
    expect_bad_earthshine("elongation 90 --earthshine 0.9 --out dim.svg")
    expect_bad_earthshine("elongation 150 --earthshine 20.1")
    expect_bad_earthshine("elongation 150 --earthshine -inf")
    expect_bad_earthshine("month 2027-03 --earthshine bright")
    expect_refusal("month 2027-03 --earthshine 1 --no-earthshine --out march.ppm", "--earthshine")

    for times in ["0", "-4", "0.99999999", "20.0000001", "nan", "inf", "1e999", "2,5", "4x", ""] {
      expect_bad_earthshine("{command} --out moon.ppm --earthshine {times}".trim())
    }

    expect_refusal("--no-earthshine {command} --earthshine 4 --out moon.svg", "--earthshine")
    expect saved_names().is_empty()
  })
}

test "a refusal of --earthshine says whether its value isn't a number or is out of range"
    with scenarios {
  (options, message) = each(
    ("--earthshine 21", "--earthshine: has to be from 1 to 20"),
    ("--earthshine bright", "--earthshine needs a number from 1 to 20"),
    ("--earthshine 2 --no-earthshine", "--earthshine can't go with --no-earthshine"),
  )
  with_tool(() => {
    expect refusal_of("elongation 90 {options}") == "moon: {message} (see --help)\n"
  })
}

test "any value of --earthshine is taken if it's from 1 to 20, or else refused with that range" (
  number: F64,
  text: Text,
) with scenarios {
  times =
    each("{number}", "{number % 25}", printable(text), "{number}{printable(text)}", "-x{number}")
  arguments =
    "elongation 90 --size 2 --out moon.svg --earthshine{each(" ", "=")}{shlex.quote(times)}"
  with_tool(() => {
    if times.to_float() is some(value) and 1 <= value <= 20 {
      expect_lines(arguments, "elongation 90: First Quarter, 50.0% lit, 7.3 days old")
    } else {
      expect_bad_earthshine(arguments)
    }
  })
}
