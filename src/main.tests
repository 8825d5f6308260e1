// These tests run the real main on a simulated machine.
import shlex
import server/scenarios { CommandResult, read_file, read_file_bytes, run_command }
import ./ppm_reader { Raster }
import ./sky_model { gap, rough_sky }
import ./svg_viewer { Viewer }
import /test/fixtures { moment_of }

pub fn with_tool(scene: fn()) { scenarios.run(main, autostart: false, scene) }

pub fn expect_lines(arguments: Str, lines: Str) {
  expect run_command(arguments) == CommandResult { stdout: "{lines}\n" }
}

pub fn saved_names() -> List<Text> {
  scenarios.main_host().edit_disk(disk => disk.files.keys().map(name => "{name}"))
}

// Returns the message. A wrong command line exits with 2, prints no line and makes no file.
pub fn refusal_of(arguments: Str) -> Text {
  names_before = saved_names()
  result = run_command(arguments)
  expect result.exit_code == 2
  expect result.stdout == ""
  expect saved_names() == names_before
  result.stderr
}

pub fn expect_refusal(arguments: Str, words: Str) { expect refusal_of(arguments).contains(words) }

pub fn picture(arguments: Str, name: Str) -> List<u8> {
  expect run_command("{arguments} --out {name}").exit_code == 0
  read_file_bytes(name) else panic("no picture was saved")
}

pub fn raster(arguments: Str) -> Raster { Raster.read(picture(arguments, "moon.ppm")) }

// Each disk's two shapes, in order.
pub fn disks_in(arguments: Str) -> List<Text> {
  picture(arguments, "moons.svg")
    .utf8_lossy()
    .lines()
    .filter(line => line.starts_with("<circle") or line.starts_with("<path"))
    .map(line => "{line}")
}

// Leaves out the characters that a message would show by their codes.
pub fn printable(text: Str) -> Text {
  text.char_list().filter(char => not char.is_unsafe_to_print()).map(char => "{char}").join("")
}

test "an elongation's line has the name, the lit fraction and the age" with scenarios {
  with_tool(() => {
    expect_lines("elongation 0", "elongation 0: New Moon, 0.0% lit, 0.0 days old")
    expect_lines("elongation 60", "elongation 60: Waxing Crescent, 25.0% lit, 4.9 days old")
    expect_lines("elongation 90", "elongation 90: First Quarter, 50.0% lit, 7.3 days old")
    expect_lines("elongation 120", "elongation 120: Waxing Gibbous, 75.0% lit, 9.8 days old")
    expect_lines("elongation 180", "elongation 180: Full Moon, 100.0% lit, 14.7 days old")
    expect_lines("elongation 240", "elongation 240: Waning Gibbous, 75.0% lit, 19.6 days old")
    expect_lines("elongation -90", "elongation 270: Last Quarter, 50.0% lit, 22.1 days old")
    expect_lines("elongation 359.5", "elongation 359.5: Waning Crescent, 0.0% lit, 29.4 days old")
    expect_lines("elongation 360", "elongation 0: New Moon, 0.0% lit, 0.0 days old")
    expect_lines("elongation -0.0", "elongation 0: New Moon, 0.0% lit, 0.0 days old")
  })
}

test "an elongation outside one turn is printed with no stray digits" with scenarios {
  with_tool(() => {
    expect_lines("elongation -300.1", "elongation 59.9: Waxing Crescent, 24.9% lit, 4.9 days old")
    expect_lines("elongation 360.1", "elongation 0.1: New Moon, 0.0% lit, 0.0 days old")
  })
}

type Millionths = Int where 0 <= it < 360_000_000
type Turns = Int where -1000 <= it <= 1000

fn decimal(millionths: Int) -> Text {
  size = millionths.abs()
  "{if millionths < 0 { "-" } else { "" }}{size / 1_000_000}.{(size % 1_000_000).zero_pad(6)}"
}

test "whole turns change neither an elongation's line nor its picture" (
  angle: Millionths,
  turns: Turns,
) with scenarios {
  plain = "elongation {decimal(angle)}"
  turned = "elongation {decimal(angle + turns * 360_000_000)}"
  with_tool(() => {
    line = run_command(turned).stdout
    expect line == run_command(plain).stdout
    expect line.starts_with("elongation {F64(angle) / 1e6}: ")
    expect picture(turned, "moon.svg") == picture(plain, "moon.svg")
  })
}

test "an elongation has to be a finite number" with scenarios {
  with_tool(() => {
    for word in ["half", "nan", "inf", "1e999"] {
      expect_refusal("elongation {word}", "has to be a number")
    }
  })
}

// The red of each of a two-pixel disk's pixels, from top left to bottom right.
fn tiny_disk(arguments: Str) -> List<u8> {
  image = raster("{arguments} --size 2")
  expect image.size() == (4, 4)
  [(1, 1), (2, 1), (1, 2), (2, 2)].map(((column, row)) => image.color_at(column, row)[0])
}

test "the options reach the picture" with scenarios {
  with_tool(() => {
    expect tiny_disk("elongation 90") == [30, 232, 30, 232]
    expect tiny_disk("elongation 270") == [232, 30, 232, 30]
    expect tiny_disk("elongation 90 --limb 0") == [232, 232, 30, 30]
    expect tiny_disk("elongation 90 --limb -180") == [30, 30, 232, 232]
    expect tiny_disk("elongation 90 --no-earthshine") == [0, 232, 0, 232]
    expect picture("elongation 90", "MOON.PPM").starts_with("P6\n480 480\n")
    expect picture("elongation 90", "moon.svg").starts_with("<svg ")
  })
}

test "an elongation and a limb outside one turn are drawn, under a name in capitals"
    with scenarios {
  with_tool(() => {
    expect_lines(
      "elongation -300.1 --limb 400 --size 10 --out A.PPM",
      "elongation 59.9: Waxing Crescent, 24.9% lit, 4.9 days old",
    )

    expect read_file_bytes("A.PPM") is some(file) and file.starts_with("P6\n12 12\n255\n")
    expect read_file_bytes("A.PPM") == picture("elongation 59.9 --limb 40 --size 10", "plain.ppm")
  })
}

test "a picture that can't be made is reported" with scenarios {
  with_tool(() => {
    expect_refusal("elongation 90 --size 0", "has to be from 1 to 65535")
    expect_refusal("elongation 90 --size 65536", "has to be from 1 to 65535")
    expect_refusal("elongation 90 --limb nan", "has to be a number")
    expect_refusal("elongation 90 -o moon.png", "--out has to end in .svg or .ppm")
    expect_refusal("elongation 90 -o svg", "--out has to end in .svg or .ppm")
    expect_refusal("elongation 90 --out moon.png", ".svg or .ppm")
    expect read_file_bytes("moon.png") is none
    expect run_command("elongation 90 -o missing/moon.ppm") == CommandResult {
      exit_code: 1,
      stderr: "moon: \"missing/moon.ppm\": no such file or folder\n",
    }

    expect run_command("month 2027-01 --out missing/january.ppm") == CommandResult {
      exit_code: 1,
      stderr: "moon: \"missing/january.ppm\": no such file or folder\n",
    }

    expect saved_names().is_empty()
  })
}

test "each night has a line, in the order given" with scenarios {
  with_tool(() => {
    expect_lines(
      "night 2027-01-15 1992-04-12T00:00 2027-01-15",
      """
        2027-01-15 21:00Z: First Quarter, 50.3% lit, 8.0 days old
        1992-04-12 00:00Z: First Quarter, 67.9% lit, 8.7 days old
        2027-01-15 21:00Z: First Quarter, 50.3% lit, 8.0 days old
        """,
    )

    // New moon was at 20:24 UTC.
    expect_lines(
      "night 2027-01-07T15:30Z 2027-01-07 --at 15:30-05:00",
      """
        2027-01-07 15:30Z: Waning Crescent, 0.1% lit, 29.6 days old
        2027-01-07 15:30-05:00: New Moon, 0.1% lit, 0.0 days old
        """,
    )
  })
}

// Columbus saw an eclipse of the moon on 1504-02-29, by the Julian calendar.
test "a date before 1582 is Gregorian too" with scenarios {
  with_tool(() => {
    expect_lines(
      "night 1504-02-29 1504-03-10",
      """
        1504-02-29 21:00Z: Waxing Crescent, 17.2% lit, 3.8 days old
        1504-03-10 21:00Z: Full Moon, 100.0% lit, 13.8 days old
        """,
    )
  })
}

test "if an option is repeated, the last one counts" with scenarios {
  with_tool(() => {
    expect_lines(
      "night 2027-01-22 --at 06:00 --at 22:00+01:00",
      "2027-01-22 22:00+01:00: Full Moon, 99.8% lit, 15.0 days old",
    )
  })
}

test "a month is the list of its nights" with scenarios {
  (month, days) = each(("2027-02", 28), ("2028-02", 29), ("0000-01", 31), ("9999-12", 31))
  dates = List.filled_by(days, index => "{month}-{(index + 1).zero_pad(2)}").join(" ")
  with_tool(() => {
    lines = run_command("month {month} --at 23:00-08:00")
    expect lines.stdout.lines().size == days
    expect lines == run_command("night {dates} --at 23:00-08:00")

    strip = picture("month {month} --size 10", "month.ppm")
    expect strip.starts_with("P6\n{days * 12} 12\n")
    expect strip == picture("night {dates} --size 10", "nights.ppm")
  })
}

test "a date that doesn't exist is refused" with scenarios {
  with_tool(() => {
    expect_refusal("night", "needs at least one date")
    expect_refusal("DATES", "unknown command")
    expect_refusal("night 2027-01-15 2027-02-30", "must be a date")
    expect_refusal("month 2027-13", "must be a year and month")
    expect_refusal("month 2027-01 --at 9pm", "must be a time")
  })
}

fn expect_bad_date(arguments: Str, quoted: Str) {
  forms = "2027-01-15, 2027-01-15T21:00 or 2027-01-15T21:00-05:00"
  expect refusal_of(arguments)
    == "moon: \"{quoted}\" must be a date, such as {forms} (see --help)\n"
}

test "the refusal of a list quotes its first bad date" with scenarios {
  with_tool(() => {
    expect_bad_date("night 2027-01-01 2027-02-30 2027-03-01 --out nights.svg", "2027-02-30")
    expect_bad_date(
      "night 2027-01-01T20:00 2027-02-03T20:00+25:00 2027-13-01",
      "2027-02-03T20:00+25:00",
    )

    expect_bad_date(
      "--size 9 night --at=20:00 2027-01-01 -o a.ppm '2027-01-02 24:00'",
      "2027-01-02 24:00",
    )
    expect_bad_date("night 2027-01-01T20:00 -05:00", "-05:00")
    expect_bad_date("night 2027-01-01 ''", "")

    // A character that a terminal would act on is written as its code.
    expect_bad_date("night '2027-01-01\r'", `2027-01-01\x0d`)
  })
}

test "wherever a slip is in a date, and that date in its list, it's quoted whole" (
  good: List<Night>,
  intended: Night,
  place: Size,
  slip: Text,
) with scenarios {
  var bad = "{intended}"
  bad.insert(place % (bad.size + 1), printable(slip))
  if Night.read(bad) is not none { return }

  dates = good.map(night => "{night}") + [bad, "2027-13-01"]
  with_tool(() => expect_bad_date("night --out nights.svg -- {shlex.join(dates)}", bad))
}

test "an unknown zone is refused, and so is a zone with an offset in --at" with scenarios {
  command = each("night 2027-03-01T21:00", "month 2027-03", "calendar 2027-03")
  with_tool(() => {
    for name in ["America/Springfield", "America", "../UTC", "+05:30"] {
      expect_refusal("{command} --zone {name}", name)
    }

    for at in ["21:00Z", "21:00+00:00", "21:00-05:00"] {
      expect_refusal("{command} --zone Europe/London --at {at}", "--zone")
    }
  })
}

// The table in README.md, by each name's last day.
const documented_names: List<(Int, Text)> = [
  (0, "New Moon"),
  (5, "Waxing Crescent"),
  (8, "First Quarter"),
  (12, "Waxing Gibbous"),
  (15, "Full Moon"),
  (20, "Waning Gibbous"),
  (23, "Last Quarter"),
  (29, "Waning Crescent"),
]

test "at every age, a line and its caption have the name that README.md gives" with scenarios {
  with_tool(() => {
    var ages = Set<Int>()
    for month in ["2027-01", "2027-02"] {
      lines = run_command("month {month} --out month.svg").stdout.lines().map(line => "{line}")
      image = read_file("month.svg") else panic("no picture was saved")
      cells = image.split_text("<title>").list()[1..]
      expect cells.size == lines.size

      for index, line in lines {
        (label, some(rest)) = line.cut_text(": ") else panic("the label is missing")
        (name, some(figures)) = rest.cut_text(", ") else panic("the name is missing")
        age = figures.words().get(2)?.to_float() else panic("the age is missing")
        days = age.to_int() else panic("the age isn't finite")
        expect documented_names.first_where(((last_day, _)) => days <= last_day)?.1 == name
        ages.add(days)

        expect cells[index].starts_with("{line}</title>")
        for text in [name, label, figures] { expect cells[index].contains(">{text}</text>") }
      }
    }

    expect ages.size == 30
  })
}

// Checks a saved disk of 60 pixels, in its cell of 72, against a second almanac. `red_at` takes a
// column and a row of the cell.
fn expect_moon_of(moment: Moment, red_at: fn(Int, Int) -> u8) {
  var lit = 0.0, on_disk = 0.0, north = 0.0, east = 0.0
  for row in 0..72 {
    for column in 0..72 {
      red = red_at(column, row)
      if red > 0 { on_disk += 1 }
      if red > 100 {
        lit += 1
        north += 35.5 - F64(row)
        east += 35.5 - F64(column)
      }
    }
  }

  sky = rough_sky(moment)
  expect (lit - on_disk * sky.lit_fraction()).abs() <= 60

  // The middle of the lit pixels is toward the sun. Close to new or full, too few pixels tell.
  if 30 < sky.elongation() < 150 {
    expect gap(east.atan2(north).to_degrees(), sky.bright_limb()) < 3
  }
}

// Saves the strip in both formats, and checks its cells against the moments in order.
fn expect_moons_of(arguments: Str, moments: [Moment]) {
  image = raster("{arguments} --size 60")
  expect image.size() == (72 * moments.size, 72)
  viewer = Viewer.open(picture("{arguments} --size 60", "strip.svg").utf8_lossy())
  for index, moment in moments {
    left = 72 * index
    expect_moon_of(moment, (column, row) => image.color_at(left + column, row)[0])
    expect_moon_of(moment, (column, row) => {
      viewer.color_at(F64(left + column) + 0.5, F64(row) + 0.5)[0]
    })
  }
}

// These wax and wane in different seasons, so their limbs tilt both north and south.
test "in a picture of some nights, each lit side faces the sun" with scenarios {
  dates = ["2027-09-08", "2027-03-12", "2027-10-23", "2027-03-27", "1969-07-20", "2027-12-22"]
  with_tool(() => {
    expect_moons_of("night {dates.join(" ")}", dates.map(date => moment_of("{date}T21:00:00Z")))
    expect_moons_of("night 2027-01-18T21:00-11:00", [moment_of("2027-01-19T08:00:00Z")])
  })
}

test "in a picture of a month, each lit side faces the sun" with scenarios {
  first = moment_of("2027-04-02T07:00:00Z")
  with_tool(() => {
    expect_moons_of("month 2027-04 --at 23:00-08:00", List.filled_by(30, day => first + 24h * day))
  })
}
