// These tests run the real main on a simulated machine.
import server/scenarios { CommandResult, read_file, read_file_bytes, run_command }
import ./ppm_reader { Raster }
import ./sky_model { gap, rough_sky }
import ./svg_viewer { Viewer }
import /test/fixtures { moment_of }

pub fn with_tool(scene: fn()) { scenarios.run(main, autostart: false, scene) }

pub fn expect_lines(arguments: Str, lines: Str) {
  expect run_command(arguments) == CommandResult { stdout: "{lines}\n" }
}

pub fn saved_names() -> List<Text> {
  scenarios.main_host().edit_disk(disk => disk.files.keys().map(name => "{name}"))
}

// Returns the message. A wrong command line exits with 2, prints no line and makes no file.
pub fn refusal_of(arguments: Str) -> Text {
  names_before = saved_names()
  result = run_command(arguments)
  expect result.exit_code == 2
  expect result.stdout == ""
  expect saved_names() == names_before
  result.stderr
}

pub fn expect_refusal(arguments: Str, words: Str) { expect refusal_of(arguments).contains(words) }

pub fn picture(arguments: Str, name: Str) -> List<u8> {
  expect run_command("{arguments} --out {name}").exit_code == 0
  read_file_bytes(name) else panic("no picture was saved")
}

pub fn raster(arguments: Str) -> Raster { Raster.read(picture(arguments, "moon.ppm")) }

// Each disk's two shapes, in order.
pub fn disks_in(arguments: Str) -> List<Text> {
  picture(arguments, "moons.svg")
    .utf8_lossy()
    .lines()
    .filter(line => line.starts_with("<circle") or line.starts_with("<path"))
    .map(line => "{line}")
}

// Leaves out the characters that a message would show by their codes.
pub fn printable(text: Str) -> Text {
  text.char_list().filter(char => not char.is_unsafe_to_print()).map(char => "{char}").join("")
}

// The red of each of a two-pixel disk's pixels, from top left to bottom right.
fn tiny_disk(arguments: Str) -> List<u8> {
  image = raster("{arguments} --size 2")
  expect image.size() == (4, 4)
  [(1, 1), (2, 1), (1, 2), (2, 2)].map(((column, row)) => image.color_at(column, row)[0])
}

test "the options reach the picture" with scenarios {
  with_tool(() => {
    expect tiny_disk("elongation 90") == [30, 232, 30, 232]
    expect tiny_disk("elongation 270") == [232, 30, 232, 30]
    expect tiny_disk("elongation 90 --limb 0") == [232, 232, 30, 30]
    expect tiny_disk("elongation 90 --limb -180") == [30, 30, 232, 232]
    expect tiny_disk("elongation 90 --no-earthshine") == [0, 232, 0, 232]
    expect picture("elongation 90", "MOON.PPM").starts_with("P6\n480 480\n")
    expect picture("elongation 90", "moon.svg").starts_with("<svg ")
  })
}

test "each night has a line, in the order given" with scenarios {
  with_tool(() => {
    expect_lines(
      "night 2027-01-15 1992-04-12T00:00 2027-01-15",
      """
        2027-01-15 21:00Z: First Quarter, 50.3% lit, 8.0 days old
        1992-04-12 00:00Z: First Quarter, 67.9% lit, 8.7 days old
        2027-01-15 21:00Z: First Quarter, 50.3% lit, 8.0 days old
        """,
    )

    // New moon was at 20:24 UTC.
    expect_lines(
      "night 2027-01-07T15:30Z 2027-01-07 --at 15:30-05:00",
      """
        2027-01-07 15:30Z: Waning Crescent, 0.1% lit, 29.6 days old
        2027-01-07 15:30-05:00: New Moon, 0.1% lit, 0.0 days old
        """,
    )
  })
}

// Columbus saw an eclipse of the moon on 1504-02-29, by the Julian calendar.
test "a date before 1582 is Gregorian too" with scenarios {
  with_tool(() => {
    expect_lines(
      "night 1504-02-29 1504-03-10",
      """
        1504-02-29 21:00Z: Waxing Crescent, 17.2% lit, 3.8 days old
        1504-03-10 21:00Z: Full Moon, 100.0% lit, 13.8 days old
        """,
    )
  })
}

test "a month is the list of its nights" with scenarios {
  (month, days) = each(("2027-02", 28), ("2028-02", 29), ("0000-01", 31), ("9999-12", 31))
  dates = List.filled_by(days, index => "{month}-{(index + 1).zero_pad(2)}").join(" ")
  with_tool(() => {
    lines = run_command("month {month} --at 23:00-08:00")
    expect lines.stdout.lines().size == days
    expect lines == run_command("night {dates} --at 23:00-08:00")

    strip = picture("month {month} --size 10", "month.ppm")
    expect strip.starts_with("P6\n{days * 12} 12\n")
    expect strip == picture("night {dates} --size 10", "nights.ppm")
  })
}

// The table in README.md, by each name's last day.
const documented_names: List<(Int, Text)> = [
  (0, "New Moon"),
  (5, "Waxing Crescent"),
  (8, "First Quarter"),
  (12, "Waxing Gibbous"),
  (15, "Full Moon"),
  (20, "Waning Gibbous"),
  (23, "Last Quarter"),
  (29, "Waning Crescent"),
]

test "at every age, a line and its caption have the name that README.md gives" with scenarios {
  with_tool(() => {
    var ages = Set<Int>()
    for month in ["2027-01", "2027-02"] {
      lines = run_command("month {month} --out month.svg").stdout.lines().map(line => "{line}")
      image = read_file("month.svg") else panic("no picture was saved")
      cells = image.split_text("<title>").list()[1..]
      expect cells.size == lines.size

      for index, line in lines {
        (label, some(rest)) = line.cut_text(": ") else panic("the label is missing")
        (name, some(figures)) = rest.cut_text(", ") else panic("the name is missing")
        age = figures.words().get(2)?.to_float() else panic("the age is missing")
        days = age.to_int() else panic("the age isn't finite")
        expect documented_names.first_where(((last_day, _)) => days <= last_day)?.1 == name
        ages.add(days)

        expect cells[index].starts_with("{line}</title>")
        for text in [name, label, figures] { expect cells[index].contains(">{text}</text>") }
      }
    }

    expect ages.size == 30
  })
}

// Checks a saved disk of 60 pixels, in its cell of 72, against a second almanac. `red_at` takes a
// column and a row of the cell.
fn expect_moon_of(moment: Moment, red_at: fn(Int, Int) -> u8) {
  var lit = 0.0, on_disk = 0.0, north = 0.0, east = 0.0
  for row in 0..72 {
    for column in 0..72 {
      red = red_at(column, row)
      if red > 0 { on_disk += 1 }
      if red > 100 {
        lit += 1
        north += 35.5 - F64(row)
        east += 35.5 - F64(column)
      }
    }
  }

  sky = rough_sky(moment)
  expect (lit - on_disk * sky.lit_fraction()).abs() <= 60

  // The middle of the lit pixels is toward the sun. Close to new or full, too few pixels tell.
  if 30 < sky.elongation() < 150 {
    expect gap(east.atan2(north).to_degrees(), sky.bright_limb()) < 3
  }
}

// Saves the strip in both formats, and checks its cells against the moments in order.
fn expect_moons_of(arguments: Str, moments: [Moment]) {
  image = raster("{arguments} --size 60")
  expect image.size() == (72 * moments.size, 72)
  viewer = Viewer.open(picture("{arguments} --size 60", "strip.svg").utf8_lossy())
  for index, moment in moments {
    left = 72 * index
    expect_moon_of(moment, (column, row) => image.color_at(left + column, row)[0])
    expect_moon_of(moment, (column, row) => {
      viewer.color_at(F64(left + column) + 0.5, F64(row) + 0.5)[0]
    })
  }
}

// These wax and wane in different seasons, so their limbs tilt both north and south.
test "in a picture of some nights, each lit side faces the sun" with scenarios {
  dates = ["2027-09-08", "2027-03-12", "2027-10-23", "2027-03-27", "1969-07-20", "2027-12-22"]
  with_tool(() => {
    expect_moons_of("night {dates.join(" ")}", dates.map(date => moment_of("{date}T21:00:00Z")))
    expect_moons_of("night 2027-01-18T21:00-11:00", [moment_of("2027-01-19T08:00:00Z")])
  })
}

test "in a picture of a month, each lit side faces the sun" with scenarios {
  first = moment_of("2027-04-02T07:00:00Z")
  with_tool(() => {
    expect_moons_of("month 2027-04 --at 23:00-08:00", List.filled_by(30, day => first + 24h * day))
  })
}
