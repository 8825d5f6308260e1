// Which pixels of a saved picture are lit, for an elongation and for a date.
import server/scenarios
import /src/main { picture, raster, with_tool }
import /src/sky_model { gap, rough_sky }
import /src/svg_viewer { Viewer }
import /test/fixtures { moment_of }

// The red of each of a two-pixel disk's pixels, from top left to bottom right.
fn tiny_disk(arguments: Str) -> List<u8> {
  image = raster("{arguments} --size 2")
  expect image.size() == (4, 4)
  [(1, 1), (2, 1), (1, 2), (2, 2)].map(((column, row)) => image.color_at(column, row)[0])
}

test "the options reach the picture" with scenarios {
  with_tool(() => {
    expect tiny_disk("elongation 90") == [30, 232, 30, 232]
    expect tiny_disk("elongation 270") == [232, 30, 232, 30]
    expect tiny_disk("elongation 90 --limb 0") == [232, 232, 30, 30]
    expect tiny_disk("elongation 90 --limb -180") == [30, 30, 232, 232]
    expect tiny_disk("elongation 90 --no-earthshine") == [0, 232, 0, 232]
    expect picture("elongation 90", "MOON.PPM").starts_with("P6\n480 480\n")
    expect picture("elongation 90", "moon.svg").starts_with("<svg ")
  })
}

// Checks a saved disk of 60 pixels, in its cell of 72, against a second almanac. `red_at` takes a
// column and a row of the cell.
fn expect_moon_of(moment: Moment, red_at: fn(Int, Int) -> u8) {
  var lit = 0.0, on_disk = 0.0, north = 0.0, east = 0.0
  for row in 0..72 {
    for column in 0..72 {
      red = red_at(column, row)
      if red > 0 { on_disk += 1 }
      if red > 100 {
        lit += 1
        north += 35.5 - F64(row)
        east += 35.5 - F64(column)
      }
    }
  }

  sky = rough_sky(moment)
  expect (lit - on_disk * sky.lit_fraction()).abs() <= 60

  // The middle of the lit pixels is toward the sun. Close to new or full, too few pixels tell.
  if 30 < sky.elongation() < 150 {
    expect gap(east.atan2(north).to_degrees(), sky.bright_limb()) < 3
  }
}

// Saves the strip in both formats, and checks its cells against the moments in order.
fn expect_moons_of(arguments: Str, moments: [Moment]) {
  image = raster("{arguments} --size 60")
  expect image.size() == (72 * moments.size, 72)
  viewer = Viewer.open(picture("{arguments} --size 60", "strip.svg").utf8_lossy())
  for index, moment in moments {
    left = 72 * index
    expect_moon_of(moment, (column, row) => image.color_at(left + column, row)[0])
    expect_moon_of(moment, (column, row) => {
      viewer.color_at(F64(left + column) + 0.5, F64(row) + 0.5)[0]
    })
  }
}

// These wax and wane in different seasons, so their limbs tilt both north and south.
test "in a picture of some nights, each lit side faces the sun" with scenarios {
  dates = ["2027-09-08", "2027-03-12", "2027-10-23", "2027-03-27", "1969-07-20", "2027-12-22"]
  with_tool(() => {
    expect_moons_of("night {dates.join(" ")}", dates.map(date => moment_of("{date}T21:00:00Z")))
    expect_moons_of("night 2027-01-18T21:00-11:00", [moment_of("2027-01-19T08:00:00Z")])
  })
}

test "in a picture of a month, each lit side faces the sun" with scenarios {
  first = moment_of("2027-04-02T07:00:00Z")
  with_tool(() => {
    expect_moons_of("month 2027-04 --at 23:00-08:00", List.filled_by(30, day => first + 24h * day))
  })
}
