import time { YearMonth }
import /test/fixtures { month_of }
import ./calendar { WeekStart }
import ./light { Boost }
import ./page_samples { sample_page, weeks_of }
import ./phase { Degrees }
import ./ppm_reader { Raster }
import ./strip { Moon }

fn strip_of(angles: [Degrees], limb: Degrees?, diameter: Int, earthshine: Boost?) -> Strip {
  moons = angles.map(angle => Moon { label: "", phase: Phase.from_elongation(angle, limb) })
  Strip { moons, diameter, earthshine }
}

// Checks the header, and returns the red, green and blue bytes that follow it.
fn pixels_of(strip: Strip, width: Int, height: Int) -> List<u8> {
  var file = List<u8>()
  write(strip, piece => file.extend(piece))
  image = Raster.read(file)
  expect image.size() == (width, height)
  image.pixels
}

test "moons are drawn from left to right, each in its own cell" {
  pixels = pixels_of(strip_of([45, 180, 270], none, 8, 1.0), 30, 10)
  var sketch = List<Text>()
  for row in pixels.chunks(90) {
    sketch.push(
      row.chunks(3)
        .map(rgb => {
          if rgb[0] > 100 { "#" } else if rgb[0] > 0 { "-" } else { "." }
        })
        .join("")
    )
  }

  expect sketch == [
    "..............................",
    "...---#......####......##--...",
    "..-----#....######....###---..",
    ".-------#..########..####----.",
    ".-------#..########..####----.",
    ".-------#..########..####----.",
    ".-------#..########..####----.",
    "..-----#....######....###---..",
    "...---#......####......##--...",
    "..............................",
  ]
}

// With earthshine off, the pixels that aren't black are the lit ones. Turning it on shows the rest.
test "the file has the right lit share, and earthshine is darker than every lit pixel" (
  angle: Degrees,
  limb: Degrees,
) {
  plain = pixels_of(strip_of([angle], limb, 40, none), 48, 48)
  shining = pixels_of(strip_of([angle], limb, 40, 1.0), 48, 48)
  var lit = List<u8>(), earthlit = List<u8>()
  for at in 0..plain.size by 3 {
    pixel = shining[at..at + 3]
    if plain[at..at + 3].any(byte => byte > 0) {
      expect pixel == plain[at..at + 3]
      lit.extend(pixel)
    } else if pixel.any(byte => byte > 0) {
      earthlit.extend(pixel)
    }
  }

  disk_pixels = 1264
  expect (lit.size + earthlit.size) / 3 == disk_pixels
  expect (F64(lit.size / 3) - F64(disk_pixels) * (1 - angle.to_radians().cos()) / 2).abs() <= 40
  if earthlit.max() is some(brightest) and lit.min() is some(darkest) { expect brightest < darkest }
}

test "more earthshine leaves the sky and the lit part, darkens nothing and outshines nothing" (
  angle: Degrees,
  limb: Degrees,
  one: Boost,
  other: Boost,
) {
  plain = pixels_of(strip_of([angle], limb, 40, none), 48, 48)
  dimmer = pixels_of(strip_of([angle], limb, 40, min(one, other)), 48, 48)
  brighter = pixels_of(strip_of([angle], limb, 40, max(one, other)), 48, 48)
  darkest_lit = plain.filter(byte => byte > 0).min() else 255
  for at, byte in brighter {
    if plain[at] > 0 or dimmer[at] == 0 {
      expect plain[at] == dimmer[at] == byte
    } else {
      expect dimmer[at] <= byte <= darkest_lit
    }
  }
}

type SmallDiameter = Int where 1 <= it <= 12

fn expect_strip_cut_into_weeks(page: Page) {
  size = page.strip.cell_size()
  row_of_moons = pixels_of(page.strip, page.strip.width(), size)
  weeks = weeks_of(page.month, page.week_start)
  var expected = copy "P6\n{7 * size} {weeks.size * size}\n255\n".bytes
  for week in weeks {
    for row in row_of_moons.chunks(3 * page.strip.width()) {
      for day in week {
        if day == 0 {
          expected.grow_by(3 * size, 0)
        } else {
          expected.extend(row[3 * size * (day - 1)..3 * size * day])
        }
      }
    }
  }

  var file = List<u8>()
  write_page(page, piece => file.extend(piece))
  expect file == expected
}

test "a page is the strip cut into weeks, and black where there's no day" (
  month: YearMonth,
  week_start: WeekStart,
  diameter: SmallDiameter,
  earthshine: Boost?,
) {
  expect_strip_cut_into_weeks(sample_page(month, week_start, diameter, earthshine))
}

test "pages of four weeks and six, and the first month's and the last's, are the strip cut up" {
  month = month_of(each("2027-02", "2027-05", "0000-01", "9999-12"))
  expect_strip_cut_into_weeks(sample_page(month, each(WeekStart.all), 8))
}
