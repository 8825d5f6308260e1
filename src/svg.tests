import ./disk { Diameter }
import ./light { Boost }
import ./phase { Degrees }
import ./ppm
import ./ppm_reader { Raster }
import ./svg_viewer { Viewer, color_of, tags_of }

fn drawing(angles: [Degrees], limb: Degrees? = none, earthshine: Boost? = 1.0) -> Text {
  moons = angles.map(angle => Moon { label: "<label>", phase: Phase.from_elongation(angle, limb) })
  document(Strip { moons, diameter: 200, earthshine })
}

test "the lit outline has the right half-width, area and direction" (
  angle: Degrees,
  limb: Degrees,
) {
  tags = tags_of(drawing([angle], limb))
  path = tags.first_where(tag => tag.name == "path") else panic("the lit part is missing")
  outline = path.numbers("d")
  half_width = outline[9]
  sweep = outline[13]
  expect outline == [0, -100, 100, 100, 0, 0, 1, 0, 100, half_width, 100, 0, 0, sweep, 0, -100]
  expect (half_width - 100 * angle.to_radians().cos().abs()).abs() < 1e-5

  // The limb's arc is clockwise and encloses half the disk. A second clockwise arc adds half of its
  // ellipse to that, and a counterclockwise one takes it away.
  share = 0.5 + if sweep == 1 { half_width / 200 } else { -half_width / 200 }
  expect (share - (1 - angle.to_radians().cos()) / 2).abs() < 1e-7

  // North is up, which is toward -y, and east is toward -x.
  matrix = path.transform("matrix")
  expect (matrix[0] + limb.to_radians().sin()).abs() < 1e-5
  expect (matrix[1] + limb.to_radians().cos()).abs() < 1e-5
  expect matrix[2..] == [-matrix[1], matrix[0], 0, 0]
}

test "the lit part darkens toward the limb, and earthshine can be turned off" {
  expect drawing([90]).contains("<stop offset='0' stop-color='#fffcf3'/>")
  expect drawing([90]).contains("<stop offset='1' stop-color='#a09d98'/>")
  expect drawing([90]).contains("<circle r=\"100\" fill=\"#1e222c\"/>")
  expect drawing([90], earthshine: none).contains("<circle r=\"100\" fill=\"#000000\"/>")
}

test "each moon has its own cell and caption" {
  image = drawing([60, 180])
  expect image.contains("viewBox=\"0 0 480 308\"")
  expect image.contains("translate(120 120)\">\n<title>&lt;label&gt;: Waxing Crescent")
  expect image.contains("translate(360 120)\">\n<title>&lt;label&gt;: Full Moon")
  expect image.contains(">25.0% lit, 4.9 days old</text>")
}

fn expect_same_as_ppm(strip: Strip) {
  viewer = Viewer.open(document(strip))
  var file = List<u8>()
  ppm.write(strip, piece => file.extend(piece))
  image = Raster.read(file)
  expect image.size() == (strip.width(), strip.cell_size())

  // A pixel whose center is on the terminator may have the color of either side. Between two of
  // the gradient's stops a viewer draws a straight line, which is up to two bytes from the curve.
  nudges = [(0.0, 0.0), (0.001, 0.0), (-0.001, 0.0), (0.0, 0.001), (0.0, -0.001)]
  for row in 0..image.height {
    for column in 0..image.width {
      pixel = image.color_at(column, row)
      expect nudges.any(((right, down)) => {
        shown = viewer.color_at(F64(column) + 0.5 + right, F64(row) + 0.5 + down)
        [0, 1, 2].all(channel => (Int(shown[channel]) - Int(pixel[channel])).abs() <= 2)
      })
    }
  }
}

type SmallDiameter = Int where 1 <= it <= 40

test "a viewer shows the PPM's pixels, with the same limb darkening" (
  first: Phase,
  second: Phase,
  diameter: SmallDiameter,
  earthshine: Boost?,
) {
  moons = [first, second].map(phase => Moon { label: "", phase })
  expect_same_as_ppm(Strip { moons, diameter, earthshine })
}

test "a viewer shows the PPM's pixels for a crescent, a gibbous and a full moon of size 400" {
  phase = Phase.from_elongation(each(50.0, 230.0, 180.0), 293.0)
  expect_same_as_ppm(Strip { moons: [Moon { label: "", phase }], diameter: 400, earthshine: 1.0 })
}

// The model viewer draws no lettering, so this reads where each line of it would go.
test "a caption's lines are below the disk, apart, inside the picture and light" (
  diameter: Diameter,
) {
  moon = Moon { label: "2027-01-15 21:00-05:00", phase: Phase.from_elongation(90) }
  strip = Strip { moons: [moon], diameter, earthshine: 1.0 }
  tags = tags_of(document(strip))
  start = tags.find_where(tag => tag.attributes.has("font-family")) else panic("it has no caption")
  lettering = tags[start..]
  lines = lettering.filter(tag => tag.name == "text")
  expect lines.size == 3

  // These are measured down from the disk's center. A fifth of a font's size is below its baseline.
  var used = F64(diameter) / 2
  for line in lines {
    size = (if line.attributes.has("font-size") { line } else { lettering[0] }).number("font-size")
    baseline = line.number("y")
    expect size >= F64(diameter) / 20
    expect baseline - size * 0.8 >= used
    used = baseline + size * 0.2
  }

  expect F64(strip.cell_size()) / 2 + used <= tags[0].number("height")

  colored = lettering.filter(tag => tag.attributes.has("fill"))
  expect colored.size == 2
  for tag in colored {
    expect tag.value("fill").starts_with("#")
    expect color_of(tag.value("fill")).min() is some(level) and level >= 128
  }
}
