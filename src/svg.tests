import ./phase { Degrees, Phase }

fn drawing(angles: [Degrees], limb: Degrees? = none, has_earthshine: Bool = true) -> Text {
  moons = angles.map(angle => Moon { label: "<label>", phase: Phase.from_elongation(angle, limb) })
  document(Strip { moons, diameter: 200, has_earthshine })
}

fn numbers_between(text: Str, start: Str, end: u8) -> List<F64> {
  (_, some(rest)) = text.cut_text(start) else panic("the attribute is missing")
  rest.cut(end).0.words().filter_map(word => word.to_float())
}

test "the lit outline has the right half-width, area and direction" (
  angle: Degrees,
  limb: Degrees,
) {
  image = drawing([angle], limb)
  outline = numbers_between(image, "<path d=\"", '"')
  half_width = outline[9]
  sweep = outline[13]
  expect outline == [0, -100, 100, 100, 0, 0, 1, 0, 100, half_width, 100, 0, 0, sweep, 0, -100]
  expect (half_width - 100 * angle.to_radians().cos().abs()).abs() < 1e-5

  // The limb's arc is clockwise and encloses half the disk. A second clockwise arc adds half of its
  // ellipse to that, and a counterclockwise one takes it away.
  share = 0.5 + if sweep == 1 { half_width / 200 } else { -half_width / 200 }
  expect (share - (1 - angle.to_radians().cos()) / 2).abs() < 1e-7

  // North is up, which is toward -y, and east is toward -x.
  matrix = numbers_between(image, "matrix(", ')')
  expect (matrix[0] + limb.to_radians().sin()).abs() < 1e-5
  expect (matrix[1] + limb.to_radians().cos()).abs() < 1e-5
  expect matrix[2..] == [-matrix[1], matrix[0], 0, 0]
}

test "the lit part darkens toward the limb, and earthshine can be turned off" {
  expect drawing([90]).contains("<stop offset='0' stop-color='#fffcf3'/>")
  expect drawing([90]).contains("<stop offset='1' stop-color='#a09d98'/>")
  expect drawing([90]).contains("<circle r=\"100\" fill=\"#1e222c\"/>")
  expect drawing([90], has_earthshine: false).contains("<circle r=\"100\" fill=\"#000000\"/>")
}

test "each moon has its own cell and caption" {
  image = drawing([60, 180])
  expect image.contains("viewBox=\"0 0 480 308\"")
  expect image.contains("translate(120 120)\">\n<title>&lt;label&gt;: Waxing Crescent")
  expect image.contains("translate(360 120)\">\n<title>&lt;label&gt;: Full Moon")
  expect image.contains(">25.0% lit, 4.9 days old</text>")
}
