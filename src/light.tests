import ./phase { Degrees }

fn night_bytes(angle: Degrees) -> [u8; 3] { srgb_bytes(night(Phase.from_elongation(angle), true)) }

test "colors are converted to sRGB, red first" {
  expect srgb_bytes(rgb(1, 0.5, 0)) == [255, 188, 0]
  expect srgb_bytes(sky) == [0, 0, 0]
}

test "the lit part darkens steadily from the middle to the limb" {
  expect srgb_bytes(sunlight(1)) == [255, 252, 243]
  expect srgb_bytes(sunlight(0)) == [160, 157, 152]
  for step in 0..20 {
    outer = srgb_bytes(sunlight(F32(step) / 20))
    inner = srgb_bytes(sunlight(F32(step + 1) / 20))
    for channel in 0..3 { expect outer[channel] < inner[channel] }
  }
}

test "as bytes, earthshine can be seen and is darker than any lit pixel" (
  angle: Degrees,
  facing: Facing,
) {
  for channel in 0..3 {
    expect 0 < night_bytes(angle)[channel] < srgb_bytes(sunlight(facing))[channel]
  }
}

test "earthshine fades as the moon fills" {
  expect night_bytes(20)[2] > night_bytes(90)[2] > night_bytes(160)[2]

  at_new = night(Phase.from_elongation(0), true)
  expect night(Phase.from_elongation(180), true) == at_new * 0.25
}

fn packed_bytes(color: Rgb) -> [u8; 3] {
  [red, green, blue, _] = color.opaque().to_packed().le_bytes()
  [red, green, blue]
}

test "a color's bytes are those that shading gives" (red: Share, green: Share, blue: Share) {
  expect srgb_bytes(rgb(red, green, blue)) == packed_bytes(rgb(red, green, blue))
}

test "each byte starts where the sRGB standard says" {
  for byte in 1..=255 {
    level = (F64(byte) - 0.5) / 255
    start = if level <= 0.04045 { level / 12.92 } else { ((level + 0.055) / 1.055).pow(2.4) }
    expect srgb_byte(F32(start * 0.99999)) == byte - 1
    expect srgb_byte(F32(start * 1.00001)) == byte
  }
}
