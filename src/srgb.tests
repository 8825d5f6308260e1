import shading { rgb }
import ./light { Share, sky }

test "colors are converted to sRGB, red first" {
  expect bytes_of(rgb(1, 0.5, 0)) == [255, 188, 0]
  expect bytes_of(sky) == [0, 0, 0]
}

fn packed_bytes(color: Rgb) -> [u8; 3] {
  [red, green, blue, _] = color.opaque().to_packed().le_bytes()
  [red, green, blue]
}

test "a color's bytes are those that shading gives" (red: Share, green: Share, blue: Share) {
  expect bytes_of(rgb(red, green, blue)) == packed_bytes(rgb(red, green, blue))
}

test "each byte starts where the sRGB standard says" {
  for byte in 1..=255 {
    level = (F64(byte) - 0.5) / 255
    start = if level <= 0.04045 { level / 12.92 } else { ((level + 0.055) / 1.055).pow(2.4) }
    expect byte_of(F32(start * 0.99999)) == byte - 1
    expect byte_of(F32(start * 1.00001)) == byte
  }
}
