// Converts linear light to the bytes that a picture file holds.
import shading { Rgb, gray }

// Red, green and blue, in that order.
pub fn bytes_of(color: Rgb) -> [u8; 3] { [byte_of(color.r), byte_of(color.g), byte_of(color.b)] }

// This gives the same byte as `shading` does, but from a table, since the prover can follow a
// search and can't follow the sRGB curve.
pub fn byte_of(brightness: F32) -> u8 {
  u8(byte_thresholds.partition_point(threshold => threshold <= brightness))
}

pub proof fn byte_keeps_order(less: F32, more: F32) {
  require less <= more

  claim byte_of(less) <= byte_of(more)
}

// The least brightness for each byte from 1 to 255.
const byte_thresholds: List<F32> = List.filled_by(255, index => least_brightness(index + 1))

// Searches the floats from 0 to 1 by their bits, which are in the same order as their values.
fn least_brightness(byte: Int) -> F32 {
  var low = F32(0).bits(), high = F32(1).bits()
  while high - low > 1 {
    middle = (low + high) / 2
    [red, _, _, _] = gray(F32.from_bits(middle)).opaque().to_packed().le_bytes()
    if red < byte { low = middle } else { high = middle }
  }

  F32.from_bits(high)
}
