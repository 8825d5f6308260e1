// How bright each part of the disk is. Colors are in linear light until `srgb_bytes` converts them.
import shading { Rgb, black, gray, mix, rgb }
import ./disk { Facing }
import ./phase { Phase }

pub const sky = black

// Sunlit ground is a little warm, and the Earth's light is blue.
const sunlit_ground = rgb(1, 0.97, 0.9)
const earthlit_ground = rgb(0.021, 0.026, 0.04)

// The brightness of the limb, as a share of that in the middle of the disk.
const limb_brightness: F32 = 0.35

// The least earthshine, as a share of the most. It's above zero so that a gibbous moon's dark part
// can still be made out.
const least_earthshine: F32 = 0.25

type Share = F32 where 0.0 <= it <= 1.0

// The linear law of limb darkening.
pub fn sunlight(facing: Facing) -> Rgb {
  claim result.r > 0.3 and result.g > 0.3 and result.b > 0.3

  sunlit_ground * mix(limb_brightness, 1, facing)
}

// The moon sees a full Earth when it's new itself, so earthshine fades as the moon fills.
fn earthshine(earth_lit: Share) -> Rgb {
  black.mix(earthlit_ground, mix(least_earthshine, 1, earth_lit))
}

// The color of the disk's dark part.
pub fn night(moon: Phase, has_earthshine: Bool) -> Rgb {
  // Without earthshine, the dark part is black.
  claim if not has_earthshine { result == rgb(0, 0, 0) }

  // Earthshine is under a fifth as bright as any sunlit point, in each of red, green and blue.
  claim every facing: Facing {
    result.r * 5 < sunlight(facing).r
      and result.g * 5 < sunlight(facing).g
      and result.b * 5 < sunlight(facing).b
  }

  // Earthshine that's turned on is never black.
  claim if has_earthshine { result.r > 0.004 and result.g > 0.004 and result.b > 0.004 }

  // As a file holds them, its brightest byte is under half of any sunlit point's darkest.
  claim every facing: Facing {
    every dark in srgb_bytes(result), lit in srgb_bytes(sunlight(facing)) { 2 * dark < lit }
  }

  // In a file too, it's black just when it's turned off.
  claim every byte in srgb_bytes(result) { (byte > 0) == has_earthshine }

  if has_earthshine { earthshine(F32(1 - moon.lit_fraction())) } else { black }
}

// Red, green and blue, as a picture file holds them.
pub fn srgb_bytes(color: Rgb) -> [u8; 3] {
  [srgb_byte(color.r), srgb_byte(color.g), srgb_byte(color.b)]
}

// This gives the same byte as `shading` does, but from a table, since the prover can follow a
// search and can't follow the sRGB curve.
fn srgb_byte(brightness: F32) -> u8 {
  claim if brightness == 0 { result == 0 }
  claim if brightness > 0.004 { result >= 13 }
  claim if brightness < 0.05 { result <= 63 }
  claim if brightness > 0.3 { result >= 149 }

  u8(byte_thresholds.partition_point(threshold => threshold <= brightness))
}

// The least brightness for each byte from 1 to 255.
const byte_thresholds: List<F32> = List.filled_by(255, index => least_brightness(index + 1))

// Searches the floats from 0 to 1 by their bits, which are in the same order as their values.
fn least_brightness(byte: Int) -> F32 {
  var low = F32(0).bits(), high = F32(1).bits()
  while high - low > 1 {
    middle = (low + high) / 2
    [red, _, _, _] = gray(F32.from_bits(middle)).opaque().to_packed().le_bytes()
    if red < byte { low = middle } else { high = middle }
  }

  F32.from_bits(high)
}
