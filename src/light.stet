// How bright each part of the disk is. Colors are in linear light until `srgb_bytes` converts them.
import shading { Rgb, black, gray, mix, rgb }
import ./disk { Facing }
import ./phase { Phase }

pub const sky = black

// Sunlit ground is a little warm, and the Earth's light is blue.
const sunlit_ground = rgb(1, 0.97, 0.9)
const earthlit_ground = rgb(0.021, 0.026, 0.04)

// The brightness of the limb, as a share of that in the middle of the disk.
const limb_brightness: F32 = 0.35

// The least earthshine, as a share of a new moon's. It's above zero so that a gibbous moon's dark
// part can still be made out.
const least_earthshine: F32 = 0.25

// The ceiling for earthshine, as a multiple of `earthlit_ground`. Any more, and its blue would
// outshine the sunlit limb's. Red and green are further from the limb's.
const most_earthshine: F32 = sunlight(0).b / earthlit_ground.b

// How many times its usual light the earthshine has.
pub type Boost = F64 where 1.0 <= it <= 20.0, "has to be from 1 to 20"

type Share = F32 where 0.0 <= it <= 1.0

// The linear law of limb darkening.
pub fn sunlight(facing: Facing) -> Rgb {
  claim result.r > 0.3 and result.g > 0.3 and result.b > 0.3

  sunlit_ground * mix(limb_brightness, 1, facing)
}

// The moon sees a full Earth when it's new itself, so earthshine fades as the moon fills. The
// ceiling applies to the whole color, so that the tint is kept.
fn earthshine(earth_lit: Share, boost: Boost) -> Rgb {
  earthlit_ground * min(mix(least_earthshine, 1, earth_lit) * F32(boost), most_earthshine)
}

// The color of the disk's dark part. With no `boost`, earthshine is turned off.
pub fn night(moon: Phase, boost: Boost?) -> Rgb {
  // Without earthshine, the dark part is black.
  claim if boost is none { result == rgb(0, 0, 0) }

  // However far it's turned up, earthshine is no brighter than any sunlit point, in each of red,
  // green and blue.
  claim every facing: Facing {
    result.r <= sunlight(facing).r
      and result.g <= sunlight(facing).g
      and result.b <= sunlight(facing).b
  }

  // Nor is any of its bytes above any of a sunlit point's.
  claim every facing: Facing {
    every dark in srgb_bytes(result), lit in srgb_bytes(sunlight(facing)) { dark <= lit }
  }

  // Unless it's turned up, it's under a fifth as bright as any sunlit point.
  claim if (boost else 1) == 1 {
    every facing: Facing {
      result.r * 5 < sunlight(facing).r
        and result.g * 5 < sunlight(facing).g
        and result.b * 5 < sunlight(facing).b
    }
  }

  // As a file holds them, its brightest byte is then under half of any sunlit point's darkest.
  claim if (boost else 1) == 1 {
    every facing: Facing {
      every dark in srgb_bytes(result), lit in srgb_bytes(sunlight(facing)) { 2 * dark < lit }
    }
  }

  // Earthshine that's turned on is never black.
  claim if boost is not none { result.r > 0.004 and result.g > 0.004 and result.b > 0.004 }

  // In a file too, it's black just when it's turned off.
  claim every byte in srgb_bytes(result) { (byte > 0) == (boost is not none) }

  earthshine(F32(1 - moon.lit_fraction()), boost else return black)
}

// Red, green and blue, as a picture file holds them.
pub fn srgb_bytes(color: Rgb) -> [u8; 3] {
  [srgb_byte(color.r), srgb_byte(color.g), srgb_byte(color.b)]
}

// This gives the same byte as `shading` does, but from a table, since the prover can follow a
// search and can't follow the sRGB curve.
fn srgb_byte(brightness: F32) -> u8 {
  claim if brightness == 0 { result == 0 }
  claim if brightness > 0.004 { result >= 13 }
  claim if brightness < 0.05 { result <= 63 }
  claim if brightness > 0.3 { result >= 149 }

  u8(byte_thresholds.partition_point(threshold => threshold <= brightness))
}

// The least brightness for each byte from 1 to 255.
const byte_thresholds: List<F32> = List.filled_by(255, index => least_brightness(index + 1))

// Searches the floats from 0 to 1 by their bits, which are in the same order as their values.
fn least_brightness(byte: Int) -> F32 {
  var low = F32(0).bits(), high = F32(1).bits()
  while high - low > 1 {
    middle = (low + high) / 2
    [red, _, _, _] = gray(F32.from_bits(middle)).opaque().to_packed().le_bytes()
    if red < byte { low = middle } else { high = middle }
  }

  F32.from_bits(high)
}
