// How bright each part of the disk is. Colors are in linear light until `srgb_bytes` converts them.
import shading { Rgb, black, gray, mix, rgb }
import ./disk { Facing }
import ./phase { Phase }

pub const sky = black

// Sunlit ground is a little warm, and the Earth's light is blue.
const sunlit_ground = rgb(1, 0.97, 0.9)
const earthlit_ground = rgb(0.021, 0.026, 0.04)

// The brightness of the limb, as a share of that in the middle of the disk.
const limb_brightness: F32 = 0.35

// The least earthshine, as a share of a new moon's. It's above zero so that a gibbous moon's dark
// part can still be made out.
const least_earthshine: F32 = 0.25

// The ceiling for earthshine, as a multiple of `earthlit_ground`. Any more, and its blue would
// outshine the sunlit limb's. Red and green are further from the limb's.
const most_earthshine: F32 = sunlight(0).b / earthlit_ground.b

pub const least_boost = 1.0
pub const most_boost = 20.0

// How many times its usual light the earthshine has. A message here can't name the constants.
pub type Boost = F64 where least_boost <= it <= most_boost, "has to be from 1 to 20"

pub type Share = F32 where 0.0 <= it <= 1.0

// The linear law of limb darkening.
pub fn sunlight(facing: Facing) -> Rgb {
  claim result.r > 0.314 and result.g > 0.314 and result.b > 0.314

  sunlit_ground * mix(limb_brightness, 1, facing)
}

// The moon sees a full Earth when it's new itself, so earthshine fades as the moon fills.
fn usual_strength(moon: Phase) -> Share {
  claim result > 0.24

  mix(least_earthshine, 1, F32(1 - moon.lit_fraction()))
}

fn earthshine(strength: Share, boost: Boost) -> Rgb {
  // The boost is given in full, unless the blue would then pass the limb's.
  claim (result.b - min(earthlit_ground.b * strength * F32(boost), sunlight(0).b)).abs() <= 1e-5

  // The tint is the same at any boost.
  claim (result.r * earthlit_ground.b - earthlit_ground.r * result.b).abs() <= 1e-7
  claim (result.g * earthlit_ground.b - earthlit_ground.g * result.b).abs() <= 1e-7

  claim if strength > 0.24 { result.r > 0.004 and result.g > 0.004 and result.b > 0.004 }
  claim result.r < 0.3 and result.g < 0.3 and result.b <= sunlight(0).b
  claim if boost == 1 { result.r < 0.05 and result.g < 0.05 and result.b < 0.05 }

  earthlit_ground * min(strength * F32(boost), most_earthshine)
}

// The color of the disk's dark part. With no `boost`, earthshine is turned off.
pub fn night(moon: Phase, boost: Boost?) -> Rgb {
  // Without earthshine, the dark part is black.
  claim if boost is none { result == rgb(0, 0, 0) }

  // With it, the dark part has this moon's earthshine, at the boost that was asked for.
  claim if boost is some(times) { identical(result, earthshine(usual_strength(moon), times)) }

  // However far it's turned up, earthshine is no brighter than any sunlit point, in each of red,
  // green and blue.
  claim every facing: Facing {
    result.r <= sunlight(facing).r
      and result.g <= sunlight(facing).g
      and result.b <= sunlight(facing).b
  }

  // Nor is any of its bytes above any of a sunlit point's.
  claim every facing: Facing {
    every dark in srgb_bytes(result), lit in srgb_bytes(sunlight(facing)) { dark <= lit }
  }

  // Unless it's turned up, it's under a fifth as bright as any sunlit point.
  claim if (boost else 1) == 1 {
    every facing: Facing {
      result.r * 5 < sunlight(facing).r
        and result.g * 5 < sunlight(facing).g
        and result.b * 5 < sunlight(facing).b
    }
  }

  // As a file holds them, its brightest byte is then under half of any sunlit point's darkest.
  claim if (boost else 1) == 1 {
    every facing: Facing {
      every dark in srgb_bytes(result), lit in srgb_bytes(sunlight(facing)) { 2 * dark < lit }
    }
  }

  // Earthshine that's turned on is never black.
  claim if boost is not none { result.r > 0.004 and result.g > 0.004 and result.b > 0.004 }

  // In a file too, it's black just when it's turned off.
  claim every byte in srgb_bytes(result) { (byte > 0) == (boost is not none) }

  earthshine(usual_strength(moon), boost else return black)
}

// A larger boost never makes any of the dark part's bytes smaller.
pub proof fn more_is_never_darker(strength: Share, less: Boost, more: Boost) {
  require less <= more

  spec dimmer = earthshine(strength, less)
  spec brighter = earthshine(strength, more)
  claim every channel in 0..3 { srgb_bytes(dimmer)[channel] <= srgb_bytes(brighter)[channel] }

  spec weaker = min(strength * F32(less), most_earthshine)
  spec stronger = min(strength * F32(more), most_earthshine)
  product_keeps_order(strength, F32(less), F32(more))

  // Red, green and blue each keep that order, and then so do their bytes.
  product_keeps_order(earthlit_ground.r, weaker, stronger)
  product_keeps_order(earthlit_ground.g, weaker, stronger)
  product_keeps_order(earthlit_ground.b, weaker, stronger)
  byte_keeps_order(dimmer.r, brighter.r)
  byte_keeps_order(dimmer.g, brighter.g)
  byte_keeps_order(dimmer.b, brighter.b)
}

proof fn product_keeps_order(factor: F32, less: F32, more: F32) {
  require 0 <= factor <= 1, 0 <= less <= more <= most_boost

  claim factor * less <= factor * more
}

proof fn byte_keeps_order(less: F32, more: F32) {
  require less <= more

  claim srgb_byte(less) <= srgb_byte(more)
}

// Red, green and blue, as a picture file holds them.
pub fn srgb_bytes(color: Rgb) -> [u8; 3] {
  [srgb_byte(color.r), srgb_byte(color.g), srgb_byte(color.b)]
}

// This gives the same byte as `shading` does, but from a table, since the prover can follow a
// search and can't follow the sRGB curve.
fn srgb_byte(brightness: F32) -> u8 {
  claim if brightness == 0 { result == 0 }
  claim if brightness > 0.004 { result >= 13 }
  claim if brightness < 0.05 { result <= 63 }
  claim if brightness > 0.3 { result >= 149 }
  claim if brightness < 0.316 { result <= 152 }
  claim if brightness > 0.314 { result >= 152 }

  u8(byte_thresholds.partition_point(threshold => threshold <= brightness))
}

// The least brightness for each byte from 1 to 255.
const byte_thresholds: List<F32> = List.filled_by(255, index => least_brightness(index + 1))

// Searches the floats from 0 to 1 by their bits, which are in the same order as their values.
fn least_brightness(byte: Int) -> F32 {
  var low = F32(0).bits(), high = F32(1).bits()
  while high - low > 1 {
    middle = (low + high) / 2
    [red, _, _, _] = gray(F32.from_bits(middle)).opaque().to_packed().le_bytes()
    if red < byte { low = middle } else { high = middle }
  }

  F32.from_bits(high)
}
