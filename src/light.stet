// How bright each part of the disk is. Colors are in linear light until srgb.stet converts them.
import shading { Rgb, black, mix, rgb }
import ./disk { Facing }
import ./phase { Phase }
import ./srgb

pub const sky = black

// Sunlit ground is a little warm, and the Earth's light is blue.
const sunlit_ground = rgb(1, 0.97, 0.9)
const earthlit_ground = rgb(0.021, 0.026, 0.04)

// The brightness of the limb, as a share of that in the middle of the disk.
const limb_brightness: F32 = 0.35

// The least earthshine, as a share of a new moon's. It's above zero so that a gibbous moon's dark
// part can still be made out.
const least_earthshine: F32 = 0.25

// The ceiling for earthshine, as a multiple of `earthlit_ground`. Any more, and its blue would
// outshine the sunlit limb's. Red and green are further from the limb's.
const most_earthshine: F32 = sunlight(0).b / earthlit_ground.b

pub const least_boost = 1.0
pub const most_boost = 20.0

// How many times its usual light the earthshine has. A message here can't name the constants.
pub type Boost = F64 where least_boost <= it <= most_boost, "has to be from 1 to 20"

pub type Share = F32 where 0.0 <= it <= 1.0

// The linear law of limb darkening.
pub fn sunlight(facing: Facing) -> Rgb {
  claim result.r > 0.314 and result.g > 0.314 and result.b > 0.314

  sunlit_ground * mix(limb_brightness, 1, facing)
}

// The moon sees a full Earth when it's new itself, so earthshine fades as the moon fills.
fn usual_strength(moon: Phase) -> Share {
  claim result > 0.24

  mix(least_earthshine, 1, F32(1 - moon.lit_fraction()))
}

fn earthshine(strength: Share, boost: Boost) -> Rgb {
  // The boost is given in full, unless the blue would then pass the limb's.
  claim (result.b - min(earthlit_ground.b * strength * F32(boost), sunlight(0).b)).abs() <= 1e-5

  // The tint is the same at any boost.
  claim (result.r * earthlit_ground.b - earthlit_ground.r * result.b).abs() <= 1e-7
  claim (result.g * earthlit_ground.b - earthlit_ground.g * result.b).abs() <= 1e-7

  claim if strength > 0.24 { result.r > 0.004 and result.g > 0.004 and result.b > 0.004 }
  claim result.r < 0.3 and result.g < 0.3 and result.b <= sunlight(0).b
  claim if boost == 1 { result.r < 0.05 and result.g < 0.05 and result.b < 0.05 }

  earthlit_ground * min(strength * F32(boost), most_earthshine)
}

// The color of the disk's dark part. With no `boost`, earthshine is turned off.
pub fn night(moon: Phase, boost: Boost?) -> Rgb {
  // Without earthshine, the dark part is black.
  claim if boost is none { result == rgb(0, 0, 0) }

  // With it, the dark part has this moon's earthshine, at the boost that was asked for.
  claim if boost is some(times) { identical(result, earthshine(usual_strength(moon), times)) }

  // However far it's turned up, earthshine is no brighter than any sunlit point, in each of red,
  // green and blue.
  claim every facing: Facing {
    result.r <= sunlight(facing).r
      and result.g <= sunlight(facing).g
      and result.b <= sunlight(facing).b
  }

  // Nor is any of its bytes above any of a sunlit point's.
  claim every facing: Facing {
    every dark in srgb.bytes_of(result), lit in srgb.bytes_of(sunlight(facing)) { dark <= lit }
  }

  // Unless it's turned up, it's under a fifth as bright as any sunlit point.
  claim if (boost else 1) == 1 {
    every facing: Facing {
      result.r * 5 < sunlight(facing).r
        and result.g * 5 < sunlight(facing).g
        and result.b * 5 < sunlight(facing).b
    }
  }

  // As a file holds them, its brightest byte is then under half of any sunlit point's darkest.
  claim if (boost else 1) == 1 {
    every facing: Facing {
      every dark in srgb.bytes_of(result), lit in srgb.bytes_of(sunlight(facing)) { 2 * dark < lit }
    }
  }

  // Earthshine that's turned on is never black.
  claim if boost is not none { result.r > 0.004 and result.g > 0.004 and result.b > 0.004 }

  // In a file too, it's black just when it's turned off.
  claim every byte in srgb.bytes_of(result) { (byte > 0) == (boost is not none) }

  earthshine(usual_strength(moon), boost else return black)
}

// A larger boost never makes any of the dark part's bytes smaller.
pub proof fn more_is_never_darker(strength: Share, less: Boost, more: Boost) {
  require less <= more

  spec dimmer = earthshine(strength, less)
  spec brighter = earthshine(strength, more)
  claim every channel in 0..3 {
    srgb.bytes_of(dimmer)[channel] <= srgb.bytes_of(brighter)[channel]
  }

  spec weaker = min(strength * F32(less), most_earthshine)
  spec stronger = min(strength * F32(more), most_earthshine)
  product_keeps_order(strength, F32(less), F32(more))

  // Red, green and blue each keep that order, and then so do their bytes.
  product_keeps_order(earthlit_ground.r, weaker, stronger)
  product_keeps_order(earthlit_ground.g, weaker, stronger)
  product_keeps_order(earthlit_ground.b, weaker, stronger)
  srgb.byte_keeps_order(dimmer.r, brighter.r)
  srgb.byte_keeps_order(dimmer.g, brighter.g)
  srgb.byte_keeps_order(dimmer.b, brighter.b)
}

proof fn product_keeps_order(factor: F32, less: F32, more: F32) {
  require 0 <= factor <= 1, 0 <= less <= more <= most_boost

  claim factor * less <= factor * more
}
