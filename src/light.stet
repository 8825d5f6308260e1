// How bright each part of the disk is. Colors are in linear light until `srgb_bytes` converts them.
import shading { Rgb, black, mix, rgb }
import ./disk { Facing }
import ./phase { Phase }

pub const sky = black

// Sunlit ground is a little warm, and the Earth's light is blue.
const sunlit_ground = rgb(1, 0.97, 0.9)
const earthlit_ground = rgb(0.021, 0.026, 0.04)

// The brightness of the limb, as a share of that in the middle of the disk.
const limb_brightness: F32 = 0.35

// The least earthshine, as a share of the most. It's above zero so that a gibbous moon's dark part
// can still be made out.
const least_earthshine: F32 = 0.25

type Share = F32 where 0.0 <= it <= 1.0

// The linear law of limb darkening.
pub fn sunlight(facing: Facing) -> Rgb {
  claim result.r > 0.3 and result.g > 0.3 and result.b > 0.3

  sunlit_ground * mix(limb_brightness, 1, facing)
}

// The moon sees a full Earth when it's new itself, so earthshine fades as the moon fills.
fn earthshine(earth_lit: Share) -> Rgb {
  black.mix(earthlit_ground, mix(least_earthshine, 1, earth_lit))
}

// The color of the disk's dark part.
pub fn night(moon: Phase, has_earthshine: Bool) -> Rgb {
  // Without earthshine, the dark part is black.
  claim if not has_earthshine { result == rgb(0, 0, 0) }

  // Earthshine is under a fifth as bright as any sunlit point, in each of red, green and blue.
  claim every facing: Facing {
    result.r * 5 < sunlight(facing).r
      and result.g * 5 < sunlight(facing).g
      and result.b * 5 < sunlight(facing).b
  }

  // Earthshine that's turned on is never black.
  claim if has_earthshine { result.r > 0.004 and result.g > 0.004 and result.b > 0.004 }

  if has_earthshine { earthshine(F32(1 - moon.lit_fraction())) } else { black }
}

// Red, green and blue, as a picture file holds them.
pub fn srgb_bytes(color: Rgb) -> [u8; 3] {
  [red, green, blue, _] = color.opaque().to_packed().le_bytes()
  [red, green, blue]
}
