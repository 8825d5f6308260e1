// How bright each part of the disk is. Colors are in linear light until srgb.stet converts them.
// What's proved of them is in light_promises.stet.
part light_promises

import shading { Rgb, black, mix, rgb }
import ./disk { Facing }
import ./phase { Phase }
import ./srgb

pub const sky = black

// Sunlit ground is a little warm, and the Earth's light is blue.
const sunlit_ground = rgb(1, 0.97, 0.9)
const earthlit_ground = rgb(0.021, 0.026, 0.04)

// The brightness of the limb, as a share of that in the middle of the disk.
const limb_brightness: F32 = 0.35

// The least earthshine, as a share of a new moon's. It's above zero so that a gibbous moon's dark
// part can still be made out.
const least_earthshine: F32 = 0.25

// The ceiling for earthshine, as a multiple of `earthlit_ground`. Any more, and its blue would
// outshine the sunlit limb's. Red and green are further from the limb's.
const most_earthshine: F32 = sunlight(0).b / earthlit_ground.b

pub const least_boost = 1.0
pub const most_boost = 20.0

// How many times its usual light the earthshine has. A message here can't name the constants.
pub type Boost = F64 where least_boost <= it <= most_boost, "has to be from 1 to 20"

pub type Share = F32 where 0.0 <= it <= 1.0

// The linear law of limb darkening.
pub fn sunlight(facing: Facing) -> Rgb { sunlit_ground * mix(limb_brightness, 1, facing) }

// The moon sees a full Earth when it's new itself, so earthshine fades as the moon fills.
fn usual_strength(moon: Phase) -> Share { mix(least_earthshine, 1, F32(1 - moon.lit_fraction())) }

fn earthshine(strength: Share, boost: Boost) -> Rgb {
  earthlit_ground * min(strength * F32(boost), most_earthshine)
}

// The color of the disk's dark part. With no `boost`, earthshine is turned off.
pub fn night(moon: Phase, boost: Boost?) -> Rgb {
  claim if boost is none { result == rgb(0, 0, 0) }
  claim if boost is some(times) { identical(result, earthshine(usual_strength(moon), times)) }

  earthshine(usual_strength(moon), boost else return black)
}
