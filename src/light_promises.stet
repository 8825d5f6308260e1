// Each `pub proof fn` is a promise about the disk's colors. The rest, below them, are only steps
// toward those, and their numbers can follow the colors if those change.
part of light

// However far it's turned up, earthshine is no brighter than any sunlit point.
pub proof fn earthshine_never_outshines_sunlight(moon: Phase, boost: Boost?, facing: Facing) {
  spec lit = sunlight(facing)
  claim if night(moon, boost) returns dark {
    dark.r <= lit.r and dark.g <= lit.g and dark.b <= lit.b
  }

  // Nor is any of its bytes above any of a sunlit point's.
  claim if night(moon, boost) returns dark {
    every dark_byte in srgb.bytes_of(dark), lit_byte in srgb.bytes_of(lit) { dark_byte <= lit_byte }
  }

  bound_sunlight(facing)
  bound_night(moon, boost)
  bound_bytes(lit)
  bound_bytes(night(moon, boost))
}

// Unless it's turned up, earthshine has under a fifth of the light of any sunlit point.
pub proof fn usual_earthshine_is_faint(moon: Phase, boost: Boost?, facing: Facing) {
  require (boost else 1) == 1

  spec lit = sunlight(facing)
  claim if night(moon, boost) returns dark {
    dark.r * 5 < lit.r and dark.g * 5 < lit.g and dark.b * 5 < lit.b
  }

  // Its brightest byte is under half of any sunlit point's darkest.
  claim if night(moon, boost) returns dark {
    every dark_byte in srgb.bytes_of(dark), lit_byte in srgb.bytes_of(lit) {
      2 * dark_byte < lit_byte
    }
  }

  bound_sunlight(facing)
  bound_night(moon, boost)
  bound_bytes(lit)
  bound_bytes(night(moon, boost))
  under_a_fifth(night(moon, boost), lit)
}

// In a file, the dark part is black just when earthshine is turned off.
pub proof fn only_no_earthshine_is_black(moon: Phase, boost: Boost?) {
  claim if night(moon, boost) returns dark {
    every byte in srgb.bytes_of(dark) { (byte > 0) == (boost is not none) }
  }

  // The faintest earthshine is still well above the light of the byte 1.
  bound_night(moon, boost)
  bound_bytes(night(moon, boost))
}

// A boost multiplies the light and keeps its tint, to within rounding.
pub proof fn boost_multiplies_light(strength: Share, boost: Boost) {
  spec shine = earthshine(strength, boost)

  // It's given in full, unless the blue would then pass the limb's.
  claim (shine.b - min(earthlit_ground.b * strength * F32(boost), sunlight(0).b)).abs() <= 1e-5

  // Red and green keep their proportions to the blue.
  claim (shine.r * earthlit_ground.b - earthlit_ground.r * shine.b).abs() <= 1e-7
  claim (shine.g * earthlit_ground.b - earthlit_ground.g * shine.b).abs() <= 1e-7
}

// A larger boost never makes any of the dark part's bytes smaller.
pub proof fn more_is_never_darker(strength: Share, less: Boost, more: Boost) {
  require less <= more

  spec dimmer = earthshine(strength, less)
  spec brighter = earthshine(strength, more)
  claim every channel in 0..3 {
    srgb.bytes_of(dimmer)[channel] <= srgb.bytes_of(brighter)[channel]
  }

  spec weaker = min(strength * F32(less), most_earthshine)
  spec stronger = min(strength * F32(more), most_earthshine)
  product_keeps_order(strength, F32(less), F32(more))

  // Red, green and blue each keep that order, and then so do their bytes.
  product_keeps_order(earthlit_ground.r, weaker, stronger)
  product_keeps_order(earthlit_ground.g, weaker, stronger)
  product_keeps_order(earthlit_ground.b, weaker, stronger)
  srgb.byte_keeps_order(dimmer.r, brighter.r)
  srgb.byte_keeps_order(dimmer.g, brighter.g)
  srgb.byte_keeps_order(dimmer.b, brighter.b)
}

// Steps. They put each color between fixed levels of light, and give the bytes at those levels.

// The limb's blue, 0.315, is the least that sunlight has in any channel. These leave room for
// rounding on each side of it, and have the same byte.
const under_limb_blue = 0.314
const over_limb_blue = 0.316

// A little under `least_earthshine`, and under the red that it gives, which is the weakest channel.
const under_least_strength = 0.24
const under_any_earthshine = 0.004

// A little over a new moon's blue with no boost, and over the red and green at any boost.
const over_usual_earthshine = 0.05
const over_boosted_red_and_green = 0.3

spec fn is_above(color: Rgb, level: F32) -> Bool {
  color.r > level and color.g > level and color.b > level
}

spec fn is_below(color: Rgb, level: F32) -> Bool {
  color.r < level and color.g < level and color.b < level
}

proof fn bound_sunlight(facing: Facing) {
  claim is_above(sunlight(facing), under_limb_blue)
  claim sunlight(facing).b >= sunlight(0).b
}

proof fn bound_strength(moon: Phase) {
  claim if usual_strength(moon) returns strength { strength > under_least_strength }
}

proof fn bound_earthshine(strength: Share, boost: Boost) {
  spec shine = earthshine(strength, boost)
  claim if strength > under_least_strength { is_above(shine, under_any_earthshine) }
  claim shine.r < over_boosted_red_and_green and shine.g < over_boosted_red_and_green
  claim shine.b <= sunlight(0).b
  claim if boost == 1 { is_below(shine, over_usual_earthshine) }
}

proof fn bound_night(moon: Phase, boost: Boost?) {
  claim if night(moon, boost) returns dark {
    (if boost is not none { is_above(dark, under_any_earthshine) })
      and dark.b <= sunlight(0).b
      and dark.r < over_boosted_red_and_green
      and dark.g < over_boosted_red_and_green
      and (if (boost else 1) == 1 { is_below(dark, over_usual_earthshine) })
  }

  // Even a full moon has some earthshine.
  bound_strength(moon)
  if boost is some(times) { bound_earthshine(usual_strength(moon), times) }
}

proof fn bound_byte(level: F32) {
  spec byte = srgb.byte_of(level)
  claim if level == 0 { byte == 0 }
  claim if level > under_any_earthshine { byte >= 13 }
  claim if level < over_usual_earthshine { byte <= 63 }
  claim if level > over_boosted_red_and_green { byte >= 149 }
  claim if level < over_limb_blue { byte <= 152 }
  claim if level > under_limb_blue { byte >= 152 }
}

proof fn bound_bytes(color: Rgb) {
  spec bytes = srgb.bytes_of(color)
  claim if color == rgb(0, 0, 0) {
    every byte in bytes { byte == 0 }
  }

  claim if is_above(color, under_any_earthshine) {
    every byte in bytes { byte >= 13 }
  }

  claim if is_below(color, over_usual_earthshine) {
    every byte in bytes { byte <= 63 }
  }

  claim if is_below(color, over_limb_blue) {
    every byte in bytes { byte <= 152 }
  }

  claim if is_above(color, under_limb_blue) {
    every byte in bytes { byte >= 152 }
  }

  bound_byte(color.r)
  bound_byte(color.g)
  bound_byte(color.b)
}

proof fn under_a_fifth(dark: Rgb, lit: Rgb) {
  claim if is_below(dark, over_usual_earthshine) and is_above(lit, under_limb_blue) {
    dark.r * 5 < lit.r and dark.g * 5 < lit.g and dark.b * 5 < lit.b
  }
}

proof fn product_keeps_order(factor: F32, less: F32, more: F32) {
  require 0 <= factor <= 1, 0 <= less <= more <= most_boost

  claim factor * less <= factor * more
}
