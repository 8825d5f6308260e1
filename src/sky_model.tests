// A second almanac for tests, which shares no code with the program. It works in right ascension
// and declination, where the program uses vectors. Angles are in degrees.

pub fn sine(degrees: F64) -> F64 { degrees.to_radians().sin() }

pub fn cosine(degrees: F64) -> F64 { degrees.to_radians().cos() }

// The smaller angle between two directions.
pub fn gap(one: F64, other: F64) -> F64 { ((one - other + 180).floor_mod(360) - 180).abs() }

pub data Equatorial { ascension: F64, declination: F64 }

// Meeus's formulas 13.3 and 13.4.
pub fn equatorial(longitude: F64, latitude: F64, tilt: F64) -> Equatorial {
  across = sine(longitude) * cosine(tilt) - sine(latitude) / cosine(latitude) * sine(tilt)
  up = sine(latitude) * cosine(tilt) + cosine(latitude) * sine(tilt) * sine(longitude)
  Equatorial {
    ascension: across.atan2(cosine(longitude)).to_degrees(),
    declination: up.asin().to_degrees(),
  }
}

pub data Sky { sun: Equatorial, moon: Equatorial }

// The Astronomical Almanac's low-precision formulas, which put the moon within about 0.3 degrees.
pub fn rough_sky(moment: Moment) -> Sky {
  days = F64(moment.seconds() - 946_728_000) / 86_400
  centuries = days / 36_525
  anomaly = 357.528 + 0.9856003 * days
  sun = 280.46 + 0.9856474 * days + 1.915 * sine(anomaly) + 0.02 * sine(2 * anomaly)
  longitude = 218.32
    + 481_267.881 * centuries
    + 6.29 * sine(135 + 477_198.87 * centuries)
    - 1.27 * sine(259.3 - 413_335.36 * centuries)
    + 0.66 * sine(235.7 + 890_534.22 * centuries)
    + 0.21 * sine(269.9 + 954_397.74 * centuries)
    - 0.19 * sine(357.5 + 35_999.05 * centuries)
    - 0.11 * sine(186.5 + 966_404.03 * centuries)
  latitude = 5.13 * sine(93.3 + 483_202.02 * centuries)
    + 0.28 * sine(228.2 + 960_400.89 * centuries)
    - 0.28 * sine(318.3 + 6003.15 * centuries)
    - 0.17 * sine(217.6 - 407_332.21 * centuries)
  tilt = 23.439 - 4e-7 * days
  Sky { sun: equatorial(sun, 0, tilt), moon: equatorial(longitude, latitude, tilt) }
}

// The angle between the sun and the moon, from 0 to 180, by Meeus's formula 48.2.
pub fn Sky.elongation(self) -> F64 {
  apart = @sun.ascension - @moon.ascension
  closeness = sine(@sun.declination) * sine(@moon.declination)
    + cosine(@sun.declination) * cosine(@moon.declination) * cosine(apart)
  closeness.acos().to_degrees()
}

// This takes the sun to be infinitely far away, which costs up to 0.0013.
pub fn Sky.lit_fraction(self) -> F64 { (1 - cosine(@elongation())) / 2 }

// Meeus's formula 48.5.
pub fn Sky.bright_limb(self) -> F64 {
  apart = @sun.ascension - @moon.ascension
  east = cosine(@sun.declination) * sine(apart)
  north = sine(@sun.declination) * cosine(@moon.declination)
    - cosine(@sun.declination) * sine(@moon.declination) * cosine(apart)
  east.atan2(north).to_degrees()
}

// How far out `rough_sky`'s bright limb may be. Near new and full moon, a small error in the
// moon's place swings the limb a long way.
pub fn Sky.limb_tolerance(self) -> F64 { 0.3 / sine(@elongation()) }

test "the model gives the answers of Meeus's example 48.a" {
  sky = Sky {
    sun: Equatorial { ascension: 20.6579, declination: 8.6964 },
    moon: Equatorial { ascension: 134.6885, declination: 13.7684 },
  }

  expect gap(sky.elongation(), 110.7929) < 0.001
  expect gap(sky.bright_limb(), 285.0) < 0.05
}
