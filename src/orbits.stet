// Where the sun and the moon are, as seen from the center of the Earth. The series are the larger
// terms of those in Jean Meeus, Astronomical Algorithms (2nd edition), chapters 25 and 47, and are
// good to a few hundredths of a degree near the present. Nutation moves both bodies alike, so it's
// left out. Angles are in degrees, and aren't reduced to one turn.

// Days of dynamical time since noon on 2000-01-01.
pub type Days = F64

const days_per_century = 36_525.0

// The Earth's spin is slowing, so civil time falls behind dynamical time. This uses Morrison and
// Stephenson's long-term fit for the gap, which is within about a minute near the present.
pub fn dynamical_days(moment: Moment) -> Days {
  civil_days = F64(moment.ms()) / 86_400_000 - 10_957.5
  centuries_since_1820 = civil_days / days_per_century + 1.8
  civil_days + (32 * centuries_since_1820.powi(2) - 20) / 86_400
}

// A direction, measured along the ecliptic from the equinox, and north from the ecliptic.
pub data Place { longitude: F64, latitude: F64 }

// The angle between the ecliptic and the equator.
pub fn obliquity(days: Days) -> F64 { polynomial(days, [23.439291, -0.0130042]) }

pub fn sun_place(days: Days) -> Place {
  mean_longitude = polynomial(days, [280.46646, 36_000.76983, 0.0003032])
  anomaly = sun_mean_anomaly(days)
  equation_of_center = polynomial(days, [1.914602, -0.004817, -0.000014]) * sine(anomaly)
    + polynomial(days, [0.019993, -0.000101]) * sine(2 * anomaly)
    + 0.000289 * sine(3 * anomaly)
  aberration = 0.00569
  Place { longitude: mean_longitude + equation_of_center - aberration, latitude: 0 }
}

pub fn moon_place(days: Days) -> Place {
  mean_longitude = polynomial(days, [218.3164477, 481_267.88123421, -0.0015786, 1.8558e-6])
  orbit = Orbit {
    elongation: polynomial(days, [297.8501921, 445_267.1114034, -0.0018819, 1.8319e-6]),
    sun_anomaly: sun_mean_anomaly(days),
    moon_anomaly: polynomial(days, [134.9633964, 477_198.8675055, 0.0087414, 1.4347e-5]),
    from_node: polynomial(days, [93.272095, 483_202.0175233, -0.0036539, -2.836e-7]),
    eccentricity: polynomial(days, [1.0, -0.002516, -0.0000074]),
  }

  pull_of_venus = 0.003958 * sine(polynomial(days, [119.75, 131.849]))
  Place {
    longitude: mean_longitude + orbit.sum(longitude_terms) + pull_of_venus,
    latitude: orbit.sum(latitude_terms),
  }
}

fn sun_mean_anomaly(days: Days) -> F64 {
  polynomial(days, [357.5291092, 35_999.0502909, -0.0001536])
}

// The coefficients are for powers of the time in centuries, starting with the constant.
fn polynomial(days: Days, coefficients: [F64]) -> F64 {
  var total = 0.0
  for coefficient in reverse coefficients { total = total * days / days_per_century + coefficient }
  total
}

fn sine(degrees: F64) -> F64 { degrees.to_radians().sin() }

// The mean angles that the moon's motion depends on, which are Meeus's D, M, M' and F, and the
// eccentricity of the Earth's orbit as a share of what it was in 2000.
type Orbit {
  elongation: F64,
  sun_anomaly: F64,
  moon_anomaly: F64,
  from_node: F64,
  eccentricity: F64,
}

// The multiples of D, M, M' and F in a sine's argument, and its amplitude in millionths of a
// degree.
type Term = (Int, Int, Int, Int, Int)

fn Orbit.sum(self, terms: [Term]) -> F64 {
  var total = 0.0
  for (elongation, sun_anomaly, moon_anomaly, from_node, amplitude) in terms {
    argument = F64(elongation) * @elongation
      + F64(sun_anomaly) * @sun_anomaly
      + F64(moon_anomaly) * @moon_anomaly
      + F64(from_node) * @from_node
    total += F64(amplitude) * @eccentricity.powi(sun_anomaly.abs()) * sine(argument)
  }

  total / 1e6
}

const longitude_terms: List<Term> = [
  (0, 0, 1, 0, 6_288_774),
  (2, 0, -1, 0, 1_274_027),
  (2, 0, 0, 0, 658_314),
  (0, 0, 2, 0, 213_618),
  (0, 1, 0, 0, -185_116),
  (0, 0, 0, 2, -114_332),
  (2, 0, -2, 0, 58_793),
  (2, -1, -1, 0, 57_066),
  (2, 0, 1, 0, 53_322),
  (2, -1, 0, 0, 45_758),
  (0, 1, -1, 0, -40_923),
  (1, 0, 0, 0, -34_720),
  (0, 1, 1, 0, -30_383),
  (2, 0, 0, -2, 15_327),
  (0, 0, 1, 2, -12_528),
  (0, 0, 1, -2, 10_980),
  (4, 0, -1, 0, 10_675),
  (0, 0, 3, 0, 10_034),
  (4, 0, -2, 0, 8548),
  (2, 1, -1, 0, -7888),
  (2, 1, 0, 0, -6766),
  (1, 0, -1, 0, -5163),
  (1, 1, 0, 0, 4987),
  (2, -1, 1, 0, 4036),
  (2, 0, 2, 0, 3994),
  (4, 0, 0, 0, 3861),
  (2, 0, -3, 0, 3665),
  (0, 1, -2, 0, -2689),
  (2, 0, -1, 2, -2602),
  (2, -1, -2, 0, 2390),
  (1, 0, 1, 0, -2348),
  (2, -2, 0, 0, 2236),
  (0, 1, 2, 0, -2120),
  (0, 2, 0, 0, -2069),
  (2, -2, -1, 0, 2048),
]

const latitude_terms: List<Term> = [
  (0, 0, 0, 1, 5_128_122),
  (0, 0, 1, 1, 280_602),
  (0, 0, 1, -1, 277_693),
  (2, 0, 0, -1, 173_237),
  (2, 0, -1, 1, 55_413),
  (2, 0, -1, -1, 46_271),
  (2, 0, 0, 1, 32_573),
  (0, 0, 2, 1, 17_198),
  (2, 0, 1, -1, 9266),
  (0, 0, 2, -1, 8822),
  (2, -1, 0, -1, 8216),
  (2, 0, -2, -1, 4324),
  (2, 0, 1, 1, 4200),
]
