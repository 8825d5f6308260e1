// The moon's phase at a given moment.
import vectors
import extra/space
import ./age { Age, PhaseName }
import ./orbits { Days, Place }
import ./phase { Degrees, Phase, mean_lunation_days, within_turn }

// A direction in space, with x toward the equinox and z toward the ecliptic's north pole.
type Direction = vectors.Vec3<F64>

// The sun's mean distance, as a multiple of the moon's. Using the mean costs 0.01 degrees at most.
const sun_distance = 389.2

pub fn phase_at(moment: Moment) -> Phase {
  days = orbits.dynamical_days(moment)
  moon = direction_to(orbits.moon_place(days))
  sun = direction_to(orbits.sun_place(days))

  // This is the angle between our line of sight and the line from the moon to the sun.
  angle = space.angle_between(moon, sun * sun_distance - moon).to_degrees()
  Phase {
    angle: within_turn(if lead_over_sun(days) < 180 { angle } else { -angle }),
    limb: bright_limb(moon, sun, days),
    // test/lunations.stet shows that this panic isn't reached from year 0 to year 9999.
    age: Age.from_days(days_since_new_moon(days)) else panic("a lunation is under 30 days"),
  }
}

// Which of new moon, the quarters and full moon was the last to happen, at or before this moment.
pub fn latest_event(moment: Moment) -> PhaseName {
  lead = lead_over_sun(orbits.dynamical_days(moment))
  if lead < 90 { return :new_moon }
  if lead < 180 { return :first_quarter }
  if lead < 270 { return :full_moon }
  :last_quarter
}

fn direction_to(place: Place) -> Direction {
  along = space.direction_from_degrees<F64>(place.longitude)
  above = space.direction_from_degrees<F64>(place.latitude)
  Direction.of(along * above.x, above.y)
}

// The direction in which the sun lies from the moon, from celestial north through east.
fn bright_limb(moon: Direction, sun: Direction, days: Days) -> Degrees {
  pole = direction_to(Place { longitude: 90, latitude: 90 - orbits.obliquity(days) })
  east = pole.cross(moon)
  north = moon.cross(east)
  within_turn(sun.dot(east).atan2(sun.dot(north)).to_degrees())
}

// How far the moon is ahead of the sun in longitude. New moon is the moment when this is 0.
fn lead_over_sun(days: Days) -> Degrees {
  within_turn(orbits.moon_place(days).longitude - orbits.sun_place(days).longitude)
}

// Searches by halves, to a small fraction of a second. The moon's mean speed gives an estimate
// that's never two days out, and in the days around a new moon, the lead is under 180 only after
// it.
fn days_since_new_moon(days: Days) -> F64 {
  estimate = lead_over_sun(days) / 360 * mean_lunation_days
  var low = max(estimate - 2, 0), high = estimate + 2
  for _ in 0..24 {
    middle = (low + high) / 2
    if lead_over_sun(days - middle) < 180 { low = middle } else { high = middle }
  }

  low
}
