// Goes through every lunation that a date can fall in, from year 0 to year 9999. The prover can't
// follow the orbits' series, so this is what shows that no date reaches the panic for an age of 30.
import cores
import /src/age { PhaseName }
import /src/almanac
import /src/orbits
import /src/phase { Phase, mean_lunation_days }
import ./fixtures { moment_of }

// Lunation 0 began on 2000-01-06. These leave room for any offset from UTC.
const first_lunation = -24_739
const last_lunation = 98_947

fn duration_of(days: F64) -> Duration {
  Duration.from_float_seconds(days * 86_400) else panic("it's under 10,000 years")
}

// When the moon is `lead` degrees ahead of the sun. This doesn't use the almanac's own search.
fn moment_in_lunation(lunation: Int, lead: F64) -> Moment {
  lunations = F64(lunation) + lead / 360
  var moment = moment_of("2000-01-06T14:20:00Z") + duration_of(lunations * mean_lunation_days)
  for _ in 0..20 {
    days = orbits.dynamical_days(moment)
    actual = orbits.moon_place(days).longitude - orbits.sun_place(days).longitude
    overshoot = (actual - lead + 180).floor_mod(360) - 180
    if overshoot.abs() < 0.001 { return moment }
    moment -= duration_of(overshoot / 360 * mean_lunation_days)
  }

  panic("the search didn't settle")
}

fn sine(degrees: F64) -> F64 { degrees.to_radians().sin() }

// A new moon's time in dynamical days, by the series in Meeus's chapter 49. That gives the time
// directly, where the program searches the places of the sun and the moon.
fn new_moon_by_series(lunation: Int) -> F64 {
  k = F64(lunation)
  t = k / 1236.85
  mean = 5.09766 + 29.530588861 * k + t * t * (0.00015437 - 1.5e-7 * t + 7.3e-10 * t * t)
  e = 1 - 0.002516 * t - 0.0000074 * t * t
  sun = 2.5534 + 29.1053567 * k - 1.4e-6 * t * t
  moon = 201.5643 + 385.81693528 * k + t * t * (0.0107582 + 1.238e-5 * t - 5.8e-8 * t * t)
  from_node = 160.7108 + 390.67050284 * k + t * t * (-0.0016118 - 2.27e-6 * t + 1.1e-8 * t * t)
  mean
    - 0.4072 * sine(moon)
    + 0.17241 * e * sine(sun)
    + 0.01608 * sine(2 * moon)
    + 0.01039 * sine(2 * from_node)
    + 0.00739 * e * sine(moon - sun)
    - 0.00514 * e * sine(moon + sun)
    + 0.00208 * e * e * sine(2 * sun)
    - 0.00111 * sine(moon - 2 * from_node)
    - 0.00057 * sine(moon + 2 * from_node)
    + 0.00056 * e * sine(2 * moon + sun)
    - 0.00042 * sine(3 * moon)
    + 0.00042 * e * sine(sun + 2 * from_node)
    + 0.00038 * e * sine(sun - 2 * from_node)
    - 0.00024 * e * sine(2 * moon - sun)
}

// Both series were fitted near the present, and they drift apart after the year 5000.
fn tolerance_minutes(lunation: Int) -> F64 {
  if lunation < 37_120 { 5 } else { 90 }
}

fn has_age(moon: Phase, elapsed: Duration) -> Bool {
  -0.001 < elapsed.float_seconds() / 86_400 - F64(moon.age.tenths) / 10 < 0.101
}

fn is_right(lunation: Int) -> Bool {
  start = moment_in_lunation(lunation, 0)
  end = moment_in_lunation(lunation + 1, 0)
  length_days = (end - start).float_seconds() / 86_400
  youngest = almanac.phase_at(start + 1m)
  oldest = almanac.phase_at(end - 1m)
  quarters = [(90.0, PhaseName.first_quarter), (180.0, :full_moon), (270.0, :last_quarter)]

  minutes_out = (orbits.dynamical_days(start) - new_moon_by_series(lunation)).abs() * 24 * 60

  minutes_out < tolerance_minutes(lunation)
    and 29.2 < length_days < 29.9
    and youngest.age.tenths == 0
    and 0 < length_days - F64(oldest.age.tenths) / 10 < 0.101
    and quarters.all(((lead, name)) => {
      moment = moment_in_lunation(lunation, lead)
      moon = almanac.phase_at(moment)
      moon.name() == name and has_age(moon, moment - start)
    })
}

fn main() -> u8 {
  if moment_in_lunation(first_lunation, 0) > moment_of("0000-01-01T00:00:00Z") - 24h
      or moment_in_lunation(last_lunation + 1, 0) < moment_of("9999-12-31T23:59:59Z") + 24h {
    Console.print("the lunations don't cover every date")
    return 1
  }

  lunations = List.filled_by(last_lunation - first_lunation + 1, index => first_lunation + index)
  index = cores.map(lunations, is_right).find(false) else return 0
  Console.print(
    "the lunation from {moment_in_lunation(lunations[index], 0)} has a wrong time, age or name"
  )
  1
}
