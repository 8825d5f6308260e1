// Goes through every lunation that a date can fall in, from year 0 to year 9999. The prover can't
// follow the orbits' series, so this is what shows that no date reaches the panic for an age of 30.
import cores
import time
import /src/age { PhaseName }
import /src/almanac
import /src/orbits
import /src/phase { mean_lunation_days }

// Lunation 0 began on 2000-01-06. These leave room for any offset from UTC.
const first_lunation = -24_739
const last_lunation = 98_947

fn moment_of(text: Str) -> Moment { time.parse(text) else panic("the time is valid") }

fn duration_of(days: F64) -> Duration {
  Duration.from_float_seconds(days * 86_400) else panic("it's under 10,000 years")
}

// When the moon is `lead` degrees ahead of the sun. This doesn't use the almanac's own search.
fn moment_of_lead(lunation: Int, lead: F64) -> Moment {
  lunations = F64(lunation) + lead / 360
  var moment = moment_of("2000-01-06T14:20:00Z") + duration_of(lunations * mean_lunation_days)
  for _ in 0..20 {
    days = orbits.dynamical_days(moment)
    actual = orbits.moon_place(days).longitude - orbits.sun_place(days).longitude
    overshoot = (actual - lead + 180).floor_mod(360) - 180
    if overshoot.abs() < 0.001 { return moment }
    moment -= duration_of(overshoot / 360 * mean_lunation_days)
  }

  panic("the search didn't settle")
}

fn is_right(lunation: Int) -> Bool {
  start = moment_of_lead(lunation, 0)
  end = moment_of_lead(lunation + 1, 0)
  length_days = (end - start).float_seconds() / 86_400
  youngest = almanac.phase_at(start + 1m)
  oldest = almanac.phase_at(end - 1m)
  quarters = [(90.0, PhaseName.first_quarter), (180.0, :full_moon), (270.0, :last_quarter)]

  29.2 < length_days < 29.9
    and youngest.age.tenths == 0
    and 0 < length_days - F64(oldest.age.tenths) / 10 < 0.101
    and quarters.all(
      ((lead, name)) => almanac.phase_at(moment_of_lead(lunation, lead)).name() == name
    )
}

fn main() -> u8 {
  if moment_of_lead(first_lunation, 0) > moment_of("0000-01-01T00:00:00Z") - 24h
      or moment_of_lead(last_lunation + 1, 0) < moment_of("9999-12-31T23:59:59Z") + 24h {
    Console.print("the lunations don't cover every date")
    return 1
  }

  lunations = List.filled_by(last_lunation - first_lunation + 1, index => first_lunation + index)
  index = cores.map(lunations, is_right).find(false) else return 0
  Console.print("the lunation from {moment_of_lead(lunations[index], 0)} has a wrong age or name")
  1
}
