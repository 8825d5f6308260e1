// Goes through the events of every month from year 0 to year 9999, and compares those from 1950 to
// 2080 with a separate series. The prover can't follow the orbits, so this stands in for a proof.
import cores
import time { YearMonth }
import tzdata
import /src/almanac
import /src/clocks { LocalClock }
import /src/events { Event }
import ./fixtures { clock_of, cycle }

fn events_of(first_year: time.Year, last_year: time.Year, clock: LocalClock) -> List<Event> {
  months =
    YearMonth { year: first_year, month: 1 }.through(YearMonth { year: last_year, month: 12 })
  cores.map(months, month => events.in_month(month, clock)).flat_map(found => found)
}

// The first event that isn't the next in the cycle, or isn't about a week after the one before.
fn first_out_of_step(found: [Event]) -> Event? {
  start = cycle.find(found[0].name) else return found[0]
  for index in 1..found.size {
    gap = found[index].at.moment() - found[index - 1].at.moment()
    if found[index].name != cycle[(start + index) % 4] or not 6 * 24h < gap < 9 * 24h {
      return found[index]
    }
  }

  none
}

fn has_nights_name(event: Event) -> Bool {
  almanac.phase_at(event.at.moment()).name() == event.name
}

// The multiples of M, M' and F in a sine's argument, and its amplitude in hundred-thousandths of a
// day at new moon, at full moon and at a quarter.
const terms: List<(Int, Int, Int, Int, Int, Int)> = [
  (0, 1, 0, -40_720, -40_614, -62_801),
  (1, 0, 0, 17_241, 17_302, 17_172),
  (0, 2, 0, 1608, 1614, 862),
  (0, 0, 2, 1039, 1043, 804),
  (-1, 1, 0, 739, 734, 454),
  (1, 1, 0, -514, -515, -1183),
  (2, 0, 0, 208, 209, 204),
  (0, 1, -2, -111, -111, -180),
  (0, 1, 2, -57, -57, -70),
  (1, 2, 0, 56, 56, 27),
  (0, 3, 0, -42, -42, -40),
  (1, 0, 2, 42, 42, 32),
  (1, 0, -2, 38, 38, 32),
  (-1, 2, 0, -24, -24, -34),
  (2, 1, 0, -7, -7, -28),
  (0, 2, -2, 4, 4, 2),
  (3, 0, 0, 4, 4, 3),
  (1, 1, -2, 3, 3, 3),
  (0, 2, 2, 3, 3, 4),
  (1, 1, 2, -3, -3, -4),
  (-1, 1, 2, 3, 3, 2),
  (-1, 1, -2, -2, -2, -5),
  (1, 3, 0, -2, -2, -2),
  (0, 4, 0, 2, 2, 0),
  (-2, 1, 0, 0, 0, 4),
]

// The node and the planets: an angle, its change in a lunation, and an amplitude in millionths of a
// day.
const slow_terms: List<(F64, F64, Int)> = [
  (124.7746, -1.56375588, -170),
  (299.77, 0.107408, 325),
  (251.88, 0.016321, 165),
  (251.83, 26.651886, 164),
  (349.42, 36.412478, 126),
  (84.66, 18.206239, 110),
  (141.74, 53.303771, 62),
  (207.14, 2.453732, 60),
  (154.84, 7.30686, 56),
  (34.52, 27.261239, 47),
  (207.19, 0.121824, 42),
  (291.34, 1.844379, 40),
  (161.72, 24.198154, 37),
  (239.56, 25.513099, 35),
  (331.55, 3.592518, 23),
]

fn sine(degrees: F64) -> F64 { degrees.to_radians().sin() }

// An event's Julian day in dynamical time, by the series in Meeus's chapter 49. Events are counted
// from the new moon of 2000-01-06.
fn julian_day_by_series(count: Int) -> F64 {
  k = F64(count) / 4
  t = k / 1236.85
  sun = 2.5534 + 29.1053567 * k
  moon = 201.5643 + 385.81693528 * k + 0.0107582 * t * t
  from_node = 160.7108 + 390.67050284 * k - 0.0016118 * t * t
  quarter = count.floor_mod(4)

  var day = 2_451_550.09766 + 29.530588861 * k + 0.00015437 * t * t
  for (suns, moons, nodes, at_new, at_full, at_quarter) in terms {
    amplitude = F64([at_new, at_quarter, at_full, at_quarter][quarter]) / 1e5
    argument = F64(suns) * sun + F64(moons) * moon + F64(nodes) * from_node
    day += amplitude * (1 - 0.002516 * t).powi(suns.abs()) * sine(argument)
  }

  for (angle, rate, amplitude) in slow_terms {
    day += F64(amplitude) / 1e6 * sine(angle + rate * k)
  }

  shift = 0.00306 - 0.00038 * sine(sun + 90) + 0.00026 * sine(moon + 90)
  day + shift * [0.0, 1.0, 0.0, -1.0][quarter]
}

// The seconds by which civil time lags dynamical time. It rose from 29 in 1950 to 69 in 2020, and
// forecasts for 2080 run from no more than that to about 160, so both are tried.
fn lags_in(year: Int) -> [F64; 2] {
  so_far = 29 + F64(min(year, 2020) - 1950) * 40 / 70
  [so_far, so_far + F64(max(year - 2020, 0)) * 1.5]
}

fn minutes_from_series(event: Event) -> F64 {
  julian_day = F64(event.at.moment().seconds()) / 86_400 + 2_440_587.5
  count = ((julian_day - 2_451_550.1) / 29.530588861 * 4).round().to_int() else panic("it's finite")
  if event.name != cycle[count.floor_mod(4)] { return F64.infinity() }

  seconds_early = (julian_day_by_series(count) - julian_day) * 86_400
  [least, most] = lags_in(event.at.date.year)
  max((seconds_early - least).abs(), (seconds_early - most).abs()) / 60
}

fn first_problem() -> Text? {
  // These are Meeus's examples 49.a and 49.b, to within a second.
  if (julian_day_by_series(-1132) - 2_443_192.65118).abs() > 0.00001
      or (julian_day_by_series(2179) - 2_467_636.49186).abs() > 0.00001 {
    return "the series is wrong"
  }

  all = events_of(0, 9999, clock_of("America/New_York"))
  if first_out_of_step(all) is some(event) { return "{event.line()} is out of step" }
  if cores.map(all, has_nights_name).find(false) is some(index) {
    return "night has another name for {all[index].line()}"
  }

  for name in tzdata.names() {
    if first_out_of_step(events_of(2027, 2028, clock_of(name))) is some(event) {
      return "{event.line()} is out of step in {name}"
    }
  }

  worst = events_of(1950, 2080, :fixed(0)).max_by(minutes_from_series) else return "there are none"
  if minutes_from_series(worst) >= 5 { return "{worst.line()} is five minutes or more out" }

  none
}

fn main() -> u8 {
  problem = first_problem() else return 0
  Console.print(problem)
  1
}
