import /test/fixtures { clock_of, cycle, moment_of, month_of }
import ./orbits

// A slow model, which looks at every minute of a month on a clock with a fixed offset.
fn events_by_minute(month: YearMonth, offset: time.Offset) -> List<(PhaseName, Moment)> {
  var found = List<(PhaseName, Moment)>(), previous = 0
  for minute in -1..month.last_day().day * 24 * 60 {
    moment = month.first_day().start_of_day() + 1m * (minute - offset)
    days = orbits.dynamical_days(moment)
    lead = orbits.moon_place(days).longitude - orbits.sun_place(days).longitude
    quarters = (lead / 90).floor().to_int() else panic("the lead is finite")
    if minute >= 0 and quarters != previous { found.push((cycle[quarters.floor_mod(4)], moment)) }
    previous = quarters
  }

  found
}

test "a month's events are the minutes in which the moon's lead reaches a quarter turn" {
  month = month_of(each("0000-01", "2027-09", "9999-12"))
  offset = each(-1439, 0, 1439)
  found = in_month(month, :fixed(offset))
  expect found.map(event => (event.name, event.at.moment())) == events_by_minute(month, offset)
}

// New moon is at 17:41 UTC on 2027-08-31.
test "an event at midnight is in the month that begins then" {
  expect in_month(month_of("2027-08"), :fixed(378)).last()?.line()
    == "2027-08-31 23:59+06:18: New Moon"
  expect in_month(month_of("2027-09"), :fixed(378))[0].name == :first_quarter
  expect in_month(month_of("2027-08"), :fixed(379)).last()?.name == :last_quarter
  expect in_month(month_of("2027-09"), :fixed(379))[0].line() == "2027-09-01 00:00+06:19: New Moon"
}

test "published events are within five minutes" {
  (text, name) = each(
    ("1977-02-18T03:37:00Z", PhaseName.new_moon),
    ("1999-08-11T11:08:00Z", PhaseName.new_moon),
    ("2018-07-27T20:20:00Z", PhaseName.full_moon),
    ("2024-01-04T03:30:00Z", PhaseName.last_quarter),
    ("2024-01-18T03:52:00Z", PhaseName.first_quarter),
    ("2025-03-14T06:55:00Z", PhaseName.full_moon),
    ("2044-01-21T23:47:00Z", PhaseName.last_quarter),
  )
  moment = moment_of(text)
  expect in_month(time.date(moment).year_month(), :fixed(0))
    .any(event => event.name == name and moment - 5m <= event.at.moment() <= moment + 5m)
}

// Three of these moved across the date line: Sitka in 1867, Kiritimati in 1994 and Apia in 2011.
test "successive months list each event once, in the order of the cycle, under night's name" {
  (name, first) = each(
    ("America/Sitka", "1867-01"),
    ("Pacific/Kiritimati", "1994-01"),
    ("Pacific/Apia", "2011-01"),
    ("America/New_York", "2027-01"),
    ("Asia/Manila", "0000-01"),
    ("America/Santiago", "9998-01"),
  )
  clock = clock_of(name)
  last = month_of(first).plus_months(23) else panic("it's before the year 10000")
  found = month_of(first).through(last).flat_map(month => in_month(month, clock))
  expect found.size >= 98

  start = cycle.find(found[0].name) else panic("it's one of the four")
  for index, event in found {
    expect event.name == cycle[(start + index) % 4]
    expect almanac.phase_at(event.at.moment()).name() == event.name
    expect event.at.offset_minutes == clock.offset_at(event.at.moment())
    if index > 0 {
      expect 6 * 24h < event.at.moment() - found[index - 1].at.moment() < 9 * 24h
    }
  }
}
