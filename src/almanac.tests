import /test/fixtures { moment_of }
import ./sky_model { Sky, equatorial, gap, rough_sky }

test "the moon on 1992-04-12, from Meeus's example 48.a" {
  moon = phase_at(moment_of("1992-04-11T23:59:01Z"))
  expect (moon.angle - (180 - 69.0756)).abs() < 0.02
  expect (moon.lit_fraction() - 0.6786).abs() < 0.0002
  expect (moon.limb - 285.0).abs() < 0.1
  expect moon.age == Age { tenths: 87 }  // New moon was at 05:01 on April 3.
}

test "the age starts again within five minutes of a published new moon" {
  new_moon = moment_of(
    each(
      "1919-05-29T13:12:00Z",
      "1977-02-18T03:37:00Z",
      "1999-08-11T11:08:00Z",
      "2000-01-06T18:14:00Z",
      "2017-08-21T18:30:00Z",
      "2024-04-08T18:21:00Z",
      "2026-08-12T17:37:00Z",
      "2027-01-07T20:24:00Z",
    )
  )
  expect phase_at(new_moon - 5m).age.whole_days() == 29
  expect phase_at(new_moon + 5m).age == Age { tenths: 0 }
  expect phase_at(new_moon + 5m).lit_fraction() < 0.003
  expect phase_at(new_moon + 10 * 24h - 5m).age == Age { tenths: 99 }
  expect phase_at(new_moon + 10 * 24h + 5m).age == Age { tenths: 100 }
}

test "published quarters and full moons have their names and lit fractions" {
  (text, name, fraction) = each(
    ("2024-01-04T03:30:00Z", PhaseName.last_quarter, 0.5013),
    ("2024-01-18T03:52:00Z", PhaseName.first_quarter, 0.5013),
    ("2024-04-15T19:13:00Z", PhaseName.first_quarter, 0.5013),
    ("2044-01-21T23:47:00Z", PhaseName.last_quarter, 0.5013),
    ("2018-07-27T20:20:00Z", PhaseName.full_moon, 1.0),
    ("2025-03-14T06:55:00Z", PhaseName.full_moon, 1.0),
  )

  // The sun isn't infinitely far away, so a quarter moon is a little over half lit.
  moon = phase_at(moment_of(text))
  expect moon.name() == name
  expect (moon.lit_fraction() - fraction).abs() < 0.0005
}

fn expect_consistent(moment: Moment) {
  moon = phase_at(moment)
  days = orbits.dynamical_days(moment)
  expect lead_over_sun(days - days_since_new_moon(days)) < 0.0001

  match moon.name() {
    :new_moon => expect moon.lit_fraction() < 0.02
    :waxing_crescent => expect 0 < moon.angle < 90
    :first_quarter => expect 60 < moon.angle < 125
    :waxing_gibbous => expect 90 < moon.angle < 180
    :full_moon => expect moon.lit_fraction() > 0.9
    :waning_gibbous => expect 180 < moon.angle < 270
    :last_quarter => expect 235 < moon.angle < 300
    :waning_crescent => expect 270 < moon.angle < 360
  }

  // Meeus's formula gives the same limb from the same places, whatever the phase.
  tilt = orbits.obliquity(days)
  place = orbits.moon_place(days)
  sky = Sky {
    sun: equatorial(orbits.sun_place(days).longitude, 0, tilt),
    moon: equatorial(place.longitude, place.latitude, tilt),
  }

  expect gap(moon.limb, sky.bright_limb()) < 0.0001

  // Away from new and full, the sun is roughly west of a waxing moon and east of a waning one.
  if 30 < moon.angle < 150 { expect (moon.limb - 270).abs() < 40 }
  if 210 < moon.angle < 330 { expect (moon.limb - 90).abs() < 40 }
}

test "the name, the age and the picture agree through a 19-year cycle" {
  start = moment_of("2020-01-01T00:00:00Z")
  for step in 0..9800 { expect_consistent(start + 17h * step) }
}

test "the name, the age and the picture agree from year 0 to year 9999" {
  first = moment_of("0000-01-01T00:00:00Z")
  for step in 0..9990 { expect_consistent(first + 8773h * step) }
  expect_consistent(first - 24h)
  expect_consistent(moment_of("9999-12-31T23:59:59Z") + 24h)
}

test "from 1900 to 2100, the bright limb and the fraction agree with a second almanac's" {
  start = moment_of("1900-01-01T00:00:00Z")
  for step in 0..5000 {
    moment = start + 351h * step
    moon = phase_at(moment)
    sky = rough_sky(moment)
    expect gap(moon.limb, sky.bright_limb()) < sky.limb_tolerance()
    expect (moon.lit_fraction() - sky.lit_fraction()).abs() < 0.005
  }
}

// Finds when the moon's lead reaches `lead`, within a few days of `near`.
fn nearest_moment_with_lead(lead: F64, near: Moment) -> Moment {
  var moment = near
  for _ in 0..8 {
    overshoot = within_turn(lead_over_sun(orbits.dynamical_days(moment)) - lead + 180) - 180
    seconds = overshoot / 360 * mean_lunation_days * 86_400
    moment -= Duration.from_float_seconds(seconds) else panic("it's under a month")
  }

  moment
}

fn expect_named_moments(start: Moment, lunations: Int) {
  var moment = nearest_moment_with_lead(0, start)
  for _ in 0..lunations {
    for (lead, name) in [
      (90.0, PhaseName.first_quarter),
      (180.0, :full_moon),
      (270.0, :last_quarter),
    ] {
      moment = nearest_moment_with_lead(lead, moment + 7 * 24h)
      expect phase_at(moment).name() == name
    }

    moment = nearest_moment_with_lead(0, moment + 7 * 24h)
    expect phase_at(moment - 1m).name() == :waning_crescent
    expect phase_at(moment + 1m).name() == :new_moon
  }
}

test "for 80 years, each quarter, full moon and new moon has its own name when it happens" {
  expect_named_moments(moment_of("2000-01-06T00:00:00Z"), 1000)
}
