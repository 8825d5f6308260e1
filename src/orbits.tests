import /test/fixtures { moment_of }

const julian_day_of_2000 = 2_451_545.0

test "the sun on 1992-10-13, from Meeus's example 25.a" {
  sun = sun_place(2_448_908.5 - julian_day_of_2000)
  expect (sun.longitude.floor_mod(360) - (199.90988 - 0.00569)).abs() < 0.0001
}

test "the moon on 1992-04-12, from Meeus's example 47.a" {
  days = 2_448_724.5 - julian_day_of_2000
  moon = moon_place(days)
  expect (moon.longitude.floor_mod(360) - 133.162655).abs() < 0.01
  expect (moon.latitude + 3.229126).abs() < 0.01
  expect (obliquity(days) - 23.440636).abs() < 0.001
}

test "dynamical time was about 64 seconds ahead at the start of 2000" {
  noon = moment_of("2000-01-01T12:00:00Z")
  expect (dynamical_days(noon) * 86_400 - 64).abs() < 30
}
