import ./phase { Degrees }

fn night_bytes(angle: Degrees, boost: Boost = 1.0) -> [u8; 3] {
  srgb.bytes_of(night(Phase.from_elongation(angle), boost))
}

test "the lit part darkens steadily from the middle to the limb" {
  expect srgb.bytes_of(sunlight(1)) == [255, 252, 243]
  expect srgb.bytes_of(sunlight(0)) == [160, 157, 152]
  for step in 0..20 {
    outer = srgb.bytes_of(sunlight(F32(step) / 20))
    inner = srgb.bytes_of(sunlight(F32(step + 1) / 20))
    for channel in 0..3 { expect outer[channel] < inner[channel] }
  }
}

test "earthshine fades as the moon fills" {
  expect night_bytes(20)[2] > night_bytes(90)[2] > night_bytes(160)[2]

  at_new = night(Phase.from_elongation(0), 1.0)
  expect night(Phase.from_elongation(180), 1.0) == at_new * 0.25
}

test "at a boost of 1, the dark part is exactly the earthlit ground at its usual strength" {
  for hundredths in 0..36_000 {
    moon = Phase.from_elongation(F64(hundredths) / 100)
    strength = mix(0.25, 1, F32(1 - moon.lit_fraction()))
    expect night(moon, 1.0) == black.mix(rgb(0.021, 0.026, 0.04), strength)
  }
}

test "a boost multiplies the light, and not the bytes" {
  expect night_bytes(90) == [30, 34, 44]
  expect night_bytes(90, 2.5) == [51, 57, 71]
  expect night_bytes(90, 4) == [65, 72, 89]
  expect night_bytes(150) == [19, 22, 29]
  expect night_bytes(150, 20) == [100, 110, 134]
}

test "earthshine stops at the limb's blue, and only where it would pass that" {
  for angle in [0.0, 20.0, 90.0, 128.0, 232.0] { expect night_bytes(angle, 20) == [113, 125, 152] }
  expect night_bytes(0, 7.875) == [113, 125, 152]
  expect night_bytes(0, 7.7) == [112, 124, 151]
  expect night_bytes(129, 20) == [112, 124, 151]
}

test "earthshine keeps its tint, and is as bright as was asked unless the limb is darker" {
  for angle in 0..360 {
    moon = Phase.from_elongation(F64(angle))
    usual = night(moon, 1.0)
    for quarters in 4..=80 {
      boost = F64(quarters) / 4
      times = min(F32(boost), 0.315 / usual.b)
      boosted = night(moon, boost)
      for ratio in [boosted.r / usual.r, boosted.g / usual.g, boosted.b / usual.b] {
        expect (ratio - times).abs() < 1e-4
      }
    }
  }
}

test "at any boost, earthshine never grows as the moon fills" (boost: Boost) {
  for angle in 0..180 {
    thinner = night_bytes(F64(angle), boost)
    fuller = night_bytes(F64(angle + 1), boost)
    for channel in 0..3 { expect fuller[channel] <= thinner[channel] }
  }

  expect night_bytes(180, boost)[2] < night_bytes(130, boost)[2]
}
