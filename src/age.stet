// The moon's age, and the name of the phase that goes with it.

pub type WholeDays = Int where 0 <= it <= 29

// The time since the last new moon. No lunation is as long as 30 days.
pub data Age { tenths: Tenths }
pub type Tenths = Int where 0 <= it <= 299

// Rounds down, so that the age that's printed has the whole days that the name was chosen by.
pub fn Age.from_days(days: F64) -> Age? {
  claim if 0.0 <= days <= 29.99 { result is not none }
  claim if result is some(age) { F64(age.tenths) <= days * 10 < F64(age.tenths) + 1 }

  Age { tenths: try (days * 10).floor().to_int(0, 299) }
}

pub fn Age.whole_days(self) -> WholeDays { @tenths / 10 }

pub Age is Shown {
  fn text(self) -> Text { "{@whole_days()}.{@tenths % 10}" }
}

pub table PhaseName | title: Str {
  new_moon          | "New Moon"
  waxing_crescent   | "Waxing Crescent"
  first_quarter     | "First Quarter"
  waxing_gibbous    | "Waxing Gibbous"
  full_moon         | "Full Moon"
  waning_gibbous    | "Waning Gibbous"
  last_quarter      | "Last Quarter"
  waning_crescent   | "Waning Crescent"
}

// No two names are printed alike.
claim every one: PhaseName, other: PhaseName {
  if one.title == other.title { one == other }
}

// The moon's speed varies, so the quarters and the full moon come at different ages in different
// months. Their runs are wide enough to hold every age at which they happen.
pub table name_at(days: WholeDays) -> PhaseName {
  0       => :new_moon
  1..=5   => :waxing_crescent
  6..=8   => :first_quarter
  9..=12  => :waxing_gibbous
  13..=15 => :full_moon
  16..=20 => :waning_gibbous
  21..=23 => :last_quarter
  24..=29 => :waning_crescent
}

// Each of the eight names is used.
claim every name: PhaseName {
  any days in 0..30 { name_at(days) == name }
}

// A name's ages are one unbroken run.
claim every first: WholeDays, between: WholeDays, last: WholeDays {
  if first <= between <= last and name_at(first) == name_at(last) {
    name_at(between) == name_at(first)
  }
}

// From one day to the next, the name stays or moves on to the next one in the cycle.
claim every days in 0..29 { 0 <= Int(name_at(days + 1)) - Int(name_at(days)) <= 1 }

// The last name wraps around to the new moon.
claim name_at(29) == :waning_crescent and name_at(0) == :new_moon

test "an age is rounded down, and is under 30 days" {
  expect Age.from_days(0) == Age { tenths: 0 }
  expect Age.from_days(5.99) == Age { tenths: 59 }
  expect "{Age { tenths: 59 }}" == "5.9"
  expect Age.from_days(29.99) == Age { tenths: 299 }
  expect Age.from_days(each(-0.01, 30.0, F64.nan())) is none
}
