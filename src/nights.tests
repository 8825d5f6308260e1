import ./clocks { LocalClock }

test "a night that's printed reads back the same" (night: Night) {
  expect Night.read("{night}") == night
}

test "on a clock set to UTC, a typed time is in UTC or at its own offset" {
  (text, utc) = each(
    ("2027-01-15T21:00", "2027-01-15T21:00:00Z"),
    ("2027-01-15 21:00", "2027-01-15T21:00:00Z"),
    ("2027-01-15T21:00:30Z", "2027-01-15T21:00:30Z"),
    ("2027-01-15T21:00-05:00", "2027-01-16T02:00:00Z"),
    ("2027-01-15T21:00-00:30", "2027-01-15T21:30:00Z"),
    ("2027-01-01T02:00+05:30", "2026-12-31T20:30:00Z"),
  )
  some(Night { date, at: some(at) }) = Night.read(text) else panic("the text is valid")
  expect LocalClock.fixed(0).resolve(date, at).moment() == time.parse(utc)
}

test "a night with an impossible or ill-formed date, time or offset is refused" {
  text = each(
    "",
    "tonight",
    "2027-02-29",
    "2027-01",
    "2027-01-15T",
    "2027-01-15Z",
    "2027-01-15T24:00",
    "2027-01-15T21",
    "2027-01-15T21:00+5",
    "2027-01-15T21:00+24:00",
    "2027-01-15T21:00Z05:00",
    "2027-01-15T21:00+05:00:00",
    "2027-01-15T21:00+é:00",
  )
  expect Night.read(text) is none
}

test "no text makes the reader of nights panic" (text: Text) {
  _ = Night.read(text)
  _ = Night.read("2027-01-15T21:00{text}")
}
