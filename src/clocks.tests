import tzdata
import /test/fixtures { clock_of }
import ./nights { Night }

test "a time takes the zone's offset, or the one from before a change that skips or repeats it" {
  (name, text, offset) = each(
    ("America/New_York", "2027-03-14 01:59", "-05:00"),
    ("America/New_York", "2027-03-14 02:00", "-05:00"),
    ("America/New_York", "2027-03-14 02:59:59.999", "-05:00"),
    ("America/New_York", "2027-03-14 03:00", "-04:00"),
    ("America/New_York", "2027-11-07 01:00", "-04:00"),
    ("America/New_York", "2027-11-07 01:59", "-04:00"),
    ("America/New_York", "2027-11-07 02:00", "-05:00"),
    ("Australia/Lord_Howe", "2027-10-03 02:29", "+10:30"),
    ("Australia/Lord_Howe", "2027-10-03 02:30", "+11:00"),
    // Samoa skipped this whole day.
    ("Pacific/Apia", "2011-12-30 21:00", "-10:00"),
    ("Pacific/Apia", "2011-12-31 00:00", "+14:00"),
    // These were -4:56:02, +10:04:52, -0:44:30 and -0:16:08.
    ("America/New_York", "0000-01-01 00:00", "-04:56"),
    ("Australia/Sydney", "0000-01-01 00:00", "+10:04"),
    ("Africa/Monrovia", "1970-01-01 21:00", "-00:44"),
    ("Africa/Abidjan", "1900-01-01 21:00", "-00:16"),
    // New York's clocks went back at 17:00 UTC, which is 12:04 once the offset is cut.
    ("America/New_York", "1883-11-18 12:03:59", "-04:56"),
    ("America/New_York", "1883-11-18 12:04", "-05:00"),
    ("America/New_York", "9999-07-01 21:00", "-04:00"),
    ("America/Santiago", "9999-12-31 23:59", "-03:00"),
  )
  some(Night { date, at: some(at) }) = Night.read(text) else panic("the text is valid")
  expect "{clock_of(name).resolve(date, at)}" == "{text}{offset}"
}

test "a moment's local time names that moment, and has no date outside the years 0 to 9999" {
  first = Moment.from_ms(time.min_millis)
  last = Moment.from_ms(time.max_millis)
  expect LocalClock.fixed(-1).local_time(first) is none
  expect LocalClock.fixed(1).local_time(last) is none
  expect LocalClock.fixed(1).local_time(first - 1m)?.moment() == first - 1m
  expect LocalClock.fixed(-1).local_time(last + 1m)?.moment() == last + 1m
}

// The library's own conversion, on a copy of the zone whose offsets have been cut.
test "around every zone's every change up to 2040, a time means what the zone library says" {
  set_time_limit(120s)
  for name in tzdata.names() {
    clock = clock_of(name)
    :zoned(rules) = clock else panic("the clock has a zone")
    var since = Moment.from_seconds(time.min_millis / 1000)
    while rules.next_change(since) is some(change) and time.date(change).year < 2040 {
      [before, after] = [since, change].map(moment => {
        seconds = rules.offset_at(moment).seconds
        zone.Offset { seconds: seconds.sign() * (seconds.abs() - seconds.abs() % 60), name: "" }
      }) else panic("there are two")

      cut_rules = Zone.from_changes(before, [(change, after)])
      for edge in [change + 1s * before.seconds, change + 1s * after.seconds] {
        for shown in [edge - 1s, edge] {
          wall = zone.LocalTime { date: time.date(shown), time: time.time_of_day(shown) }
          expected = match cut_rules.to_moment(wall) {
            :unique(moment) | :ambiguous(moment, _) | :skipped(_, moment) => moment
          }

          expect clock.resolve(wall.date, ClockTime { time_of_day: wall.time }).moment() == expected
        }
      }

      since = change
    }
  }
}
