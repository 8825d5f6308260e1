// `--at` and `--zone`: which offset from UTC a time is given.
import time
import server/scenarios { CommandResult, read_file, run_command }
import /src/main { expect_lines, picture, with_tool }
import /src/nights { Night }
import /src/times { ClockTime }

test "a date's own time takes the offset in --at, unless it has one too" with scenarios {
  with_tool(() => {
    expect_lines(
      "night 2027-01-07T18:00 2027-01-07 --at 21:00-05:00",
      """
        2027-01-07 18:00-05:00: New Moon, 0.1% lit, 0.1 days old
        2027-01-07 21:00-05:00: New Moon, 0.1% lit, 0.2 days old
        """,
    )

    dates = "2027-03-19T04:30 2027-03-19T04:30Z 2027-03-19T04:30-08:00 2027-03-19"
    expect_lines(
      "night {dates} --at 20:00+05:30 --out notes.svg",
      """
        2027-03-19 04:30+05:30: Waxing Gibbous, 84.5% lit, 10.5 days old
        2027-03-19 04:30Z: Waxing Gibbous, 86.4% lit, 10.7 days old
        2027-03-19 04:30-08:00: Waxing Gibbous, 88.9% lit, 11.1 days old
        2027-03-19 20:00+05:30: Waxing Gibbous, 89.5% lit, 11.2 days old
        """,
    )

    expect read_file("notes.svg") is some(image) and image.contains(">2027-03-19 04:30+05:30<")

    expect_lines(
      "night 2027-01-07T18:00 2027-01-09 --at 22:00",
      """
        2027-01-07 18:00Z: Waning Crescent, 0.1% lit, 29.7 days old
        2027-01-09 22:00Z: Waxing Crescent, 3.8% lit, 2.0 days old
        """,
    )
  })
}

// These zones keep one offset in every year.
const steady_zones: List<(Text, time.Offset)> = [("Etc/GMT+5", -300), ("Etc/GMT-14", 840)]

test "a time has its own offset, or else --zone's, or else --at's, or else is in UTC" (
  night: Night,
  at: ClockTime,
) with scenarios {
  zone = each<(Text, time.Offset)?>(none, steady_zones[0], steady_zones[1])
  (options, clubs_offset) = if zone is some((name, offset)) {
    ("--at {at.time_of_day} --zone {name}", offset)
  } else {
    ("--at {at}", at.offset_minutes else 0)
  }

  meant = ClockTime {
    time_of_day: (night.at else at).time_of_day,
    offset_minutes: night.at?.offset_minutes else clubs_offset,
  }

  with_tool(() => {
    result = run_command("night {night} {options}")
    expect result.stdout.starts_with("{night.date} {meant}: ")
    expect result == run_command("night {night.date}T{meant}")
  })
}

test "writing out the offset that a line shows gives the same line and picture" (
  night: Night,
  at: ClockTime,
) with scenarios {
  options = each("--at {at}", "--at {at.time_of_day} --zone America/New_York")
  with_tool(() => {
    typed = "night {night} {options} --size 10"
    line = run_command(typed).stdout
    written_out = "night {line.cut_text(": ").0.replace(" ", "T")} {options} --size 10"
    expect run_command(written_out) == CommandResult { stdout: line }
    for name in ["moon.ppm", "moon.svg"] {
      expect picture(written_out, name) == picture(typed, name)
    }
  })
}

test "with --zone, a time with no offset is on that zone's clocks" with scenarios {
  dates = "2027-03-13 2027-03-14 2027-03-14T02:30 2027-11-07T01:30 2027-07-04T21:00Z 1880-01-10"
  with_tool(() => {
    expect_lines(
      "night {dates} --zone America/New_York",
      """
        2027-03-13 21:00-05:00: Waxing Crescent, 32.5% lit, 5.6 days old
        2027-03-14 21:00-04:00: First Quarter, 42.9% lit, 6.6 days old
        2027-03-14 02:30-05:00: Waxing Crescent, 34.9% lit, 5.9 days old
        2027-11-07 01:30-04:00: First Quarter, 58.5% lit, 8.6 days old
        2027-07-04 21:00Z: New Moon, 0.9% lit, 0.7 days old
        1880-01-10 21:00-04:56: Waning Crescent, 1.1% lit, 28.6 days old
        """,
    )
  })
}

test "a time keeps its seconds, and a date that its zone skipped has its night" with scenarios {
  with_tool(() => {
    expect_lines(
      "night '2027-01-22 21:00:30' 2011-12-30 2027-01-22 --zone Pacific/Apia",
      """
        2027-01-22 21:00:30+13:00: Full Moon, 99.9% lit, 14.4 days old
        2011-12-30 21:00-10:00: First Quarter, 40.9% lit, 6.5 days old
        2027-01-22 21:00+13:00: Full Moon, 99.9% lit, 14.4 days old
        """,
    )
  })
}

test "the zone EST has no summer time" with scenarios {
  with_tool(() => {
    expect_lines(
      "calendar 2027-07 --zone EST",
      """
        2027-07-03 22:02-05:00: New Moon
        2027-07-10 13:39-05:00: First Quarter
        2027-07-18 10:45-05:00: Full Moon
        2027-07-26 11:55-05:00: Last Quarter
        """,
    )
  })
}

test "a month's lines and captions follow the clocks when they change" with scenarios {
  with_tool(() => {
    expect_lines(
      "month 2027-10 --zone Europe/London --at 22:30 --out month.svg",
      """
        2027-10-01 22:30+01:00: Waxing Crescent, 4.4% lit, 1.7 days old
        2027-10-02 22:30+01:00: Waxing Crescent, 10.0% lit, 2.7 days old
        2027-10-03 22:30+01:00: Waxing Crescent, 17.2% lit, 3.7 days old
        2027-10-04 22:30+01:00: Waxing Crescent, 25.7% lit, 4.7 days old
        2027-10-05 22:30+01:00: Waxing Crescent, 34.9% lit, 5.7 days old
        2027-10-06 22:30+01:00: First Quarter, 44.4% lit, 6.7 days old
        2027-10-07 22:30+01:00: First Quarter, 54.0% lit, 7.7 days old
        2027-10-08 22:30+01:00: First Quarter, 63.3% lit, 8.7 days old
        2027-10-09 22:30+01:00: Waxing Gibbous, 72.1% lit, 9.7 days old
        2027-10-10 22:30+01:00: Waxing Gibbous, 80.1% lit, 10.7 days old
        2027-10-11 22:30+01:00: Waxing Gibbous, 87.1% lit, 11.7 days old
        2027-10-12 22:30+01:00: Waxing Gibbous, 92.8% lit, 12.7 days old
        2027-10-13 22:30+01:00: Full Moon, 97.0% lit, 13.7 days old
        2027-10-14 22:30+01:00: Full Moon, 99.4% lit, 14.7 days old
        2027-10-15 22:30+01:00: Full Moon, 99.7% lit, 15.7 days old
        2027-10-16 22:30+01:00: Waning Gibbous, 97.9% lit, 16.7 days old
        2027-10-17 22:30+01:00: Waning Gibbous, 93.9% lit, 17.7 days old
        2027-10-18 22:30+01:00: Waning Gibbous, 87.8% lit, 18.7 days old
        2027-10-19 22:30+01:00: Waning Gibbous, 79.8% lit, 19.7 days old
        2027-10-20 22:30+01:00: Waning Gibbous, 70.2% lit, 20.7 days old
        2027-10-21 22:30+01:00: Last Quarter, 59.5% lit, 21.7 days old
        2027-10-22 22:30+01:00: Last Quarter, 48.2% lit, 22.7 days old
        2027-10-23 22:30+01:00: Last Quarter, 36.9% lit, 23.7 days old
        2027-10-24 22:30+01:00: Waning Crescent, 26.2% lit, 24.7 days old
        2027-10-25 22:30+01:00: Waning Crescent, 16.8% lit, 25.7 days old
        2027-10-26 22:30+01:00: Waning Crescent, 9.1% lit, 26.7 days old
        2027-10-27 22:30+01:00: Waning Crescent, 3.7% lit, 27.7 days old
        2027-10-28 22:30+01:00: Waning Crescent, 0.8% lit, 28.7 days old
        2027-10-29 22:30+01:00: New Moon, 0.3% lit, 0.3 days old
        2027-10-30 22:30+01:00: Waxing Crescent, 2.3% lit, 1.3 days old
        2027-10-31 22:30Z: Waxing Crescent, 6.6% lit, 2.3 days old
        """,
    )

    image = read_file("month.svg") else panic("no picture was saved")
    expect image.contains(">2027-10-30 22:30+01:00</text>")
    expect image.contains(">2027-10-31 22:30Z</text>")
  })
}
