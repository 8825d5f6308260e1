// `calendar`: the events that it prints, and its page.
import server/scenarios { read_file, read_file_bytes, run_command }
import /src/main { disks_in, expect_lines, expect_refusal, picture, with_tool }

test "a calendar prints the month's events in local time" with scenarios {
  with_tool(() => {
    expect_lines(
      "calendar 2027-03 --zone America/New_York --out march.svg",
      """
        2027-03-08 04:29-05:00: New Moon
        2027-03-15 12:25-04:00: First Quarter
        2027-03-22 06:43-04:00: Full Moon
        2027-03-29 20:54-04:00: Last Quarter
        """,
    )

    expect_lines(
      "calendar 2018-02 --week-start sunday --size 20 --out february.ppm",
      """
        2018-02-07 15:54Z: Last Quarter
        2018-02-15 21:05Z: New Moon
        2018-02-23 08:09Z: First Quarter
        """,
    )

    expect_lines(
      "calendar 2027-09 --zone Australia/Sydney",
      """
        2027-09-01 03:41+10:00: New Moon
        2027-09-08 04:31+10:00: First Quarter
        2027-09-16 09:03+10:00: Full Moon
        2027-09-23 20:20+10:00: Last Quarter
        2027-09-30 12:36+10:00: New Moon
        """,
    )

    expect_lines(
      "calendar 2027-09 --at 20:00+05:30",
      """
        2027-09-08 00:01+05:30: First Quarter
        2027-09-16 04:33+05:30: Full Moon
        2027-09-23 15:50+05:30: Last Quarter
        2027-09-30 08:06+05:30: New Moon
        """,
    )

    expect read_file("march.svg") is some(image) and image.contains(">06:43</text>")
    expect read_file_bytes("february.ppm") is some(file) and file.starts_with("P6\n168 120\n")
  })
}

// Auckland's clocks go back from 03:00 to 02:00 on April 6.
test "a page gives an event's offset if the clocks show its time for the second time"
    with scenarios {
  with_tool(() => {
    expect_lines(
      "calendar 2042-04 --zone Pacific/Auckland --out auckland.svg",
      """
        2042-04-06 02:16+12:00: Full Moon
        2042-04-13 23:09+12:00: Last Quarter
        2042-04-20 14:19+12:00: New Moon
        2042-04-27 14:19+12:00: First Quarter
        """,
    )

    image = read_file("auckland.svg") else panic("no picture was saved")
    expect image.contains(">02:16+12:00</text>") and image.contains(">23:09</text>")
  })
}

test "night gives each of a calendar's times the same name" with scenarios {
  month = each("0000-01", "1883-11", "2042-04", "9999-12")
  options = each("--zone America/New_York", "--zone Pacific/Auckland", "--at 12:00-23:59", "")
  with_tool(() => {
    printed = run_command("calendar {month} {options}".trim()).stdout
    expect printed.lines().size >= 4
    for line in printed.lines() {
      expect line.starts_with(month)
      when = line.cut_text(": ").0.replace(" ", "T")
      expect run_command("night {when}").stdout.starts_with("{line}, ")
    }
  })
}

test "a calendar's page has the moons that month draws with the same options" with scenarios {
  arguments = each(
    "2027-03",
    "2027-03 --zone America/New_York --at 02:30 --size 33",
    "2027-03 --at 23:00-08:00 --no-earthshine",
    "2027-03 --earthshine 12.5",
    "2011-12 --zone Pacific/Apia",
  )
  with_tool(() => {
    disks = disks_in("calendar {arguments}")
    expect disks.size == 2 * 31
    expect disks == disks_in("month {arguments}")
  })
}

test "a page says what its moons are drawn for, and which way is up" with scenarios {
  with_tool(() => {
    image = picture("calendar 2027-09 --at 20:00+05:30", "page.svg").utf8_lossy()
    expect image.contains(">Moons drawn for 20:00, UTC+05:30, with north up</text>")

    expect_lines(
      "calendar 2027-01 --zone Australia/Sydney --out sydney.svg",
      """
        2027-01-08 07:25+11:00: New Moon
        2027-01-16 07:34+11:00: First Quarter
        2027-01-22 23:17+11:00: Full Moon
        2027-01-29 21:56+11:00: Last Quarter
        """,
    )

    sydney = read_file("sydney.svg") else panic("no picture was saved")
    expect sydney.contains(">Moons drawn for 21:00, Australia/Sydney, with north up</text>")
  })
}

test "weeks begin on Monday or Sunday, and on no other day" with scenarios {
  with_tool(() => {
    usual = picture("calendar 2027-02 --size 10", "page.ppm")
    expect usual.starts_with("P6\n84 48\n")
    expect picture("calendar 2027-02 --size 10 --week-start monday", "page.ppm") == usual
    expect picture("calendar 2027-02 --size 10 --week-start sunday", "page.ppm")
      .starts_with("P6\n84 60\n")

    for day in ["saturday", "Sunday", "sun", "7"] {
      expect_refusal("calendar 2027-02 --week-start {day}", "has to be one of")
    }
  })
}
