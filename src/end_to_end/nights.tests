// `night` and `month`: their lines and captions.
import server/scenarios { read_file, run_command }
import /src/main { expect_lines, picture, with_tool }

test "each night has a line, in the order given" with scenarios {
  with_tool(() => {
    expect_lines(
      "night 2027-01-15 1992-04-12T00:00 2027-01-15",
      """
        2027-01-15 21:00Z: First Quarter, 50.3% lit, 8.0 days old
        1992-04-12 00:00Z: First Quarter, 67.9% lit, 8.7 days old
        2027-01-15 21:00Z: First Quarter, 50.3% lit, 8.0 days old
        """,
    )

    // New moon was at 20:24 UTC.
    expect_lines(
      "night 2027-01-07T15:30Z 2027-01-07 --at 15:30-05:00",
      """
        2027-01-07 15:30Z: Waning Crescent, 0.1% lit, 29.6 days old
        2027-01-07 15:30-05:00: New Moon, 0.1% lit, 0.0 days old
        """,
    )
  })
}

// Columbus saw an eclipse of the moon on 1504-02-29, by the Julian calendar.
test "a date before 1582 is Gregorian too" with scenarios {
  with_tool(() => {
    expect_lines(
      "night 1504-02-29 1504-03-10",
      """
        1504-02-29 21:00Z: Waxing Crescent, 17.2% lit, 3.8 days old
        1504-03-10 21:00Z: Full Moon, 100.0% lit, 13.8 days old
        """,
    )
  })
}

test "a month is the list of its nights" with scenarios {
  (month, days) = each(("2027-02", 28), ("2028-02", 29), ("0000-01", 31), ("9999-12", 31))
  dates = List.filled_by(days, index => "{month}-{(index + 1).zero_pad(2)}").join(" ")
  with_tool(() => {
    lines = run_command("month {month} --at 23:00-08:00")
    expect lines.stdout.lines().size == days
    expect lines == run_command("night {dates} --at 23:00-08:00")

    strip = picture("month {month} --size 10", "month.ppm")
    expect strip.starts_with("P6\n{days * 12} 12\n")
    expect strip == picture("night {dates} --size 10", "nights.ppm")
  })
}

// The table in README.md, by each name's last day.
const documented_names: List<(Int, Text)> = [
  (0, "New Moon"),
  (5, "Waxing Crescent"),
  (8, "First Quarter"),
  (12, "Waxing Gibbous"),
  (15, "Full Moon"),
  (20, "Waning Gibbous"),
  (23, "Last Quarter"),
  (29, "Waning Crescent"),
]

test "at every age, a line and its caption have the name that README.md gives" with scenarios {
  with_tool(() => {
    var ages = Set<Int>()
    for month in ["2027-01", "2027-02"] {
      lines = run_command("month {month} --out month.svg").stdout.lines().map(line => "{line}")
      image = read_file("month.svg") else panic("no picture was saved")
      cells = image.split_text("<title>").list()[1..]
      expect cells.size == lines.size

      for index, line in lines {
        (label, some(rest)) = line.cut_text(": ") else panic("the label is missing")
        (name, some(figures)) = rest.cut_text(", ") else panic("the name is missing")
        age = figures.words().get(2)?.to_float() else panic("the age is missing")
        days = age.to_int() else panic("the age isn't finite")
        expect documented_names.first_where(((last_day, _)) => days <= last_day)?.1 == name
        ages.add(days)

        expect cells[index].starts_with("{line}</title>")
        for text in [name, label, figures] { expect cells[index].contains(">{text}</text>") }
      }
    }

    expect ages.size == 30
  })
}
