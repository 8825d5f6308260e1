// Pages for the tests of each format.
import time { YearMonth }
import ./calendar { Page, WeekStart }
import ./clocks { LocalClock }
import ./disk { Diameter }
import ./events
import ./light { Boost }
import ./nights
import ./strip { Strip, moons_of }

pub fn sample_page(
  month: YearMonth,
  week_start: WeekStart,
  diameter: Diameter,
  earthshine: Boost? = 1.0,
  clock: LocalClock = :fixed(0),
) -> Page {
  Page {
    month,
    week_start,
    clock,
    drawn_for: nights.evening.time_of_day,
    strip: Strip { moons: moons_of(month, nights.evening, clock), diameter, earthshine },
    events: events.in_month(month, clock),
  }
}

// A model of the layout: each week's days of the month, with 0 for an empty cell. It counts
// weekdays from 1970-01-01, which was a Thursday.
pub fn weeks_of(month: YearMonth, week_start: WeekStart) -> List<[Int; 7]> {
  var weeks = List<[Int; 7]>()
  for date in month.first_day().through(month.last_day()) {
    column = (date.day_number() + if week_start == :monday { 3 } else { 4 }).floor_mod(7)
    if column == 0 or weeks.is_empty() { weeks.push([0; 7]) }
    weeks[weeks.size - 1][column] = date.day
  }

  weeks
}

test "the model lays out February 2027" {
  month = YearMonth { year: 2027, month: 2 }
  expect weeks_of(month, :monday).size == 4
  expect weeks_of(month, :monday)[0] == [1, 2, 3, 4, 5, 6, 7]
  expect weeks_of(month, :sunday)[0] == [0, 1, 2, 3, 4, 5, 6]
  expect weeks_of(month, :sunday)[4] == [28, 0, 0, 0, 0, 0, 0]
}
