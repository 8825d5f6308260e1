// What a calendar's page shows, whatever its format: a month's moons and events, by weeks.
import time { Date, YearMonth }
import ./clocks { LocalClock }
import ./events { Event }
import ./grid { Grid }
import ./strip { Strip }

// Weekdays count from 1 for Monday to 7 for Sunday.
pub table WeekStart | weekday: Int {
  monday            | 1
  sunday            | 7
}

pub data Page {
  month: YearMonth,
  week_start: WeekStart,
  clock: LocalClock,
  drawn_for: time.TimeOfDay,
  strip: Strip,  // the month's nights
  events: List<Event>,
} where strip.moons.size == month.last_day().day

pub fn Page.grid(self) -> Grid {
  claim result.columns == 7

  // Each day has one cell, which is under its weekday.
  claim every day in 1..=@month.last_day().day {
    slot = result.blanks + day - 1
    slot / 7 < result.rows()
      and (every row in 0..result.rows(), column in 0..7 {
        (result.index_at(row, column) == day - 1) == (row == slot / 7 and column == slot % 7)
      })
      and Date { year: @month.year, month: @month.month, day }.weekday()
        == (@week_start.weekday - 1 + slot % 7) % 7 + 1
  }

  // No other cell has a moon, and no row is empty.
  claim every row in 0..result.rows(), column in 0..7 {
    if result.index_at(row, column) is some(index) { index < @month.last_day().day }
  }

  claim every row in 0..result.rows() {
    result.index_at(row, 0) is not none or result.index_at(row, 6) is not none
  }

  Grid {
    columns: 7,
    blanks: (@month.first_day().weekday() - @week_start.weekday).floor_mod(7),
    moons: @strip.moons.size,
  }
}

// Events are over six days apart, so no date has two.
pub fn Page.event_on(self, date: Date) -> read Event? {
  @events.first_where(event => event.at.date == date)
}
