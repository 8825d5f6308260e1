// What a calendar's page shows, whatever its format: a month's moons and events, by weeks.
import time { Date, YearMonth }
import ./clocks { LocalClock }
import ./events { Event }
import ./grid { Grid }
import ./strip { Strip }

// Weekdays count from 1 for Monday to 7 for Sunday.
pub table WeekStart | weekday: Int {
  monday            | 1
  sunday            | 7
}

pub data Page {
  month: YearMonth,
  week_start: WeekStart,
  clock: LocalClock,
  drawn_for: time.TimeOfDay,
  strip: Strip,  // the month's nights
  events: List<Event>,
} where strip.moons.size == month.last_day().day

pub fn Page.grid(self) -> Grid {
  Grid {
    columns: 7,
    blanks: (@month.first_day().weekday() - @week_start.weekday).floor_mod(7),
    moons: @strip.moons.size,
  }
}

// Events are over six days apart, so no date has two.
pub fn Page.event_on(self, date: Date) -> read Event? {
  @events.first_where(event => event.at.date == date)
}
