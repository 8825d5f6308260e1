// The moments of new moon, the quarters and full moon.
import time { YearMonth }
import ./age { PhaseName }
import ./almanac
import ./clocks { LocalClock, LocalTime }

pub data Event { name: PhaseName, at: LocalTime }

pub fn Event.line(self) -> Text { "{@at}: {@name.title}" }

// The events whose local dates are in the month, in order of time.
pub fn in_month(month: YearMonth, clock: LocalClock) -> List<Event> {
  var found = List<Event>()

  // These are days in UTC. No offset is as much as a day, so one more at each end is enough.
  for day in -1..month.last_day().day + 1 {
    moment = event_in_day_after(month.first_day().start_of_day() + 24h * day) else continue
    if clock.local_time(moment) is some(at) and at.date.year_month() == month {
      found.push(Event { name: almanac.latest_event(moment), at })
    }
  }

  found
}

// The first whole minute at or after an event, if that's in the 24 hours after `midnight`. Events
// are over six days apart, so there's at most one, and it can be searched for by halves.
fn event_in_day_after(midnight: Moment) -> Moment? {
  previous = almanac.latest_event(midnight)
  if almanac.latest_event(midnight + 24h) == previous { return none }

  var before = 0, after = 24 * 60
  while after - before > 1 {
    middle = (before + after) / 2
    if almanac.latest_event(midnight + 1m * middle) == previous {
      before = middle
    } else {
      after = middle
    }
  }

  midnight + 1m * after
}
