// The moments of new moon, the quarters and full moon.
import time { YearMonth }
import ./age { PhaseName }
import ./almanac
import ./clocks { LocalClock, LocalTime }

pub data Event { name: PhaseName, at: LocalTime }

pub fn Event.line(self) -> Text { "{@at}: {@name.title}" }

// This is well beyond the years 0 to 9999, and short of where sums of Moments are clamped.
spec fn is_in_range(moment: Moment) -> Bool { moment.ms().abs() <= 500_000_000_000_000 }

// Whether the event has happened by this moment, and hadn't a minute earlier.
spec fn happens_at(name: PhaseName, moment: Moment) -> Bool {
  almanac.latest_event(moment) == name and almanac.latest_event(moment - 1m) != name
}

// `day` counts days in UTC from the first of the month.
spec fn lists_event_of(found: [Event], month: YearMonth, clock: LocalClock, day: Int) -> Bool {
  midnight = month.first_day().start_of_day() + 24h * day
  if is_in_range(midnight)
      and event_in_day_after(midnight) returns some(moment)
      and clock.local_time(moment) returns some(at)
      and at.date.year_month() == month {
    any event in found { event.at == at }
  }
}

// The events whose local dates are in the month, in order of time.
pub fn in_month(month: YearMonth, clock: LocalClock) -> List<Event> {
  // Each is in the month, at the minute when it has just happened, with the offset in force then.
  claim every event in result {
    event.at.date.year_month() == month
      and event.at.offset_minutes == clock.offset_at(event.at.moment())
      and happens_at(event.name, event.at.moment())
  }

  // They're in order of time, so none is listed twice.
  claim every index in 1..result.size { result[index - 1].at.moment() < result[index].at.moment() }

  // Whichever day an event falls on in UTC, it's listed if its local date is in the month.
  claim every day: Int { lists_event_of(result, month, clock, day) }

  var found = List<Event>()

  // These are days in UTC. No offset is as much as a day, so one more at each end is enough.
  for day in -1..month.last_day().day + 1 {
    invariant every event in found {
      event.at.moment() <= month.first_day().start_of_day() + 24h * day
    }

    invariant every index in 1..found.size {
      found[index - 1].at.moment() < found[index].at.moment()
    }

    invariant every done in -1..day { lists_event_of(found, month, clock, done) }

    moment = event_in_day_after(month.first_day().start_of_day() + 24h * day) else continue
    if clock.local_time(moment) is some(at) and at.date.year_month() == month {
      found.push(Event { name: almanac.latest_event(moment), at })
    }
  }

  found
}

// The first whole minute at or after an event, if that's in the 24 hours after `midnight`. Events
// are over six days apart, so there's at most one, and it can be searched for by halves.
fn event_in_day_after(midnight: Moment) -> Moment? {
  proved require is_in_range(midnight)

  claim (result is none) == (almanac.latest_event(midnight + 24h) == almanac.latest_event(midnight))
  claim if result is some(moment) {
    midnight < moment <= midnight + 24h
      and (moment - midnight).micros() % 60_000_000 == 0
      and happens_at(almanac.latest_event(moment), moment)
  }

  previous = almanac.latest_event(midnight)
  if almanac.latest_event(midnight + 24h) == previous { return none }

  var before = 0, after = 24 * 60
  while after - before > 1 {
    invariant 0 <= before < after <= 24 * 60
    invariant almanac.latest_event(midnight + 1m * before) == previous
    invariant almanac.latest_event(midnight + 1m * after) != previous

    middle = (before + after) / 2
    if almanac.latest_event(midnight + 1m * middle) == previous {
      before = middle
    } else {
      after = middle
    }
  }

  midnight + 1m * after
}
