// The club's own time: what its clocks show at a moment, and which moment a time on them means.
import time { Date, Offset, TimeOfDay }
import zone { Zone }
import ./times { ClockTime, offset_text, time_text }

pub type LocalClock = fixed(Offset) | zoned(Zone)

pub LocalClock is Shown {
  fn text(self) -> Text {
    match self {
      :fixed(0) => "UTC"
      :fixed(offset) => "UTC{offset_text(offset)}"
      :zoned(rules) => rules.name() else panic("tzdata names its zones")
    }
  }
}

// A date and a time with the offset that goes with them, as in 2027-03-22 06:43-04:00.
pub data LocalTime { date: Date, time_of_day: TimeOfDay, offset_minutes: Offset }

pub LocalTime is Shown {
  fn text(self) -> Text {
    "{@date} {time_text(@time_of_day)}{offset_text(@offset_minutes)}"
  }
}

pub fn LocalTime.moment(self) -> Moment { @date.at(@time_of_day) - 1m * @offset_minutes }

// Cuts off any seconds, toward zero. A zone's own conversions keep them, so they aren't used here.
pub fn LocalClock.offset_at(self, moment: Moment) -> Offset {
  claim if self is :fixed(offset) { result == offset }
  claim if self is :zoned(rules) {
    seconds = rules.offset_at(moment).seconds
    if seconds >= 0 { 0 <= seconds - 60 * result < 60 } else { -60 < seconds - 60 * result <= 0 }
  }

  match self {
    :fixed(offset) => offset
    :zoned(rules) => rules.offset_at(moment).seconds / 60
  }
}

// Returns none if the clock's date is outside the years 0 to 9999.
pub fn LocalClock.local_time(self, moment: Moment) -> LocalTime? {
  claim (result is not none)
    == (time.min_millis <= moment.ms() + 60_000 * @offset_at(moment) <= time.max_millis)
  claim if result is some(local) { local.offset_minutes == @offset_at(moment) }

  // It names the same moment, to the millisecond.
  claim if result is some(local) { local.moment().ms() == moment.ms() }

  offset_minutes = @offset_at(moment)
  shown = moment + 1m * offset_minutes
  if not time.min_millis <= shown.ms() <= time.max_millis { return none }

  LocalTime { date: time.date(shown), time_of_day: time.time_of_day(shown), offset_minutes }
}

// Gives a time this clock's offset, unless it has one of its own.
pub fn LocalClock.resolve(self, date: Date, at: ClockTime) -> LocalTime {
  claim result.date == date and result.time_of_day == at.time_of_day
  claim if at.offset_minutes is some(own) { result.offset_minutes == own }
  claim if at.offset_minutes is none and self is :fixed(offset) { result.offset_minutes == offset }

  LocalTime {
    date,
    time_of_day: at.time_of_day,
    offset_minutes: at.offset_minutes else @offset_when_showing(date.at(at.time_of_day)),
  }
}

// Leaves out the offset, unless the time would then mean another moment, as it would in the second
// pass through a repeated hour.
pub fn LocalClock.shortest_form(self, local: LocalTime) -> ClockTime {
  claim @resolve(local.date, result) == local

  bare = ClockTime { time_of_day: local.time_of_day }
  if @resolve(local.date, bare) == local { return bare }

  ClockTime { ..bare, offset_minutes: local.offset_minutes }
}

// `shown` is the clock's date and time, read as if they were in UTC. A time that's skipped or
// repeated takes the offset from before the change.
fn LocalClock.offset_when_showing(self, shown: Moment) -> Offset {
  var since = shown - 24h  // No offset is as much as a day.
  while self is :zoned(rules) and rules.next_change(since) is some(change) {
    if shown < change + 1m * max(@offset_at(since), @offset_at(change)) { break }
    since = change
  }

  @offset_at(since)
}
