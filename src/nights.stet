// The nights that a member asks for.
import time { Date, TimeOfDay }
import ./times { ClockTime }

pub const evening = ClockTime { time_of_day: TimeOfDay { hour: 21, minute: 0, second: 0, ms: 0 } }

// A date, which may have a time of its own.
pub data Night { date: Date, at: ClockTime? = none }

pub Night is Shown {
  fn text(self) -> Text {
    if @at is some(at) { "{@date}T{at}" } else { "{@date}" }
  }
}

pub Night is FromText {
  misfit = "must be a date, such as 2027-01-15, 2027-01-15T21:00 or 2027-01-15T21:00-05:00"

  fn read(text: Str) -> Night? {
    end = text.find_in(time_separator) else return Night { date: try Date.parse(text) }
    Night { date: try Date.parse(text[..end]), at: try ClockTime.read(text[end + 1..]) }
  }
}

const time_separator = ascii_set("T ")
