// The dates and times that a member types.
import time { Date, TimeOfDay }

// A time of day, which may have an offset from UTC, such as 21:00, 21:00Z or 21:00-05:00.
pub data ClockTime { time_of_day: TimeOfDay, offset_minutes: time.Offset? = none }

pub const evening = ClockTime { time_of_day: TimeOfDay { hour: 21, minute: 0, second: 0, ms: 0 } }

pub ClockTime is Shown {
  fn text(self) -> Text {
    clock = "{@time_of_day}"
    "{clock.trim_suffix(":00")}{@offset_minutes.map(offset_text) else ""}"
  }
}

pub fn offset_text(offset_minutes: time.Offset) -> Text {
  if offset_minutes == 0 { return "Z" }

  hours = offset_minutes.abs() / 60
  minutes = offset_minutes.abs() % 60
  sign = if offset_minutes < 0 { "-" } else { "+" }
  "{sign}{hours.zero_pad(2)}:{minutes.zero_pad(2)}"
}

pub ClockTime is FromText {
  misfit = "must be a time, such as 21:00 or 21:00-05:00"

  fn read(text: Str) -> ClockTime? {
    end = text.find_in(offset_start)
      else return ClockTime { time_of_day: try TimeOfDay.parse(text) }
    ClockTime {
      time_of_day: try TimeOfDay.parse(text[..end]),
      offset_minutes: try parse_offset(text[end..]),
    }
  }
}

const offset_start = ascii_set("Z+-")

fn parse_offset(text: Str) -> time.Offset? {
  if text == "Z" { return 0 }
  if text.size != "+HH:MM".size or text[0] == 'Z' { return none }

  amount = try TimeOfDay.parse(text[1..])
  minutes = amount.hour * 60 + amount.minute
  if text[0] == '-' { -minutes } else { minutes }
}

// A date, which may have a time of its own.
pub data Night { date: Date, at: ClockTime? = none }

pub Night is Shown {
  fn text(self) -> Text {
    if @at is some(at) { "{@date}T{at}" } else { "{@date}" }
  }
}

pub Night is FromText {
  misfit = "must be a date, such as 2027-01-15, 2027-01-15T21:00 or 2027-01-15T21:00-05:00"

  fn read(text: Str) -> Night? {
    end = text.find_in(time_separator) else return Night { date: try Date.parse(text) }
    Night { date: try Date.parse(text[..end]), at: try ClockTime.read(text[end + 1..]) }
  }
}

const time_separator = ascii_set("T ")
