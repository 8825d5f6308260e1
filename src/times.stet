// How a time of day and an offset from UTC are typed and printed. clocks.stet says what they mean.
import time { Offset, TimeOfDay }

// A time of day, which may have an offset from UTC, such as 21:00, 21:00Z or 21:00-05:00.
pub data ClockTime { time_of_day: TimeOfDay, offset_minutes: Offset? = none }

pub ClockTime is Shown {
  fn text(self) -> Text {
    "{time_text(@time_of_day)}{@offset_minutes.map(offset_text) else ""}"
  }
}

pub ClockTime is FromText {
  misfit = "must be a time, such as 21:00 or 21:00-05:00"

  fn read(text: Str) -> ClockTime? {
    end = text.find_in(offset_start)
      else return ClockTime { time_of_day: try TimeOfDay.parse(text) }
    ClockTime {
      time_of_day: try TimeOfDay.parse(text[..end]),
      offset_minutes: try parse_offset(text[end..]),
    }
  }
}

// A TimeOfDay always prints its seconds, but members type whole minutes, so 21:00:00 is shown as
// 21:00. Any other seconds stay, so that the text still means the same time.
pub fn time_text(time_of_day: TimeOfDay) -> Text { "{time_of_day}".trim_suffix(":00") }

pub fn offset_text(offset_minutes: Offset) -> Text {
  if offset_minutes == 0 { return "Z" }

  hours = offset_minutes.abs() / 60
  minutes = offset_minutes.abs() % 60
  sign = if offset_minutes < 0 { "-" } else { "+" }
  "{sign}{hours.zero_pad(2)}:{minutes.zero_pad(2)}"
}

const offset_start = ascii_set("Z+-")

fn parse_offset(text: Str) -> Offset? {
  if text.strip_prefix("+") is some(amount) { return parse_minutes(amount) }
  if text.strip_prefix("-") is some(amount) { return -(try parse_minutes(amount)) }
  if text == "Z" { 0 } else { none }
}

// An offset's HH:MM has the same form and limits as a time of day, so it's read as one. But it
// can't have seconds.
fn parse_minutes(text: Str) -> Offset? {
  if text.size != "HH:MM".size { return none }

  amount = try TimeOfDay.parse(text)
  amount.hour * 60 + amount.minute
}

test "a time is printed with its seconds only if it has some" {
  (typed, printed) = each(
    ("21:00:00", "21:00"),
    ("00:00", "00:00"),
    ("21:00:30", "21:00:30"),
    ("21:00:00.100", "21:00:00.100"),
  )
  expect TimeOfDay.parse(typed).map(time_text) == printed
}
