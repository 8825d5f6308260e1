// What a member can type, and how a mistake in it is refused. The comments on the options and the
// commands are the text of `--help`.
import cli
import system { unquoted_line }
import time
import tzdata
import ./calendar { WeekStart }
import ./clocks { LocalClock }
import ./disk { Diameter }
import ./light { Boost, least_boost, most_boost }
import ./nights { Night }
import ./times { ClockTime }

// Prints the moon's phase name, lit fraction and age, and with --out draws it.
pub data Options {
  out: cli.File?,       // save a picture, as FILE.svg or FILE.ppm
  size: Diameter?,      // a disk's diameter (by default 400 for one moon, 120 for several)
  earthshine: Boost?,   // multiply the dark part's light by 1 (default) to 20, up to the lit limb's
  no_earthshine: Bool,  // leave the dark part black
  command: Command,
} where earthshine is none or not no_earthshine, "--earthshine can't go with --no-earthshine"

pub type Command =
  | night(dates: Nights, TimeOptions)  // each night, as 2027-01-15 or 2027-01-15T21:30-05:00
  | month(month: time.YearMonth, TimeOptions)  // every night of a month, such as 2027-01
  | calendar(month: time.YearMonth, TimeOptions, Week)  // a month's events, and its page by weeks
  | elongation(degrees: F64, Limb)  // 0 is new, 90 first quarter, 180 full, 270 last quarter

pub type Nights = List<Night> where it.size > 0, "needs at least one date"

pub data TimeOptions {
  // the time for a date that has none, and an offset for a time that has none, as 21:00-05:00
  at: ClockTime = nights.evening,
  // the zone for times with no offset, such as America/New_York (by default --at's offset, or UTC)
  zone: Text?,
} where zone is none or at.offset_minutes is none, "--zone can't go with an offset or Z in --at"

pub data Week {
  week_start: WeekStart = :monday,  // the page's first column
}

pub data Limb {
  limb: F64?,  // where the bright limb faces: 0 is up, 90 left, 180 down, 270 right
}

// The names that a refusal has for these two. cli makes the first from the label in `night`.
const dates_name = "DATES"
const earthshine_name = "--earthshine"

Options is cli.Cli {
  out as "-o --out FILE",
  size as "--size PIXELS",
  earthshine as "{earthshine_name} TIMES",
  command as "COMMAND"
}

TimeOptions is cli.Cli { at as "--at TIME", zone as "--zone NAME" }
Week is cli.Cli { week_start as "--week-start" }
Limb is cli.Cli { limb as "--limb DEGREES" }

pub fn read() -> Options {
  cli.read<Options>("moon") catch e {
    message = clearer_message(e) else fail e
    fail cli.invalid("moon", unquoted_line(message))
  }
}

// Returns none unless cli's own message would leave a member guessing.
fn clearer_message(refusal: cli.Error) -> Text? {
  name = refusal.name.unquoted()
  if name == dates_name { return dates_message(refusal) }
  if name == earthshine_name { return earthshine_message(refusal.reason) }
  none
}

// cli never quotes a value, so it wouldn't say which date of a list is wrong.
fn dates_message(refusal: cli.Error) -> Text? {
  if refusal.reason is not :invalid { return none }

  "\"{Env.args()[try refusal.position]}\" {Night.misfit}"
}

// Boost gives its range for a number that's outside it. For anything else, cli wouldn't, and would
// suggest numbers that are refused too.
fn earthshine_message(reason: cli.StopReason) -> Text? {
  if reason is not :bad_float | :missing_value | :value_starts_with_dash { return none }

  "{earthshine_name} needs a number from {least_boost} to {most_boost}"
}

// The clock for times with no offset of their own. The zones are built into the program, so they're
// the same on every machine.
pub fn TimeOptions.clock(self) -> LocalClock {
  claim if succeeds and @zone is none { result == :fixed(@at.offset_minutes else 0) }

  name = @zone else return :fixed(@at.offset_minutes else 0)
  :zoned(tzdata.load(name) else fail cli.invalid("moon", "unknown zone {name}"))
}

pub type Format = svg | ppm

pub fn format_of(file: cli.File) -> Format {
  extension = file.text().cut_last('.').1 else ""
  Format.from_name(extension.lower_ascii())
    else fail cli.invalid("moon", "--out has to end in .svg or .ppm")
}
