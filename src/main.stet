// The command line. Only this module and saving.stet reach the outside world.
import cli
import io
import sockets
import system { unquoted_line }
import tasks
import time
import tzdata
import ./calendar { Page, WeekStart }
import ./clocks { LocalClock }
import ./disk { Diameter }
import ./events
import ./light { Boost }
import ./nights { ClockTime, Night }
import ./phase { Degrees, Phase, within_turn }
import ./ppm
import ./saving
import ./strip { Moon, Strip, moons_of }
import ./svg
import ./svg_page

// Prints the moon's phase name, lit fraction and age, and with --out draws it.
data Options {
  out: cli.File?,       // save a picture, as FILE.svg or FILE.ppm
  size: Diameter?,      // a disk's diameter (by default 400 for one moon, 120 for several)
  earthshine: Boost?,   // multiply the dark part's light by 1 (default) to 20, up to the lit limb's
  no_earthshine: Bool,  // leave the dark part black
  command: Command,
} where earthshine is none or not no_earthshine, "--earthshine can't go with --no-earthshine"

type Command =
  | night(dates: Nights, DefaultTime)  // each night, as 2027-01-15 or 2027-01-15T21:30-05:00
  | month(month: time.YearMonth, DefaultTime)  // every night of a month, such as 2027-01
  | calendar(month: time.YearMonth, DefaultTime, Week)  // a month's events, and its page by weeks
  | elongation(degrees: F64, Limb)  // 0 is new, 90 first quarter, 180 full, 270 last quarter

type Nights = List<Night> where it.size > 0, "needs at least one date"

data DefaultTime {
  // the time for a date that has none, and an offset for a time that has none, as 21:00-05:00
  at: ClockTime = nights.evening,
  // the zone for times with no offset, such as America/New_York (by default --at's offset, or UTC)
  zone: Text?,
} where zone is none or at.offset_minutes is none, "--zone can't go with an offset or Z in --at"

data Week {
  week_start: WeekStart = :monday,  // the page's first column
}

data Limb {
  limb: F64?,  // where the bright limb faces: 0 is up, 90 left, 180 down, 270 right
}

Options is cli.Cli {
  out as "-o --out FILE",
  size as "--size PIXELS",
  earthshine as "--earthshine TIMES",
  command as "COMMAND"
}

DefaultTime is cli.Cli { at as "--at TIME", zone as "--zone NAME" }
Week is cli.Cli { week_start as "--week-start" }
Limb is cli.Cli { limb as "--limb DEGREES" }

// Rewords a refusal where cli's own message would leave a member guessing.
fn reworded(take refusal: cli.Error) -> cli.Error {
  name = refusal.name.unquoted()
  if name == "DATES" and refusal.reason is :invalid and refusal.position is some(position) {
    return cli.invalid("moon", unquoted_line("\"{Env.args()[position]}\" {Night.misfit}"))
  }

  if name == "--earthshine"
      and refusal.reason is :bad_float | :missing_value | :value_starts_with_dash {
    return cli.invalid("moon", "--earthshine needs a number from 1 to 20")
  }

  refusal
}

// A float holds 360.1 less closely than it holds 0.1, so what's left after taking off whole turns
// is rounded, to give the decimal that was meant.
fn typed_angle(degrees: F64) -> Degrees {
  reduced = within_turn(degrees)
  if reduced == degrees { reduced } else { within_turn(reduced.round_to(9)) }
}

// The clock for times with no offset of their own. The zones are built into the program, so they're
// the same on every machine.
fn DefaultTime.clock(self) -> LocalClock {
  claim if succeeds and @zone is none { result == :fixed(@at.offset_minutes else 0) }

  name = @zone else return :fixed(@at.offset_minutes else 0)
  :zoned(tzdata.load(name) else fail cli.invalid("moon", "unknown zone {name}"))
}

type Report = strip(Strip) | page(Page)

fn Options.strip_of(self, take moons: List<Moon>) -> Strip {
  Strip {
    diameter: @size else if moons.size == 1 { 400 } else { 120 },
    moons,
    earthshine: if @no_earthshine { none } else { @earthshine else 1.0 },
  }
}

fn Options.report(self) -> Report {
  match @command {
    :night(dates, options) => {
      clock = options.clock()
      moons = dates.map(night => Moon.at(clock.resolve(night.date, night.at else options.at)))
      :strip(@strip_of(moons))
    }
    :month(month, options) => :strip(@strip_of(moons_of(month, options.at, options.clock())))
    :calendar(month, options, week) => {
      clock = options.clock()
      :page(Page {
        month,
        week_start: week.week_start,
        drawn_for: options.at.time_of_day,
        strip: @strip_of(moons_of(month, options.at, clock)),
        events: events.in_month(month, clock),
        clock,
      })
    }
    :elongation(degrees, options) => {
      elongation = typed_angle(degrees)
      phase = Phase.from_elongation(elongation, options.limb.map(typed_angle))
      :strip(@strip_of([Moon { label: "elongation {elongation}", phase }]))
    }
  }
}

fn Report.lines(self) -> List<Text> {
  match self {
    :strip(strip) => strip.moons.map(moon => moon.line())
    :page(page) => page.events.map(event => event.line())
  }
}

fn Report.svg(self) -> Text {
  match self {
    :strip(strip) => svg.document(strip)
    :page(page) => svg_page.document(page)
  }
}

fn Report.write_ppm<E>(self, add: fn([u8]) fails E) {
  match self {
    :strip(strip) => ppm.write(strip, add)
    :page(page) => ppm.write_page(page, add)
  }
}

type Format = svg | ppm

fn format_of(file_name: Str) -> Format? {
  (_, extension) = file_name.cut_last('.')
  Format.from_name((try extension).lower_ascii())
}

fn save(report: Report, format: Format, path: Path) {
  match format {
    :svg => saving.save(path, report.svg())
    :ppm => saving.save_with(path, add => report.write_ppm(pixels => {
      if not tasks.yield_now() { fail io.error(path, :canceled) }
      add(pixels)
    }))
  }
}

// Returns the exit code. A signal such as Ctrl-C cancels the save before it ends the program, so
// that the unfinished file, which is hidden and can be gigabytes, is removed.
fn save_until_signal(report: Report, format: Format, path: Path) -> u8 {
  (exit_code, received) = sockets.until_signal([:int, :term, :hup], 5s, () => {
    save(report, format, path) catch e {
      return if e.reason is :canceled { 1 } else { io.report(1, "moon: {e}") }
    }

    u8(0)
  })

  signal = received else return exit_code
  Signals.exit_with_signal(signal)
  signal.exit_code()
}

fn main() -> u8 {
  options = cli.read<Options>("moon") catch e { return cli.report(reworded(e)) }
  report = options.report() catch e { return cli.report(e) }

  if options.out is some(file) {
    format = format_of(file.text())
      else return cli.report(cli.invalid("moon", "--out has to end in .svg or .ppm"))
    exit_code = save_until_signal(report, format, file.path())
    if exit_code != 0 { return exit_code }
  }

  for line in report.lines() { Console.print(line) }
  0
}
