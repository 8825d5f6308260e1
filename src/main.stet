// The command line. This is the only module that reaches the outside world.
import cli
import io
import sockets
import tasks
import time
import tzdata
import ./clocks { LocalClock }
import ./disk { Diameter }
import ./nights { ClockTime, Night }
import ./phase { Degrees, Phase, within_turn }
import ./ppm
import ./strip { Moon, Strip, moons_of }
import ./svg

// Prints the moon's phase name, lit fraction and age, and with --out draws it.
data Options {
  out: cli.File?,       // save a picture, as FILE.svg or FILE.ppm
  size: Diameter?,      // a disk's diameter (by default 400 for one moon, 120 for several)
  no_earthshine: Bool,  // leave the dark part black
  command: Command,
}

type Command =
  | night(dates: Nights, DefaultTime)  // each night, as 2027-01-15 or 2027-01-15T21:30-05:00
  | month(month: time.YearMonth, DefaultTime)  // every night of a month, such as 2027-01
  | elongation(degrees: F64, Limb)  // 0 is new, 90 first quarter, 180 full, 270 last quarter

type Nights = List<Night> where it.size > 0, "needs at least one date"

data DefaultTime {
  at: ClockTime = nights.evening,  // the time for a date that has none, as 21:00 or 21:00-05:00
  zone: Text?,  // the zone for times with no offset, such as America/New_York (by default UTC)
} where zone is none or at.offset_minutes is none, "--zone can't go with an offset or Z in --at"

data Limb {
  limb: F64?,  // where the bright limb faces: 0 is up, 90 left, 180 down, 270 right
}

Options is cli.Cli {
  out as "-o --out FILE", size as "--size PIXELS", command as "COMMAND"
}

DefaultTime is cli.Cli { at as "--at TIME", zone as "--zone NAME" }
Limb is cli.Cli { limb as "--limb DEGREES" }

// A float holds 360.1 less closely than it holds 0.1, so what's left after taking off whole turns
// is rounded, to give the decimal that was meant.
fn typed_angle(degrees: F64) -> Degrees {
  reduced = within_turn(degrees)
  if reduced == degrees { reduced } else { within_turn(reduced.round_to(9)) }
}

// The clock of --zone, or else one at `offset`. The zones are built into the program, so they're
// the same on every machine.
fn DefaultTime.clock(self, offset: time.Offset) -> LocalClock {
  name = @zone else return :fixed(offset)
  :zoned(tzdata.load(name) else fail cli.invalid("moon", "unknown zone {name}"))
}

fn Command.moons(self) -> List<Moon> {
  match self {
    :night(dates, options) => {
      clock = options.clock(0)
      dates.map(night => Moon.at(clock.resolve(night.date, night.at else options.at)))
    }
    :month(month, options) => moons_of(month, options.at, options.clock(0))
    :elongation(degrees, options) => {
      elongation = typed_angle(degrees)
      limb = options.limb.map(typed_angle)
      [Moon { label: "elongation {elongation}", phase: Phase.from_elongation(elongation, limb) }]
    }
  }
}

type Format = svg | ppm

fn format_of(file_name: Str) -> Format? {
  (_, extension) = file_name.cut_last('.')
  Format.from_name((try extension).lower_ascii())
}

fn save(strip: Strip, format: Format, path: Path) {
  match format {
    :svg => io.save(path, svg.document(strip))
    :ppm => io.save_with(path, add => ppm.write(strip, pixels => {
      if not tasks.yield_now() { fail io.error(path, :canceled) }
      add(pixels)
    }))
  }
}

// Returns the exit code. A signal such as Ctrl-C cancels the save before it ends the program, so
// that the unfinished file, which is hidden and can be gigabytes, is removed.
fn save_until_signal(strip: Strip, format: Format, path: Path) -> u8 {
  (exit_code, received) = sockets.until_signal([:int, :term, :hup], 5s, () => {
    save(strip, format, path) catch e {
      return if e.reason is :canceled { 1 } else { io.report(1, "moon: {e}") }
    }

    u8(0)
  })

  signal = received else return exit_code
  Signals.exit_with_signal(signal)
  signal.exit_code()
}

fn main() -> u8 {
  options = cli.read<Options>("moon") catch e { return cli.report(e) }
  moons = options.command.moons() catch e { return cli.report(e) }
  strip = Strip {
    diameter: options.size else if moons.size == 1 { 400 } else { 120 },
    moons,
    has_earthshine: not options.no_earthshine,
  }

  if options.out is some(file) {
    format = format_of(file.text())
      else return cli.report(cli.invalid("moon", "--out has to end in .svg or .ppm"))
    exit_code = save_until_signal(strip, format, file.path())
    if exit_code != 0 { return exit_code }
  }

  for moon in strip.moons { Console.print(moon.line()) }
  0
}
