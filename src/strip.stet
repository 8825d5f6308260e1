// What a picture shows, whatever its format: one or more moons in a row, each in a square cell.
import time { YearMonth }
import ./age
import ./almanac
import ./clocks { LocalClock, LocalTime }
import ./disk { Diameter }
import ./light { Boost }
import ./phase { Phase }
import ./times { ClockTime }

pub data Moon {
  label: Text,  // the time or the elongation that was asked for
  phase: Phase,
}

pub fn Moon.at(local: LocalTime) -> Moon {
  Moon { label: "{local}", phase: almanac.phase_at(local.moment()) }
}

pub fn moons_of(month: YearMonth, at: ClockTime, clock: LocalClock) -> List<Moon> {
  month.first_day().through(month.last_day()).map(date => Moon.at(clock.resolve(date, at)))
}

pub fn Moon.line(self) -> Text {
  spec days = @phase.age.tenths / 10
  spec tenth = @phase.age.tenths % 10
  spec percent = ((1 - @phase.cosine()) / 2 * 100).to_fixed(1)

  // The name is the one for the whole days that are printed beside it.
  claim result == "{@label}: {age.name_at(days).title}, {percent}% lit, {days}.{tenth} days old"

  "{@label}: {@phase.name().title}, {@phase.figures()}"
}

pub data Strip {
  moons: List<Moon>,
  diameter: Diameter,
  earthshine: Boost?,  // none if it's turned off
}

// The sky on each side of a disk, in pixels.
pub fn Strip.margin(self) -> Int { @diameter.ceil_div(10) }

pub fn Strip.cell_size(self) -> Int { @diameter + 2 * @margin() }

pub fn Strip.width(self) -> Int { @moons.size * @cell_size() }
