// What a command has to show, and the lines and pictures that show it.
import ./calendar { Page }
import ./command_line { Format, Options }
import ./events
import ./phase { Degrees, Phase, within_turn }
import ./ppm
import ./strip { Moon, Strip, moons_of }
import ./svg
import ./svg_page

pub type Report = strip(Strip) | page(Page)

pub fn Report.new(options: Options) -> Report {
  match options.command {
    :night(dates, times) => {
      clock = times.clock()
      moons = dates.map(night => Moon.at(clock.resolve(night.date, night.at else times.at)))
      :strip(strip_of(moons, options))
    }
    :month(month, times) => :strip(strip_of(moons_of(month, times.at, times.clock()), options))
    :calendar(month, times, week) => {
      clock = times.clock()
      :page(Page {
        month,
        week_start: week.week_start,
        drawn_for: times.at.time_of_day,
        strip: strip_of(moons_of(month, times.at, clock), options),
        events: events.in_month(month, clock),
        clock,
      })
    }
    :elongation(degrees, facing) => {
      elongation = typed_angle(degrees)
      phase = Phase.from_elongation(elongation, facing.limb.map(typed_angle))
      :strip(strip_of([Moon { label: "elongation {elongation}", phase }], options))
    }
  }
}

fn strip_of(take moons: List<Moon>, options: Options) -> Strip {
  Strip {
    diameter: options.size else if moons.size == 1 { 400 } else { 120 },
    moons,
    earthshine: if options.no_earthshine { none } else { options.earthshine else 1.0 },
  }
}

// A float holds 360.1 less closely than it holds 0.1, so what's left after taking off whole turns
// is rounded, to give the decimal that was meant.
fn typed_angle(degrees: F64) -> Degrees {
  reduced = within_turn(degrees)
  if reduced == degrees { reduced } else { within_turn(reduced.round_to(9)) }
}

pub fn Report.lines(self) -> List<Text> {
  match self {
    :strip(strip) => strip.moons.map(moon => moon.line())
    :page(page) => page.events.map(event => event.line())
  }
}

// An SVG is small enough to make whole. A PPM can be gigabytes, so it's drawn as it's written.
pub type Picture = svg(Text) | ppm(read Report)

pub fn Report.picture(self, format: Format) -> Picture {
  match (format, self) {
    (:svg, :strip(strip)) => :svg(svg.document(strip))
    (:svg, :page(page)) => :svg(svg_page.document(page))
    (:ppm, _) => :ppm(self)
  }
}

pub fn Report.write_ppm<E>(self, add: fn([u8]) fails E) {
  match self {
    :strip(strip) => ppm.write(strip, add)
    :page(page) => ppm.write_page(page, add)
  }
}
