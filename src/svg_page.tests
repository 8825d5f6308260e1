import time { YearMonth }
import tzdata
import /test/fixtures { clock_of, month_of }
import ./calendar { WeekStart }
import ./clocks { LocalClock }
import ./disk { Diameter }
import ./light { Boost }
import ./page_samples { sample_page, weeks_of }
import ./svg_viewer { Tag, Viewer, color_of }

type Area { left: F64, top: F64, right: F64, bottom: F64 }

fn Area.holds(self, inner: Area) -> Bool {
  @left <= inner.left and inner.right <= @right and @top <= inner.top and inner.bottom <= @bottom
}

fn Area.overlaps(self, other: Area) -> Bool {
  @left < other.right and other.left < @right and @top < other.bottom and other.top < @bottom
}

fn Area.center(self) -> (F64, F64) { ((@left + @right) / 2, (@top + @bottom) / 2) }

type Lettering { words: Text, size: F64, color: List<u8>, area: Area }

// A letter's width in ems. Words come out wider than in DejaVu Sans, which is a wide font.
table letter_width(letter: u8) -> F64 {
  ' ' or '.' or ',' or ':' or 'i' or 'l' => 0.35
  't' or 'r'                             => 0.45
  '%' or 'M' or 'W' or 'm' or 'w' or '+' => 1.0
  'A'..='Z'                              => 0.8
  else                                   => 0.65
}

fn Lettering.read(source: Str) -> Lettering {
  tag = Tag.read(source)
  words = source.cut('>').1 else panic("the tag isn't closed")
  size = tag.number("font-size")
  stretch = if tag.value("font-weight") == "bold" { 1.15 } else { 1.0 }
  width = words.bytes.sum(letter_width) * size * stretch
  left = tag.number("x") - match tag.value("text-anchor") {
    "start" => 0.0
    "middle" => width / 2
    "end" => width
    else => panic("the anchor is unknown")
  }

  baseline = tag.number("y")
  area = Area {
    left,
    top: baseline - 0.95 * size,
    right: left + width,
    bottom: baseline + size / 4,
  }

  Lettering { words, size, color: color_of(tag.value("fill")), area }
}

// The heading, or one day's card. The first panel is the outermost.
type Part { panels: List<Area> = [], disks: List<Area> = [], lettering: List<Lettering> = [] }

fn Part.words(self) -> List<Text> { @lettering.map(line => line.words) }

fn parts_of(image: Str) -> List<Part> {
  var parts: List<Part> = [Part {}], origin: List<F64> = []
  for source in image.split('<') {
    tag = Tag.read(source)
    if source.starts_with("g id=") { parts.push(Part {}) }
    if source.starts_with("g transform=") { origin = tag.transform("translate") }

    edit part = parts[parts.size - 1]
    match tag.name[..] {
      "text" => part.lettering.push(Lettering.read(source))
      "rect" => {
        (left, top) = if tag.attributes.has("x") {
          (tag.number("x"), tag.number("y"))
        } else {
          (0.0, 0.0)
        }

        part.panels.push(Area {
          left,
          top,
          right: left + tag.number("width"),
          bottom: top + tag.number("height"),
        })
      }
      "circle" => {
        radius = tag.number("r")
        [x, y] = origin else panic("a disk has no place")
        part.disks.push(Area {
          left: x - radius,
          top: y - radius,
          right: x + radius,
          bottom: y + radius,
        })
      }
      else => {}
    }
  }

  parts
}

test "the heading has the month, the moons' time and the zone or offset, and the weekdays" {
  (clock, name) = each(
    (clock_of("America/New_York"), "America/New_York"),
    (LocalClock.fixed(330), "UTC+05:30"),
    (LocalClock.fixed(0), "UTC"),
  )
  (week_start, weekdays) = each(
    (WeekStart.monday, "Monday Tuesday Wednesday Thursday Friday Saturday Sunday"),
    (WeekStart.sunday, "Sunday Monday Tuesday Wednesday Thursday Friday Saturday"),
  )
  image = document(sample_page(month_of("2027-03"), week_start, 120, clock: clock))
  expect parts_of(image)[0].words().join(" ")
    == "March 2027 Moons drawn for 21:00, {name}, with north up {weekdays}"
}

fn expect_north_up(clock: LocalClock, drawn_for: time.TimeOfDay) {
  page = Page { ..sample_page(month_of("2027-01"), :monday, 120), clock, drawn_for }
  heading = parts_of(document(page))[0]
  note = heading.lettering[1]
  expect note.words.ends_with(", {clock}, with north up")
  expect heading.panels[0].holds(note.area)
}

test "at any time and offset, the heading says that north is up" (
  offset: time.Offset,
  drawn_for: time.TimeOfDay,
) {
  expect_north_up(:fixed(offset), drawn_for)
}

test "in every zone, the heading says that north is up, and fits with the longest time" {
  set_time_limit(120s)
  for name in tzdata.names() {
    expect_north_up(clock_of(name), time.TimeOfDay { hour: 20, minute: 0, second: 0, ms: 555 })
  }
}

test "each day is there once, under its weekday, with its percentage and just its own event" (
  month: YearMonth,
  week_start: WeekStart,
  offset: time.Offset,
) {
  page = sample_page(month, week_start, 120, clock: :fixed(offset))
  parts = parts_of(document(page))
  expect parts.size == 1 + month.last_day().day

  var above = parts[0].lettering[2].area.bottom
  for week in weeks_of(month, week_start) {
    in_week = parts[week.max() else panic("a week has seven days")].panels[0]
    expect in_week.top >= above
    above = in_week.bottom

    for column, day in week {
      if day == 0 { continue }
      expect parts[day].panels[0].top == in_week.top
      expect (
        parts[day].panels[0].center().0 - parts[0].lettering[2 + column].area.center().0
      ).abs() < 1e-6

      percent = page.strip.moons[day - 1].line().split(',').list()[1].trim()
      var expected: List<Text> = ["{day}", percent]
      for line in page.events.map(event => event.line()) {
        (when, some(name)) = line.cut_text(": ") else panic("the name is missing")
        if when.starts_with("{month}-{day.zero_pad(2)} ") { expected.extend([name, when[11..16]]) }
      }

      expect parts[day].words() == expected
    }
  }
}

test "a viewer shows each day's moon as it does in the strip" {
  page = sample_page(month_of("2027-03"), :monday, 10, each<Boost?>(1.0, 20.0, none))
  image = document(page)
  on_page = Viewer.open(image)
  in_strip = Viewer.open(svg.document(page.strip))
  for index, part in parts_of(image)[1..] {
    [disk] = part.disks else panic("a day has one moon")
    for right in [0.5, 2.5, 4.5, 5.5, 7.5, 9.5] {
      for down in [0.5, 2.5, 4.5, 5.5, 7.5, 9.5] {
        expect on_page.color_at(disk.left + right, disk.top + down)
          == in_strip.color_at(F64(12 * index + 1) + right, 1 + down)
      }
    }
  }
}

fn brightness(color: [u8]) -> Int { color.sum(channel => Int(channel)) / 3 }

fn expect_tidy(page: Page) {
  image = document(page)
  viewer = Viewer.open(image)
  parts = parts_of(image)
  paper = parts[0].panels[0]
  cards = parts[1..].map(part => part.panels[0])
  for index, part in parts {
    cell = part.panels[0]
    expect paper.holds(cell)
    if index > 0 { expect cards.count(card => card.overlaps(cell)) == 1 }
    expect part.disks.all(disk => cell.holds(disk))

    for line in part.lettering {
      expect line.size >= paper.right / 80
      expect cell.holds(line.area)
      expect part.lettering.count(other => other.area.overlaps(line.area)) == 1
      expect not part.disks.any(disk => disk.overlaps(line.area))
      expect part.panels.all(panel => panel.holds(line.area) or not panel.overlaps(line.area))
      if index == 0 { expect not cards.any(card => card.overlaps(line.area)) }

      (x, y) = line.area.center()
      expect (brightness(line.color) - brightness(viewer.color_at(x, y))).abs() > 128
    }

    // The foot of a card is bright just when it has an event.
    foot = viewer.color_at(cell.center().0, cell.top + (cell.bottom - cell.top) * 0.9)
    if index > 0 {
      expect (brightness(foot) > 128) == (part.lettering.size == 4)
    }
  }
}

test "lettering is large enough, stands out, overlaps nothing and stays in its cell" (
  month: YearMonth,
  week_start: WeekStart,
  diameter: Diameter,
) {
  expect_tidy(sample_page(month, week_start, diameter))
}

test "lettering is tidy at extreme sizes, with the longest zone name and a moon 100.0% lit" {
  name = tzdata.names().max_by(name => name.size) else panic("there are zones")
  page = sample_page(month_of("2015-09"), :sunday, each(1, 10, 120, 65_535), clock: clock_of(name))
  expect document(page).contains(">100.0% lit<")
  expect_tidy(Page {
    ..page,
    drawn_for: time.TimeOfDay { hour: 20, minute: 0, second: 0, ms: 500 },
  })
}

// Auckland's clocks go back from 03:00 to 02:00 that night.
test "an event in the second pass through a repeated hour has its offset" {
  page = sample_page(month_of("2042-04"), :monday, 120, clock: clock_of("Pacific/Auckland"))
  expect parts_of(document(page))[6].words()[2..] == ["Full Moon", "02:16+12:00"]
  expect_tidy(page)
}
