// Draws a calendar's page as an SVG, with a card for each day. As in a strip, a disk is as many
// units wide as its diameter.
import markup
import time
import ./calendar { Page }
import ./svg { bright_lettering, sky_color }
import ./times { time_text }

// Lengths are in hundredths of the strip's square cell, so the page is alike at every size.
const margin = 25
const card_width = 120
const gutter = 5
const heading_height = 145
const page_width = 2 * margin + 7 * card_width + 6 * gutter

// These are measured down from a card's top. The band holds an event's two lines, and ends the
// card.
const percent_baseline = 21
const number_baseline = 23
const moon_center = 75
const band_top = 121
const event_name_baseline = band_top + 16
const event_time_baseline = event_name_baseline + 18
const card_height = event_time_baseline + 7

// How far the day's number and the percentage are from a card's sides.
const card_padding = 8

const plain_border_width = 1
const gold_border_width = 2

// The smallest lettering, which has to be at least an eightieth of the page's width.
const small_font = 13

const background = "#0d1324"
const card_border = "#36405c"
const dim_lettering = "#aab3c6"
const gold = "#f2c85b"
const lettering_on_gold = "#000000"

const weekday_names = ["Monday", "Tuesday", "Wednesday", "Thursday", "Friday", "Saturday", "Sunday"]

pub fn document(page: Page) -> Text {
  pen = Pen { cell_size: page.strip.cell_size() }
  grid = page.grid()
  var parts: List<Html> = [heading(page, pen)]
  for row in 0..grid.rows() {
    for column in 0..grid.columns {
      index = grid.index_at(row, column) else continue
      parts.push(card(page, pen, index, left_of(column), top_of(row)))
    }
  }

  width = pen.scaled(page_width).ceil()
  height = pen.scaled(top_of(grid.rows()) - gutter + margin).ceil()
  body: Html = "<g font-family='sans-serif'>\n{parts}</g>\n"
  svg.image(page.strip, width, height, background, body)
}

fn left_of(column: Int) -> Int { margin + column * (card_width + gutter) }

fn top_of(row: Int) -> Int { heading_height + row * (card_height + gutter) }

fn heading(page: Page, pen: Pen) -> Html {
  title = "{time.month_names[page.month.month - 1]} {page.month.year.zero_pad(4)}"
  note = "Moons drawn for {time_text(page.drawn_for)}, {page.clock}, with north up"
  var lines: List<Html> = [
    pen.text(title, page_width / 2, 66, Font { size: 46, color: bright_lettering }),
    pen.text(note, page_width / 2, 98, Font { size: 15, color: dim_lettering }),
  ]

  for column in 0..7 {
    name = weekday_names[(page.week_start.weekday - 1 + column) % 7]
    center = left_of(column) + card_width / 2
    lines.push(pen.text(name, center, heading_height - 10, Font {
      size: 16,
      color: bright_lettering,
    }))
  }

  "{lines}"
}

// The day's number and lit percentage go above its moon, and any event on a gold band below.
fn card(page: Page, pen: Pen, index: Size, left: Int, top: Int) -> Html {
  date = page.month.first_day().with_day(index + 1)
  phase = page.strip.moons[index].phase
  event = page.event_on(date)
  center = left + card_width / 2
  right = left + card_width

  // The border and the band are one panel, which shows around the sky that's drawn over it.
  (border, inset, sky_bottom, number_color) = if event is none {
    (card_border, plain_border_width, card_height - plain_border_width, bright_lettering)
  } else {
    (gold, gold_border_width, band_top, gold)
  }

  number_font = Font { size: 20, color: number_color, anchor: "start" }
  percent_font = Font { size: small_font, color: dim_lettering, anchor: "end" }
  percent = "{phase.lit_percent()} lit"
  var parts: List<Html> = [
    pen.panel(left, top, card_width, card_height, border),
    pen.panel(left + inset, top + inset, card_width - 2 * inset, sky_bottom - inset, sky_color),
    pen.text("{date.day}", left + card_padding, top + number_baseline, number_font),
    pen.text(percent, right - card_padding, top + percent_baseline, percent_font),
    """
      <g transform="translate({pen.scaled(center)} {pen.scaled(top + moon_center)})">
      {svg.shaded_disk(page.strip, phase)}
      </g>

      """,
  ]

  if event is some(found) {
    time_font = Font { size: small_font, color: lettering_on_gold }
    name_font = Font { ..time_font, weight: "bold" }
    when = "{page.clock.shortest_form(found.at)}"
    parts.push(pen.text(found.name.title, center, top + event_name_baseline, name_font))
    parts.push(pen.text(when, center, top + event_time_baseline, time_font))
  }

  "<g id='day-{date.day}'>\n{parts}</g>\n"
}

type Font { size: Int, color: Text, anchor: Text = "middle", weight: Text = "normal" }

// Takes lengths in hundredths of a cell, and writes them in the picture's units.
type Pen { cell_size: Int }

fn Pen.text(self, words: Str, x: Int, baseline: Int, font: Font) -> Html {
  """
    <text x="{@scaled(x)}" y="{@scaled(baseline)}" font-size="{@scaled(font.size)}" font-weight="{font.weight}" text-anchor="{font.anchor}" fill="{font.color}">{words}</text>

    """
}

fn Pen.panel(self, left: Int, top: Int, width: Int, height: Int, color: Str) -> Html {
  """
    <rect x="{@scaled(left)}" y="{@scaled(top)}" width="{@scaled(width)}" height="{@scaled(height)}" rx="{@scaled(4)}" fill="{color}"/>

    """
}

fn Pen.scaled(self, hundredths: Int) -> F64 { F64(hundredths * @cell_size) / 100 }
