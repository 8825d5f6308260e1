// Draws a strip as an SVG, with a caption under each moon. One unit is one pixel of the same
// strip's PPM.
import codec
import markup
import shading { Rgb }
import ./disk { Disk }
import ./light
import ./phase { Phase }
import ./srgb
import ./strip { Moon, Strip }

const gradient_steps = 24

// A caption's height, as a share of a cell's width.
const caption_share = 0.28

pub const sky_color = color(light.sky)
pub const bright_lettering = "#f0ede4"
const caption_lettering = "#9aa3b5"

pub fn document(strip: Strip) -> Text {
  height = (F64(strip.cell_size()) * (1 + caption_share)).ceil()
  var cells = List<Html>()
  for index, moon in strip.moons { cells.push(cell(strip, index, moon)) }

  image(strip, F64(strip.width()), height, sky_color, "{cells}")
}

// A whole file, whose body may draw any of the strip's moons.
pub fn image(strip: Strip, width: F64, height: F64, background: Str, body: Html) -> Text {
  file: Html = """
    <svg xmlns="http://www.w3.org/2000/svg" width="{width}" height="{height}" viewBox="0 0 {width} {height}">
    <defs>{sunlight_gradient(radius(strip))}</defs>
    <rect width="{width}" height="{height}" fill="{background}"/>
    {body}</svg>

    """
  file.xml()
}

fn radius(strip: Strip) -> F64 { F64(strip.diameter) / 2 }

// The stops are even steps of brightness, so they crowd toward the limb, where it changes fastest.
fn sunlight_gradient(radius: F64) -> Html {
  var stops = List<Html>()
  for step in reverse 0..=gradient_steps {
    facing = F64(step) / F64(gradient_steps)
    offset = number((1 - facing * facing).sqrt())
    stops.push("<stop offset='{offset}' stop-color='{color(light.sunlight(F32(facing)))}'/>")
  }

  "<radialGradient id='sunlight' gradientUnits='userSpaceOnUse' cx='0' cy='0' r='{radius}'>{stops}</radialGradient>"
}

fn cell(strip: Strip, index: Int, moon: Moon) -> Html {
  size = F64(strip.cell_size())
  """
    <g transform="translate({size * (F64(index) + 0.5)} {size / 2})">
    <title>{moon.line()}</title>
    {shaded_disk(strip, moon.phase)}
    {caption(moon, size)}
    </g>

    """
}

// This is centered on the origin.
pub fn shaded_disk(strip: Strip, moon: Phase) -> Html {
  disk = Disk.new(moon)
  """
    <circle r="{radius(strip)}" fill="{color(light.night(moon, strip.earthshine))}"/>
    <path d="{lit_outline(disk, radius(strip))}" transform="{rotation(disk)}" fill="url(#sunlight)"/>
    """
}

// With the sun to the right, this goes down the bright limb and back up the terminator, which
// bulges to the right for a crescent and to the left for a gibbous moon.
fn lit_outline(disk: Disk, radius: F64) -> Text {
  half_width = number(radius * disk.terminator.abs())
  sweep = if disk.terminator > 0 { 0 } else { 1 }
  "M 0 -{radius} A {radius} {radius} 0 0 1 0 {radius} A {half_width} {radius} 0 0 {sweep} 0 -{radius} Z"
}

// Turns the x axis toward the sun. SVG's y axis points down, and the disk's points up.
fn rotation(disk: Disk) -> Text {
  x = number(disk.sunward.x)
  "matrix({x} {number(-disk.sunward.y)} {number(disk.sunward.y)} {x} 0 0)"
}

fn caption(moon: Moon, cell_size: F64) -> Html {
  // The lettering shrinks if an unusually long label wouldn't fit.
  font_size = cell_size / max(16, F64(moon.label.size) * 0.65)
  """
    <g font-family="sans-serif" font-size="{number(font_size)}" text-anchor="middle" fill="{caption_lettering}">
    <text y="{number(cell_size * 0.55)}" font-size="{number(cell_size / 13)}" fill="{bright_lettering}">{moon.phase.name().title}</text>
    <text y="{number(cell_size * 0.64)}">{moon.label}</text>
    <text y="{number(cell_size * 0.72)}">{moon.phase.figures()}</text>
    </g>
    """
}

fn color(linear: Rgb) -> Text { "#{codec.hex(srgb.bytes_of(linear))}" }

fn number(value: F64) -> Text { value.round_to(6).without_exponent() }
