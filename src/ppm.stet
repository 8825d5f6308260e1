// Draws a strip or a calendar's page as a binary PPM.
import ./calendar { Page }
import ./disk { Disk }
import ./grid { Grid }
import ./light
import ./phase { Phase }
import ./srgb
import ./strip { Strip }

const sky = srgb.bytes_of(light.sky)

pub fn write<E>(strip: Strip, add: fn([u8]) fails E) {
  write_grid(strip, Grid.single_row(strip.moons.size), add)
}

pub fn write_page<E>(page: Page, add: fn([u8]) fails E) { write_grid(page.strip, page.grid(), add) }

// Passes the file to `add` a row of a cell at a time, so that a large picture needs little memory.
fn write_grid<E>(strip: Strip, grid: Grid, add: fn([u8]) fails E) {
  size = strip.cell_size()
  add("P6\n{grid.columns * size} {grid.rows() * size}\n255\n")

  cells = strip.moons.map(moon => Cell.new(strip, moon.phase))
  black = List.filled(3 * size, u8(0))
  var pixels = List<u8>()
  for row in 0..grid.rows() * size {
    for column in 0..grid.columns {
      if grid.index_at(row / size, column) is some(index) {
        cells[index].draw_row(edit pixels, strip, row % size)
        add(pixels)
      } else {
        add(black)
      }
    }
  }
}

// One moon's square of the picture. Its columns and rows count from its own top left.
type Cell { disk: Disk, night: [u8; 3] }

fn Cell.new(strip: Strip, moon: Phase) -> Cell {
  claim identical(result.disk, Disk.new(moon))
  claim result.night == srgb.bytes_of(light.night(moon, strip.earthshine))

  Cell { disk: Disk.new(moon), night: srgb.bytes_of(light.night(moon, strip.earthshine)) }
}

// This is inline for speed, since it runs for every pixel.
inline fn Cell.color_at(self, strip: Strip, column: Int, row: Int) -> [u8; 3] {
  // The disk is in the middle of the cell, and each pixel has the color of what's there.
  spec margin = (strip.cell_size() - strip.diameter) / 2
  claim match @disk.surface_at_pixel(strip.diameter, column - margin, row - margin) {
    :sky => result == [0, 0, 0]
    :night => result == @night
    :day(facing) => result == srgb.bytes_of(light.sunlight(facing))
  }

  match @disk.surface_at_pixel(strip.diameter, column - strip.margin(), row - strip.margin()) {
    :sky => sky
    :night => @night
    :day(facing) => srgb.bytes_of(light.sunlight(facing))
  }
}

// Replaces what `pixels` held.
fn Cell.draw_row(self, edit pixels: List<u8>, strip: Strip, row: Int) {
  claim pixels.size == 3 * strip.cell_size()
  claim every at in 0..strip.cell_size() {
    if @color_at(strip, at, row) returns color { has_color(pixels, at, color) }
  }

  pixels.clear()
  for column in 0..strip.cell_size() { pixels.extend(@color_at(strip, column, row)) }
}

spec fn has_color(pixels: [u8], at: Int, color: [u8; 3]) -> Bool {
  every channel in 0..3 { pixels.get(3 * at + channel) == color[channel] }
}
