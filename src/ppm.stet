// Draws a strip as a binary PPM.
import ./disk { Disk }
import ./light
import ./strip { Strip }

// Passes the file to `add` a row of a cell at a time, so that a large picture needs little memory.
pub fn write<E>(strip: Strip, add: fn([u8]) fails E) {
  add("P6\n{strip.width()} {strip.cell_size()}\n255\n")

  sky = light.srgb_bytes(light.sky)
  cells = strip.moons.map(moon => {
    (Disk.new(moon.phase), light.srgb_bytes(light.night(moon.phase, strip.has_earthshine)))
  })

  first = -strip.margin()
  end = strip.diameter + strip.margin()
  var pixels = List<u8>()
  for row in first..end {
    for (disk, night) in cells {
      pixels.clear()
      for column in first..end {
        pixels.extend(match disk.surface_at_pixel(strip.diameter, column, row) {
          :sky => sky
          :night => night
          :day(facing) => light.srgb_bytes(light.sunlight(facing))
        })
      }

      add(pixels)
    }
  }
}
