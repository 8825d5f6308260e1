// Counts the lit pixels at the default sizes and up to the largest, which is too slow for a test.
// A row is a smaller share of a larger disk, so the rule is strictest there.
import cores
import /src/disk { Diameter, Disk }
import /src/phase { Degrees, Phase }

data Picture { diameter: Diameter, angle: Degrees, limb: Degrees }

// Returns how many of a row's pixels are lit, and how many are on the disk.
fn count_row(moon: Disk, diameter: Diameter, row: Int) -> (Int, Int) {
  var lit = 0, unlit = 0
  for column in 0..diameter {
    match moon.surface_at_pixel(diameter, column, row) {
      :day(_) => lit += 1
      :night => unlit += 1
      :sky => {}
    }
  }

  (lit, lit + unlit)
}

// How far the lit count is from (1 - cos) / 2 of the disk, in rows.
fn error_in_rows(picture: Picture) -> F64 {
  moon = Disk.new(Phase.from_elongation(picture.angle, picture.limb))
  rows = List.filled_by(picture.diameter, row => row)
  counts = cores.map(rows, row => count_row(moon, picture.diameter, row))
  expected = F64(counts.sum(count => count.1)) * (1 - picture.angle.to_radians().cos()) / 2
  (F64(counts.sum(count => count.0)) - expected).abs() / F64(picture.diameter)
}

fn main() -> u8 {
  var pictures: List<Picture> = [Picture { diameter: 65_535, angle: 131.7, limb: 301.3 }]

  // The error is largest where the terminator runs along a line of pixels, as it does near a
  // quarter when the limb is on an axis or a diagonal.
  for limb in [0.0, 45.0, 270.0, 113.4] {
    for diameter in [120, 400, 401] {
      for angle in 0..360 { pictures.push(Picture { diameter, angle: F64(angle), limb }) }
    }

    for diameter in [2000, 4001] {
      for angle in [0.0, 2.0, 60.0, 89.97, 90.0, 90.03, 178.0, 180.0, 240.0] {
        pictures.push(Picture { diameter, angle, limb })
      }
    }
  }

  errors = pictures.map(error_in_rows)
  index = errors.find_where(error => not (error <= 1)) else return 0
  Console.print("{pictures[index]} is out by {errors[index]} rows")
  1
}
