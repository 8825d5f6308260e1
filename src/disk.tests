import ./phase { Degrees }

type SmallDiameter = Int where 1 <= it <= 120

fn disk_at(angle: Degrees, limb: Degrees) -> Disk { Disk.new(Phase.from_elongation(angle, limb)) }

fn expect_lit_share(diameter: Diameter, angle: Degrees, limb: Degrees) {
  disk = disk_at(angle, limb)
  var lit = 0, unlit = 0
  for row in 0..diameter {
    for column in 0..diameter {
      match disk.surface_at_pixel(diameter, column, row) {
        :day(_) => lit += 1
        :night => unlit += 1
        :sky => {}
      }
    }
  }

  expected = F64(lit + unlit) * (1 - angle.to_radians().cos()) / 2
  expect (F64(lit) - expected).abs() <= F64(diameter)
  if angle == 0 { expect lit == 0 }
  if angle == 180 { expect unlit == 0 }
}

test "the lit share is (1 - cos) / 2, to within a row" (
  diameter: SmallDiameter,
  angle: Degrees,
  limb: Degrees,
) {
  expect_lit_share(diameter, angle, limb)
}

type LargeDiameter = Int where 121 <= it <= 500

test "the lit share is right to within a row at diameters from 121 to 500" (
  diameter: LargeDiameter,
  angle: Degrees,
  limb: Degrees,
) {
  expect_lit_share(diameter, angle, limb)
}

// The error is largest where the terminator runs along a line of pixels.
test "the lit share is right all round the cycle, with the terminator along the grid" {
  for diameter in [1, 2, 3, 4, 5, 6, 7, 8, 9, 31, 32] {
    for angle in 0..360 by 2 {
      for limb in [0.0, 45.0, 270.0] { expect_lit_share(diameter, F64(angle), limb) }
    }
  }
}

test "the terminator's half-width is the radius times |cos|, at any rotation" (
  angle: Degrees,
  limb: Degrees,
) {
  disk = disk_at(angle, limb)
  sunward = vectors.vec2(-limb.to_radians().sin(), limb.to_radians().cos())
  sideways = vectors.vec2(sunward.y, -sunward.x)
  for tenths in -9..=9 {
    side = F64(tenths) / 10
    on_ellipse = sideways * side + sunward * (angle.to_radians().cos() * (1 - side * side).sqrt())
    for (nudge, is_lit) in [(1e-9, true), (-1e-9, false)] {
      point = on_ellipse + sunward * nudge
      if point.length() < 1 - 1e-12 {
        surface = disk.surface_at(point)
        expect if is_lit { surface is :day(_) } else { surface is :night }
      }
    }
  }
}

// This model knows nothing of ellipses: a point on a ball is lit if the sun is above its horizon.
test "the disk is lit as a ball would be" (angle: Degrees, limb: Degrees) {
  disk = disk_at(angle, limb)
  across = angle.to_radians().sin().abs()
  sun = vectors.vec3(
    -limb.to_radians().sin() * across,
    limb.to_radians().cos() * across,
    -angle.to_radians().cos(),
  )

  for row in -2..42 {
    for column in -2..42 {
      x = (F64(column) - 19.5) / 20
      y = (19.5 - F64(row)) / 20
      surface = disk.surface_at_pixel(40, column, row)
      expect (surface is :sky) == (x * x + y * y > 1)
      if surface is :sky { continue }

      normal = vectors.vec3(x, y, (1 - x * x - y * y).sqrt())
      if normal.dot(sun) < -1e-6 { expect surface is :night }
      if normal.dot(sun) > 1e-6 {
        expect surface is :day(facing) and F64(facing).is_near(normal.z, 1e-6)
      }
    }
  }
}

test "a bright limb to the north is at the top, and one to the east is on the left" {
  (limb, column, row) = each((0.0, 5, 0), (90.0, 0, 5), (180.0, 5, 10), (270.0, 10, 5))
  crescent = disk_at(60, limb)
  expect crescent.surface_at_pixel(11, column, row) is :day(_)
  expect crescent.surface_at_pixel(11, 10 - column, 10 - row) is :night
}

// The proofs start from the ranges of Direction and Cosine, which are checked as a Disk is made.
test "every twentieth of a degree makes a disk, with room to spare in its direction's length" {
  for step in 0..7200 {
    disk = disk_at(F64(step) / 20, F64(step) / 20)
    expect (disk.sunward.length_squared() - 1).abs() <= 1e-15
  }
}
