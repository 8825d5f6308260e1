// Which parts of the disk the sun lights. The disk's radius is 1, with north up and east on the
// left, as in the sky. Its x axis points right, and its y axis up.
import vectors
import extra/space
import ./phase { Cosine, Phase }

pub type Point = vectors.Vec2<F64>

// The width of the disk in pixels.
pub type Diameter = Int where 1 <= it <= 65_535, "has to be from 1 to 65535"

// The cosine of the angle between the surface and the line of sight: 1 in the middle of the disk,
// and 0 at the limb.
pub type Facing = F32 where 0.0 <= it <= 1.0

pub type Surface = sky | night | day(Facing)

// A vector of length 1, give or take some rounding.
type Direction = Point
  where it.x.abs() <= 1.0 and it.y.abs() <= 1.0 and (it.x * it.x + it.y * it.y - 1).abs() <= 4e-15

pub type Disk {
  // The direction of the middle of the bright limb.
  pub readonly sunward: Direction,
  // How far sunward of the center the terminator crosses the disk's middle. This is negative for a
  // gibbous moon, and its size is the half-width of the terminator's ellipse.
  pub readonly terminator: Cosine,
  // Turns the disk so that its bright limb is on the x axis.
  to_sunward: space.Mat3<F64>,
}
  // After the turn, a point's x is how far it lies toward the sun.
  claim @to_sunward.x.x == @sunward.x and @to_sunward.y.x == @sunward.y and @to_sunward.z.x == 0

pub fn Disk.new(moon: Phase) -> Disk {
  claim result.terminator == moon.cosine()

  // North is up and east is on the left.
  claim if moon.limb == 0 { result.sunward == vectors.vec2(0.0, 1.0) }
  claim if moon.limb == 90 { result.sunward == vectors.vec2(-1.0, 0.0) }
  claim if moon.limb == 180 { result.sunward == vectors.vec2(0.0, -1.0) }
  claim if moon.limb == 270 { result.sunward == vectors.vec2(1.0, 0.0) }
  tested claim (result.sunward.x + moon.limb.to_radians().sin()).abs() <= 1e-14
  tested claim (result.sunward.y - moon.limb.to_radians().cos()).abs() <= 1e-14

  prove if moon.limb == 0 { moon.limb + 90 == 90 }

  // A position angle starts at the top, which is a quarter turn from the x axis.
  sunward = space.direction_from_degrees<F64>(moon.limb + 90)
  rotation = space.Mat3.affine_2d(vectors.vec2(1.0, 1.0), sunward, Point.zero())
  Disk { sunward, terminator: moon.cosine(), to_sunward: rotation.transpose() }
}

// Whether a point shows what it should. The disk is lit on the sunward side of a half-ellipse that
// runs from one horn to the other, and crosses the disk's middle at `terminator`. A point within a
// millionth of the radius of that curve may go either way.
pub spec fn Disk.shows(self, surface: Surface, x: F64, y: F64) -> Bool {
  toward_sun = x * @sunward.x + y * @sunward.y
  toward_horn = y * @sunward.x - x * @sunward.y
  ellipse = @terminator * max(1 - toward_horn * toward_horn, 0).sqrt()
  match surface {
    :sky => x * x + y * y > 1
    :day(_) => x * x + y * y <= 1 and toward_sun > ellipse - 1e-6
    :night => x * x + y * y <= 1 and toward_sun < ellipse + 1e-6
  }
}

proof fn roots_are_near(a: F64, b: F64) {
  require 0 <= a <= 2, 0 <= b <= 2, (a - b).abs() <= 1e-13

  claim (a.sqrt() - b.sqrt()).abs() <= 5e-7
}

pub fn Disk.surface_at(self, point: Point) -> Surface {
  proved require point.x.is_finite(), point.y.is_finite()

  claim @shows(result, point.x, point.y)

  depth_squared = 1 - point.length_squared()
  if depth_squared < 0 { return :sky }

  // The terminator is the limb, squeezed along the sunward axis. A line along that axis through
  // this point meets the limb `half_chord` from its middle.
  along = @to_sunward.apply(vectors.vec3(point.x, point.y, 1.0)).x
  half_chord = (along * along + depth_squared).sqrt()

  spec toward_horn = point.y * @sunward.x - point.x * @sunward.y
  prove point.x.abs() <= 2 and point.y.abs() <= 2
  prove (along - (point.x * @to_sunward.x.x + point.y * @to_sunward.y.x + @to_sunward.z.x)).abs()
    <= 4e-15
  prove (along - (point.x * @sunward.x + point.y * @sunward.y)).abs() <= 1e-14
  prove (along * along + depth_squared - (1 - toward_horn * toward_horn)).abs() <= 1e-13
  proof roots_are_near(along * along + depth_squared, max(1 - toward_horn * toward_horn, 0))

  if along > @terminator * half_chord { :day(F32(depth_squared.sqrt())) } else { :night }
}

// A pixel shows what's at its center, so it's wholly lit or wholly unlit. Columns and rows count
// from the top left of the square around the disk, and may be outside that square.
pub fn Disk.surface_at_pixel(self, diameter: Diameter, column: Int, row: Int) -> Surface {
  claim @shows(
    result,
    F64(2 * column + 1 - diameter) / F64(diameter),
    F64(diameter - 2 * row - 1) / F64(diameter),
  )

  // A crescent has no light in the half of the picture that's away from the sun.
  claim if @terminator >= 0 and result is :day(_) {
    (if @sunward == vectors.vec2(0.0, 1.0) { 2 * row < diameter })
      and (if @sunward == vectors.vec2(-1.0, 0.0) { 2 * column < diameter })
      and (if @sunward == vectors.vec2(0.0, -1.0) { 2 * row + 1 >= diameter })
      and (if @sunward == vectors.vec2(1.0, 0.0) { 2 * column + 1 >= diameter })
  }

  right = F64(2 * column + 1 - diameter) / F64(diameter)
  up = F64(diameter - 2 * row - 1) / F64(diameter)
  surface = @surface_at(vectors.vec2(right, up))

  prove if 2 * row >= diameter { up < -1e-5 }
  prove if 2 * row + 1 < diameter { up > 1e-5 }
  prove if 2 * column >= diameter { right > 1e-5 }
  prove if 2 * column + 1 < diameter { right < -1e-5 }
  prove if @terminator >= 0 and surface is :day(_) { right * @sunward.x + up * @sunward.y > -2e-6 }
  surface
}
