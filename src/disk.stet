// Which parts of the disk the sun lights. The disk's radius is 1, with north up and east on the
// left, as in the sky. Its x axis points right, and its y axis up.
import vectors
import extra/space
import ./phase { Phase }

pub type Point = vectors.Vec2<F64>

// The width of the disk in pixels.
pub type Diameter = Int where 1 <= it <= 65_535, "has to be from 1 to 65535"

// The cosine of the angle between the surface and the line of sight: 1 in the middle of the disk,
// and 0 at the limb.
pub type Facing = F32 where 0.0 <= it <= 1.0

pub type Surface = sky | night | day(Facing)

pub type Disk {
  // The direction of the middle of the bright limb.
  pub readonly sunward: Point,
  // How far sunward of the center the terminator crosses the disk's middle. This is negative for a
  // gibbous moon, and its size is the half-width of the terminator's ellipse.
  pub readonly terminator: F64,
  // Turns the disk so that its bright limb is on the x axis.
  to_sunward: space.Mat3<F64>,
}

pub fn Disk.new(moon: Phase) -> Disk {
  // A position angle starts at the top, which is a quarter turn from the x axis.
  sunward = space.direction_from_degrees<F64>(moon.limb + 90)
  rotation = space.Mat3.affine_2d(vectors.vec2(1.0, 1.0), sunward, Point.zero())
  Disk { sunward, terminator: moon.cosine(), to_sunward: rotation.transpose() }
}

pub fn Disk.surface_at(self, point: Point) -> Surface {
  depth_squared = 1 - point.length_squared()
  if depth_squared < 0 { return :sky }

  // The terminator is the limb, squeezed along the sunward axis. A line along that axis through
  // this point meets the limb `half_chord` from its middle.
  along = @to_sunward.apply(vectors.vec3(point.x, point.y, 1.0)).x
  half_chord = (along * along + depth_squared).sqrt()
  if along > @terminator * half_chord { :day(F32(depth_squared.sqrt())) } else { :night }
}

// A pixel shows what's at its center, so it's wholly lit or wholly unlit. Columns and rows count
// from the top left of the square around the disk, and may be outside that square.
pub fn Disk.surface_at_pixel(self, diameter: Diameter, column: Int, row: Int) -> Surface {
  right = F64(2 * column + 1 - diameter) / F64(diameter)
  up = F64(diameter - 2 * row - 1) / F64(diameter)
  @surface_at(vectors.vec2(right, up))
}
