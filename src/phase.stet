// How the moon looks from the Earth at one moment.
import extra/space
import ./age { Age, PhaseName }

// The mean time from one new moon to the next.
pub const mean_lunation_days = 29.530588861

pub type Degrees = F64 where 0.0 <= it < 360.0
pub type Cosine = F64 where -1.0 <= it <= 1.0

// Returns the same direction as an angle within one turn.
pub fn within_turn(degrees: F64) -> Degrees {
  require degrees.is_finite()

  degrees.floor_mod(360)
}

pub data Phase {
  // 0 at new moon, 90 at first quarter, 180 at full moon and 270 at last quarter.
  angle: Degrees,
  // The direction of the middle of the bright limb, from north through east.
  limb: Degrees,
  age: Age,
}

// Whether someone who saw the moon at this phase angle would accept the name.
spec fn fits(name: PhaseName, angle: F64) -> Bool {
  match name {
    :new_moon => angle < 15
    :waxing_crescent => 0 < angle < 90
    :first_quarter => 70 < angle < 110
    :waxing_gibbous => 90 < angle < 180
    :full_moon => 155 < angle < 205
    :waning_gibbous => 180 < angle < 270
    :last_quarter => 245 < angle < 295
    :waning_crescent => 270 < angle
  }
}

proof fn name_fits_mean_age(mean_age: Age, angle: Degrees) {
  require -0.0001 < angle / 360 * 29.5306 - F64(mean_age.tenths) / 10 < 0.1001

  claim fits(age.name_at(mean_age.whole_days()), angle)

  spec tenths = mean_age.tenths

  // One step for each name, from New Moon.
  prove if tenths < 10 { angle < 15 }
  prove if 10 <= tenths < 60 { 0 < angle < 90 }
  prove if 60 <= tenths < 90 { 70 < angle < 110 }
  prove if 90 <= tenths < 130 { 90 < angle < 180 }
  prove if 130 <= tenths < 160 { 155 < angle < 205 }
  prove if 160 <= tenths < 210 { 180 < angle < 270 }
  prove if 210 <= tenths < 240 { 245 < angle < 295 }
  prove if 240 <= tenths { 270 < angle }  // The last run ends with the turn.
}

// With no date to go by, the age is that of a moon that moves at its mean speed. Unless `limb` says
// otherwise, the sun is due west of a waxing moon and due east of a waning one.
pub fn Phase.from_elongation(elongation: Degrees, limb: Degrees? = none) -> Phase {
  // Every elongation has an age under 30 days.
  claim never panics

  claim result.angle == elongation
  claim if limb is some(given) { result.limb == given }

  // A waxing moon is lit on the right, and a waning one on the left.
  claim if limb is none and 0 < elongation < 180 { result.limb == 270 }
  claim if limb is none and 180 < elongation { result.limb == 90 }

  // The age is the elongation's share of a mean lunation, less at most a tenth of a day.
  claim -0.0001 < elongation / 360 * 29.5306 - F64(result.age.tenths) / 10 < 0.1001

  // The name never contradicts the picture.
  claim fits(result.name(), elongation) by { name_fits_mean_age(result.age, elongation) }

  Phase {
    angle: elongation,
    limb: limb else if elongation <= 180 { 270.0 } else { 90.0 },
    age: Age.from_days(elongation / 360 * mean_lunation_days)
      else panic("a lunation is under 30 days"),
  }
}

// The cosine of the phase angle, which is exactly 0 at the quarters.
pub fn Phase.cosine(self) -> Cosine {
  tested claim (result - @angle.to_radians().cos()).abs() <= 1e-14

  space.direction_from_degrees<F64>(@angle).x
}

pub fn Phase.lit_fraction(self) -> F64 { (1 - @cosine()) / 2 }

pub fn Phase.name(self) -> PhaseName { age.name_at(@age.whole_days()) }

pub fn Phase.lit_percent(self) -> Text { "{(@lit_fraction() * 100).to_fixed(1)}%" }

// The lit fraction and the age, as in "50.0% lit, 7.3 days old".
pub fn Phase.figures(self) -> Text { "{@lit_percent()} lit, {@age} days old" }

test "the lit fraction at well-known angles" {
  (elongation, fraction) = each((0.0, 0.0), (60.0, 0.25), (90.0, 0.5), (180.0, 1.0), (240.0, 0.75))
  expect Phase.from_elongation(elongation).lit_fraction() == fraction
}

test "an angle is brought within one turn" {
  expect within_turn(-90) == 270
  expect within_turn(360) == 0
  expect within_turn(725) == 5
  expect within_turn(-1e-20) == 0
}

test "a crescent is less than half lit, and a gibbous moon more" (elongation: Degrees) {
  phase = Phase.from_elongation(elongation)
  if phase.name() is :waxing_crescent | :waning_crescent { expect phase.lit_fraction() < 0.5 }
  if phase.name() is :waxing_gibbous | :waning_gibbous { expect phase.lit_fraction() > 0.5 }
}
