# Notes

## Open questions about the spec
- **Which angle is the "phase angle"?** The spec's (1 − cos)/2 only works for an angle that is 0° at
  new moon and 180° at full, so that is the one used here. Almanacs give that name to 180° minus it.
  A given elongation is taken as this angle. For a date it comes from the Sun–Moon–Earth triangle,
  which differs from the elongation by up to 0.15°, so that the fraction agrees with an almanac's.
- **Is age 29 a new moon?** Each name has one unbroken run, and the last name wraps around to the new
  moon, so 29 is taken to be Waning Crescent, right up to the moment of new moon. So a moon that's
  0.0% lit can be a Waning Crescent, and a month at 21:00 shows New Moon a day after an almanac does
  whenever it falls after 21:00. The other reading is that New Moon's run wraps, as 29 and 0. That
  would mend most such nights, but give about half of all months two New Moon nights.

## Rules that must always hold
1. The share of the disk's pixels that are lit is (1 − cos phase angle)/2, to within one row of pixels.
2. The terminator is a half-ellipse whose half-width is the radius times |cos phase angle|, and the
   lit side faces the way of the bright limb's angle.
3. Earthshine is never brighter than the darkest lit pixel, and with it turned off there is none.
4. The phase name depends only on the whole age, from 0 to 29 days. Each of the eight names has one
   unbroken run of ages, and the last name wraps around to the new moon.
5. The moon for a date is the one in the sky then: its fraction, age and bright limb agree with an
   almanac's, and its name never contradicts its picture.

## Other rules
- A date's age is the real time since the last new moon. An elongation's age is that of a moon moving
  at its mean speed. Both are rounded down to a tenth of a day, so the age shown always fits the name.
- The quarters and the full moon each have three days, because the age at which they happen varies.
  So a quarter can be from about 25% to 75% lit, and a Full Moon as little as 92%.
- The view is from the Earth's center, with celestial north up. It isn't turned to an observer's
  horizon, and shows no surface markings or eclipses.
- Dates are Gregorian, from year 0 to 9999. An offset from UTC holds for the whole month, with no
  daylight saving.
- An angle outside 0° to 360° means the same direction, so an elongation of -90 is 270. It's then
  rounded to nine decimal places.
- Nights are printed and drawn in the order given, repeats included.
- A PPM's edges aren't smoothed, so that each pixel is plainly lit or unlit.
- Earthshine is strongest at new moon, and fades to a quarter of that at full.
- The picture replaces any file of its name. If it can't be saved, no lines are printed.
- A save that fails, or is stopped by Ctrl-C, SIGTERM or SIGHUP, leaves no unfinished file. A hidden
  one can be left by a forced kill, a second Ctrl-C, or a disk that's still busy 5 seconds after the
  signal. The next save of that name removes it.
