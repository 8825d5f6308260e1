# Notes

## Rules that must always hold
1. The share of the disk's pixels that are lit is (1 − cos phase angle)/2, to within one row of pixels.
2. The terminator is a half-ellipse whose half-width is the radius times |cos phase angle|, and the
   lit side faces the way of the bright limb's angle.
3. Earthshine is never brighter than the darkest lit pixel, whatever `--earthshine` asks for, and with
   it turned off there is none.
4. The phase name depends only on the whole age, from 0 to 29 days. Each of the eight names has one
   unbroken run of ages, and the last name wraps around to the new moon.
5. The moon for a date is the one in the sky then: its fraction, age and bright limb agree with an
   almanac's, and its name never contradicts its picture.
6. In any zone, the calendars of successive months list every event exactly once, in the order of the
   cycle. From 1950 to 2080, each is within five minutes of an almanac's time.
7. Each day of the month is on a calendar's page once, under its weekday, with `month`'s moon for that
   night and just the events of that local date.
8. A printed time can be fed back in. Giving `night` any printed date, time and offset yields the phase
   name that was printed beside them, and if it came from a night's line, the same line and picture.
9. `--earthshine` changes only the dark part of each disk, and not the lit part, the sky or the
   lettering. At 1 the file is byte for byte the same as with no option, and a larger number never
   makes any pixel darker.
10. A save never removes or changes any file but its picture and that picture's unfinished ones, and the
    program has no access to the rest of the folder.

## Other rules
- A given elongation is taken as the phase angle. A date's phase angle comes from the Sun–Moon–Earth
  triangle, so that the fraction agrees with an almanac's.
- A date's age is the real time since the last new moon. An elongation's age is that of a moon moving
  at its mean speed. Both are rounded down to a tenth of a day, so the age shown always fits the name.
- A quarter can be from about 25% to 75% lit, and a Full Moon as little as 92%. Each of those names has
  three days, because the age at which its event happens varies.
- The view is from the Earth's center, and its north is celestial north. It shows no surface markings
  or eclipses.
- A time that a zone's clocks skip or repeat takes the offset from before the change. So a date that
  was skipped altogether still has its night, and its cell on a page.
- An old offset with seconds is cut to whole minutes, toward zero, before it's used, even to decide
  which times a change skips or repeats. The moment of the change isn't rounded.
- An event is the moment when the moon is 0°, 90°, 180° or 270° ahead of the sun in ecliptic longitude.
  It's given as the first whole minute at or after that, and belongs to that minute's local date.
- On a page, only a day with an event has a phase name. The event's time has no offset there, unless
  the clocks are showing that time for the second time, when it would be read as the first.
- An angle outside 0° to 360° means the same direction, so an elongation of -90 is 270. It's then
  rounded to nine decimal places.
- A list with a bad date is refused, and the message quotes the first one as it was typed. A control
  character in it is shown by its code, such as `\x0d`.
- Any refusal of an `--earthshine` value names the option, says "from 1 to 20" and suggests no other.
- A PPM's edges aren't smoothed, so that each pixel is plainly lit or unlit.
- An SVG's dark part is a whole circle under the lit part. So in a viewer that smooths edges,
  `--earthshine` also lightens the pixels that the lit limb only partly covers.
