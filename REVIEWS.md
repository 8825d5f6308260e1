# Reviews

## 2027-01-07, at 08e43bc
**No bug found.**

### For the owner to decide
1. **`--earthshine` can give less than was asked, and doesn't say so.** This is the open question in
   NOTES.md. With `calendar 2027-05 --earthshine 20`, 22 of the 31 moons have the same dark part, so
   on those it doesn't fade as the moon fills, and the thinnest crescents are hard to make out. At an
   elongation of 90, 12.6 and 20 give the same color. The ticket asks for the full multiple, and the
   spec forbids outshining the lit part. The program follows the spec.
2. **In a viewer, `--earthshine` lightens the rim of an SVG's lit part.** NOTES.md has this, but the
   ticket says that the lit part and the sky stay as they are. In Chromium, `elongation 180` has no
   dark part, yet `--earthshine 20` lightens 1,410 pixels along its edge, by up to 26 in 255. No
   pixel away from an edge changes. A PPM isn't affected.
3. **An offset in `--at` doesn't reach a date that has its own time.**
   `night 2027-01-05T20:00 2027-01-05 --at 21:00-05:00` takes the first as 20:00 UTC, five hours from
   what the member may have meant. README.md allows it, and the line shows the Z. `--zone` covers both.
4. **Two small things in reading `--earthshine`.** `--earthshine bright` is refused with "has to be a
   number, such as 0.5 or 1e-8", and both of those would be refused too.
   `--earthshine 99 --earthshine 2` is accepted, as 2.

### What was tried
- Lit share, in 3,910 PPMs of sizes 1 to 121 at many elongations and limbs: at worst half a row out.
- Ten values of `--earthshine` at ten elongations, on both sides of the ceiling. The ticket's colors
  and its three rules held in every PPM.
- SVGs in Chromium, against the same PPMs. Away from edges, their red agrees to within 4 in 255, and
  `--earthshine 20` darkened no pixel. A six-week page with a very long zone name was read by eye.
- 3,960 events from 2020 to 2035 in five zones. They follow the cycle, and `night` gives each its name.
- Names against lit percentages, every four hours from 1990 to 2062. No crescent is over 44% lit,
  and no gibbous moon under 54%.
- Every zone's offsets against Python's, on every ninth night from 1971 to 2024 and at 02:30 on each
  day of 2027. They differ in Tijuana for the first span, and in Morocco, Western Sahara, Cuba and
  parts of Canada for the second. Python had release 2025b of the zones and the program has 2026f,
  which is the likely cause. There was no second copy of 2026f to confirm that.
- Odd numbers, dates, times and zone names; years 0 and 9999 with the largest offsets; a skipped date.
- Saving through links, onto a folder or a pipe, under odd and 255-byte names, past a limit on file
  size, from four runs at once, and with signals during the save. No picture was lost or mixed.
- Size 65,535: one moon's PPM is 18.6 GB, and took 87 s.
