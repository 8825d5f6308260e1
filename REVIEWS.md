# Reviews

## 2027-01-07, at 08e43bc
**No bug found.**

### For the owner to decide
1. **`--earthshine` can give less than was asked, and doesn't say so.** This is the open question in
   NOTES.md. With `calendar 2027-05 --earthshine 20`, 22 of the 31 moons have the same dark part, so
   on those it doesn't fade as the moon fills, and the thinnest crescents are hard to make out. At an
   elongation of 90, 12.6 and 20 give the same color. The ticket asks for the full multiple, and the
   spec forbids outshining the lit part. The program follows the spec.
2. **In a viewer, `--earthshine` lightens the rim of an SVG's lit part.** NOTES.md has this, but the
   ticket says that the lit part and the sky stay as they are. In Chromium, `elongation 180` has no
   dark part, yet `--earthshine 20` lightens 1,410 pixels along its edge, by up to 26 in 255. No
   pixel away from an edge changes. A PPM isn't affected.
3. **An offset in `--at` doesn't reach a date that has its own time.**
   `night 2027-01-05T20:00 2027-01-05 --at 21:00-05:00` takes the first as 20:00 UTC, five hours from
   what the member may have meant. README.md allows it, and the line shows the Z. `--zone` covers both.
4. **Two small things in reading `--earthshine`.** `--earthshine bright` is refused with "has to be a
   number, such as 0.5 or 1e-8", and both of those would be refused too.
   `--earthshine 99 --earthshine 2` is accepted, as 2.

### What was tried
- Lit share, in 3,910 PPMs of sizes 1 to 121 at many elongations and limbs: at worst half a row out.
- Ten values of `--earthshine` at ten elongations, on both sides of the ceiling. The ticket's colors
  and its three rules held in every PPM.
- SVGs in Chromium, against the same PPMs. Away from edges, their red agrees to within 4 in 255, and
  `--earthshine 20` darkened no pixel. A six-week page with a very long zone name was read by eye.
- 3,960 events from 2020 to 2035 in five zones. They follow the cycle, and `night` gives each its name.
- Names against lit percentages, every four hours from 1990 to 2062. No crescent is over 44% lit,
  and no gibbous moon under 54%.
- Every zone's offsets against Python's, on every ninth night from 1971 to 2024 and at 02:30 on each
  day of 2027. They differ in Tijuana for the first span, and in Morocco, Western Sahara, Cuba and
  parts of Canada for the second. Python had release 2025b of the zones and the program has 2026f,
  which is the likely cause. There was no second copy of 2026f to confirm that.
- Odd numbers, dates, times and zone names; years 0 and 9999 with the largest offsets; a skipped date.
- Saving through links, onto a folder or a pipe, under odd and 255-byte names, past a limit on file
  size, from four runs at once, and with signals during the save. No picture was lost or mixed.
- Size 65,535: one moon's PPM is 18.6 GB, and took 87 s.

## 2027-01-07, at 3999d8e
**One small bug, in saving.** No picture or printed line was found to be wrong.

### Bug
1. **A killed save's hidden file isn't removed by the next save, if it began while another save of
   that name was running.** In an empty folder, with the built program as `moon`:

       moon elongation 130 --size 10000 --out a.ppm & sleep 0.3
       timeout -s KILL 0.5 moon elongation 140 --size 10000 --out a.ppm; wait
       moon elongation 90 --out a.ppm
       ls -lA

   - **Right answer:** only a.ppm is there. NOTES.md says of a hidden file left by a forced kill,
     "The next save of that name removes it."
   - **What it did:** a 142 MB file named `.a.ppm.….saving~` was still there after three more saves,
     each of which succeeded without a word. With twelve saves killed at once, the next save left
     eleven such files, 1.5 GB in all. No picture is lost, only disk space. When a save that's running
     alone is killed, the next one does remove its file.

### For the owner to decide
1. **An old date is read as Gregorian, and only NOTES.md says so.** History books give dates before
   1582 in the Julian calendar. `night 1504-02-29`, the date they give for Columbus's lunar eclipse,
   prints a Waxing Crescent, 17.2% lit. The Full Moon is at `1504-03-10`.
2. **North is up even for a southern zone, and the page doesn't say so.** With
   `--zone Australia/Sydney`, January 2027's first quarter is lit on the right, and a member there sees
   it lit on the left. README.md gives the rule, but someone who only sees the wall won't know it.
3. **`--zone EST` has no summer time.** `calendar 2027-07 --zone EST` puts the full moon at 10:45,
   when New York's clocks show 11:45. That's IANA's meaning of the name. The line shows -05:00, but a
   page gives the time without it.
4. **At `--size 65535`, Chromium shrinks a page's larger lettering.** The title and the days' numbers
   come out about as small as the percentages. At 8,000 the page looks as it should.

### What was tried
- 238 SVGs in Chromium, against the formula: hairline crescents, elongations within 0.00001° of a
  quarter, slanted limbs, and sizes from 1 to 65,535. The lit share is at worst 0.64 of a row out.
- Lettering's real widths in Chromium, in two fonts, since the tests only estimate a page's and skip a
  caption's. It fits its cell at sizes from 20 to 5,000, with the longest labels. At 1 and 5 Chromium's
  measures overrun, but ordinary pages and a strip were clean when enlarged.
- 30,000 moments from 1950 to 2080, against a separate model of the orbits, written from memory. The
  percentage is within 0.12, and the SVG's limb within 0.1° when 30° or more from new and full.
- Names against percentages at 480,000 moments from year 0 to 9999. Quarters are 26% to 75% lit, and
  a Full Moon at least 91.9%, which is about what NOTES.md says.
- 500 pages with random months, zones, offsets and options. Each PPM is `month`'s cells under the right
  weekdays, each SVG has its days' percentages and events, and `night` repeats every printed name.
- 1,200 command lines on builds from before `calendar` and before `--earthshine`. The lines and files
  are byte for byte the same as today's.
- Every zone, every half hour around its changes from 1800 to 1970 and in sample years up to 9998,
  against Python's 2025b. Chromium's zones agree with the program on the last review's Tijuana and
  Morocco, and on the five Canadian zones tried. Some old names, such as Iceland, differ before 1970.
  **Cuba is still unconfirmed:** the program keeps Havana at -04:00 from 2026-11-01 to 2027-03-13, and
  Python, Node and Chromium all differ from it that winter.
- Saving under `nohup` with SIGHUP, while paused, into a folder that's then moved or removed, over a
  hard link, and beside files named like unfinished ones. None of the user's own files was touched.
- Times with seconds, odd spellings of offsets and angles, options out of order, a full or closed
  output, and long lists: 30,000 nights as an SVG and 3,650 as a PPM each took about a second.
