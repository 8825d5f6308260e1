#!/bin/sh
# Tries the built program, $PROGRAM. It runs in an empty folder.
set -eu

"$PROGRAM" elongation 90 > lines
echo 'elongation 90: First Quarter, 50.0% lit, 7.3 days old' | diff - lines

"$PROGRAM" --help | grep -q usage
"$PROGRAM" --help | grep -q -e '--earthshine TIMES'
"$PROGRAM" night --help | grep -q "by default --at's offset, or UTC"

# A poster: 4,800 pixels square, after a header of 17 bytes.
"$PROGRAM" elongation 130 --limb 300 --size 4000 --out poster.ppm > /dev/null
test "$(wc -c < poster.ppm)" -eq $((17 + 4800 * 4800 * 3))
rm poster.ppm

"$PROGRAM" month 2027-01 --out month.ppm > lines
test "$(wc -l < lines)" -eq 31
test "$(head -n 2 month.ppm | tail -n 1)" = '4464 144'

"$PROGRAM" month 2027-01 --out month.svg | diff lines -
test "$(grep -c '<path ' month.svg)" -eq 31

# The largest size, as an SVG, since its PPM would take 18 GB. The radius times cos 60 is 16,383.75.
"$PROGRAM" elongation 60 --size 65535 --out largest.svg > /dev/null
grep -q ' A 16383.75 32767.5 0 0 0 0 -32767.5 Z' largest.svg

# With the most earthshine too, which stops at the limb's blue.
"$PROGRAM" elongation 60 --size 65535 --earthshine 20 --out largest.svg > /dev/null
grep -q '<circle r="32767.5" fill="#717d98"/>' largest.svg

# A page, whose zone owes nothing to the machine's own settings.
TZ=Asia/Tokyo TZDIR=/nowhere "$PROGRAM" calendar 2027-03 --zone America/New_York -o page.ppm > lines
test "$(sed -n 3p lines)" = '2027-03-22 06:43-04:00: Full Moon'
test "$(wc -c < page.ppm)" -eq $((16 + 1008 * 720 * 3))

"$PROGRAM" calendar 9999-12 --zone Pacific/Kiritimati --size 65535 --out largest.svg > /dev/null
test "$(grep -c '<circle r="32767.5"' largest.svg)" -eq 31

# A device takes an SVG, which is written whole, but not a PPM, which is written in pieces.
ln -s /dev/null null.svg
ln -s /dev/null null.ppm
"$PROGRAM" elongation 90 --out null.svg > /dev/null
"$PROGRAM" elongation 90 --out null.ppm 2>&1 | grep -q "it's a pipe or a device"
