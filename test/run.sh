#!/bin/sh
# Tries the built program, $PROGRAM. It runs in an empty folder.
set -eu

"$PROGRAM" elongation 90 > lines
echo 'elongation 90: First Quarter, 50.0% lit, 7.3 days old' | diff - lines

"$PROGRAM" --help | grep -q usage

# A poster: 4,800 pixels square, after a header of 17 bytes.
"$PROGRAM" elongation 130 --limb 300 --size 4000 --out poster.ppm > /dev/null
test "$(wc -c < poster.ppm)" -eq $((17 + 4800 * 4800 * 3))
rm poster.ppm

"$PROGRAM" month 2027-01 --out month.ppm > lines
test "$(wc -l < lines)" -eq 31
test "$(head -n 2 month.ppm | tail -n 1)" = '4464 144'

"$PROGRAM" month 2027-01 --out month.svg | diff lines -
test "$(grep -c '<path ' month.svg)" -eq 31
