#!/bin/sh
# Kills a save that began while another of the same name was running. $PROGRAM is the built
# program, and this runs in an empty folder.
set -eu

mkdir pictures
"$PROGRAM" elongation 130 --size 10000 --out pictures/a.ppm > /dev/null &
first=$!
while [ -z "$(ls -A pictures)" ] && kill -0 $first; do sleep 0.02; done

# The first is paused, so that the two overlap on a machine of any speed.
kill -STOP $first
timeout -s KILL 1 "$PROGRAM" elongation 140 --size 20000 --out pictures/a.ppm > /dev/null || true
kill -CONT $first
wait $first
test "$(wc -c < pictures/a.ppm)" -eq $((19 + 12000 * 12000 * 3))

"$PROGRAM" elongation 90 --out pictures/a.ppm > /dev/null
echo a.ppm > expected
ls -A pictures | diff expected -
