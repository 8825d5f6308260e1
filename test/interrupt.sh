#!/bin/sh
# Presses Ctrl-C while the built program, $PROGRAM, is saving. It runs in an empty folder.
set -eu

mkdir pictures
echo old > pictures/moon.ppm

# A shell makes a background job ignore Ctrl-C, but `timeout` passes it on.
timeout --foreground 60 "$PROGRAM" elongation 130 --size 20000 --out pictures/moon.ppm > lines &
job=$!
while [ "$(ls -A pictures)" = moon.ppm ] && kill -0 $job; do sleep 0.02; done
kill -INT $job

status=0
wait $job || status=$?
test $status -eq 130
test ! -s lines
echo moon.ppm > expected
ls -A pictures | diff expected -
test "$(head -c 20 pictures/moon.ppm)" = old
