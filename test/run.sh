#!/bin/sh
# Tries the built program, $PROGRAM. It runs in an empty folder.
set -eu

"$PROGRAM" elongation 90 > lines
echo 'elongation 90: First Quarter, 50.0% lit, 7.3 days old' | diff - lines

"$PROGRAM" --help | grep -q usage
