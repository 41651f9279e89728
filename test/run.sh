#!/bin/sh
# Tests the output and exit codes of the built program, $PROGRAM. It runs in an empty folder.
set -eu

printf 'x,y\n0,0\n3,0\n6,0\n' > line.csv
"$PROGRAM" line.csv > out 2> err
grep -qF '"points":[[0,0],[2,0],[4,0],[6,0]]' out
grep -qx 'handles saved: 0' err

code=0
printf 'x,y\n\377,0\n' | "$PROGRAM" > out 2> err || code=$?
test "$code" = 2
test ! -s out
grep -qF "isn't UTF-8" err
