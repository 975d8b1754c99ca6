#!/bin/sh
# Drives the built program, $PROGRAM, on a real disk. It runs in an empty folder.
set -eu

"$PROGRAM" db init

# Twenty testers store a correction at once, and none is lost.
for size in $(seq 20); do
  "$PROGRAM" db set "body/$size" "$size" &
  echo "body/$size = $size" >> expected
done
wait
"$PROGRAM" db list | diff expected -
