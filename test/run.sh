#!/bin/sh
# Drives the built program, $PROGRAM, on a real disk. It runs in an empty folder.
set -eu

"$PROGRAM" db init

# Twenty testers store a correction at once, and none is lost.
for size in $(seq 20); do
  "$PROGRAM" db set "body/$size" "$size" &
  echo "body/$size = $size" >> expected
done
wait
"$PROGRAM" db list | diff expected -

# Twenty transactions read the same tally, and commit at once while the tester goes on correcting.
# Each has to be repaired for those before it, and no correction may be undone.
echo '[tally] = [tally] + 1' > script
"$PROGRAM" db set tally 0
for n in $(seq 20); do "$PROGRAM" db begin "add-$n" script > /dev/null; done
for n in $(seq 20); do
  "$PROGRAM" db commit "add-$n" > "report-$n" &
  "$PROGRAM" db set "body/$n" "-$n" &
done
wait
[ "$("$PROGRAM" db get tally)" -eq 20 ]
[ "$(cat report-* | grep -c '^reused')" -eq 1 ]
sed 's/= /= -/' expected > corrected
"$PROGRAM" db list body | diff corrected -
[ -z "$(ls db/transactions)" ]

# The tester corrects twenty sizes while two calculations are refreshed again and again. None of her
# corrections is lost, and the total is never stored without the rows that it adds up.
echo 'for n in 1 to 20 { [row/{n}] = [body/{n}] }' > rows
echo 'sum = 0  for n in 1 to 20 { sum = sum + [row/{n}] }  [row/total] = -sum' > all
for name in rows all; do
  "$PROGRAM" db begin $name $name > /dev/null
  "$PROGRAM" db keep $name > /dev/null
done
for n in $(seq 20); do
  "$PROGRAM" db refresh > "report-$n" &
  "$PROGRAM" db set "body/$n" "$n" &
  [ "$("$PROGRAM" db list row | awk '{ sum += $3 } END { print sum }')" -eq 0 ]
done
wait
[ "$(cat report-* | grep -c '^refreshed')" -eq 40 ]
"$PROGRAM" db list body | diff expected -
"$PROGRAM" db refresh > /dev/null
[ "$("$PROGRAM" db get row/total)" -eq -210 ]

# A commit whose list can't be printed is still stored, and its exit code says so.
if [ -w /dev/full ]; then
  "$PROGRAM" db begin last script > /dev/null
  code=0
  "$PROGRAM" db commit last > /dev/full 2> message || code=$?
  [ "$code" -eq 3 ]
  grep -q 'was carried out' message
  [ "$("$PROGRAM" db get tally)" -eq 21 ]
fi
