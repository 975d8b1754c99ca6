#!/bin/sh
# Refreshes a chain of 100 calculations, each of which adds one measurement to the rows of the one
# that's named after it. That takes a second or two, and would take minutes if each were worked out
# again for every one that comes before it in the chain.
set -eu

"$PROGRAM" db init
"$PROGRAM" db set rows 1
"$PROGRAM" db set 200/1 0
"$PROGRAM" db set ease 1
for n in $(seq 199 -1 100); do
  echo "for r in 1 to [rows] { [$n/{r}] = [$((n + 1))/{r}] + [ease] }" > script
  "$PROGRAM" db begin "c$n" script > /dev/null
  "$PROGRAM" db keep "c$n" > /dev/null
done

{ echo 'rows = 10000'; seq 10000 | sed 's|.*|200/& = &|'; } > rows
"$PROGRAM" db load rows
timeout 60 "$PROGRAM" db refresh > /dev/null
"$PROGRAM" db set ease 2
timeout 60 "$PROGRAM" db refresh > report
[ "$(grep -c ': 2 reused, 10000 rerun, 0 new, 0 dropped, 10,000 writes' report)" -eq 100 ]
[ "$("$PROGRAM" db get 100/10000)" -eq 10200 ]
