#!/bin/sh
# Repairs a table of 100,000 sizes, which is half a million steps, and compares it with what awk
# works out from the corrected measurements.
set -eu

sizes=100000
cat > script <<'END'
for size in 1 to [sizes] {
  stitches = round_up([bust/{size}] * 22 / 100, 8)
  [table/{size}/cast_on] = stitches
  if stitches > 256 { [table/{size}/dart] = stitches / 20 } else { [table/{size}/plain] = 1 }
  half = stitches / 2
}
END
awk -v n=$sizes 'BEGIN {
  print "sizes = " n
  for (size = 1; size <= n; size++) print "bust/" size " = " 800 + size % 600
}' > measurements
awk -v n=$sizes 'BEGIN {
  for (size = 100; size <= n; size += 100) print "bust/" size " = " 800 + (size + 301) % 600
}' > corrections

"$PROGRAM" db init
"$PROGRAM" db load measurements
"$PROGRAM" db begin sweater script
"$PROGRAM" db load corrections
[ "$("$PROGRAM" db steps sweater | wc -l)" -eq $((sizes * 5 + 2)) ]
"$PROGRAM" db commit sweater > report

"$PROGRAM" db list bust | awk '{
  split($1, key, "/")
  stitches = int((int($3 * 22 / 100) + 7) / 8) * 8
  print "table/" key[2] "/cast_on = " stitches
  if (stitches > 256) print "table/" key[2] "/dart = " int(stitches / 20)
  else print "table/" key[2] "/plain = 1"
}' > expected
"$PROGRAM" db list table | cmp expected -

# Only the corrected sizes, which end in 00, had anything worked out again.
[ "$(grep -c '^rerun   line 2,' report)" -eq $((sizes / 100)) ]
[ "$(grep -E '^(rerun|new|dropped) ' report | grep -cvE 'size [0-9]+00:')" -eq 0 ]

# The same table is kept. Then the largest tenth of the sizes goes, and the corrections are undone.
"$PROGRAM" db begin sweater script > /dev/null
"$PROGRAM" db keep sweater > /dev/null
[ "$("$PROGRAM" db check)" = 'sweater current' ]
"$PROGRAM" db load measurements
"$PROGRAM" db set sizes $((sizes * 9 / 10))
[ "$("$PROGRAM" db check)" = 'sweater stale' ]
"$PROGRAM" db refresh sweater > report
[ "$("$PROGRAM" db check)" = 'sweater current' ]
[ "$(grep -c '^rerun   line 2,' report)" -eq $((sizes * 9 / 1000)) ]

# It leaves just what a commit to a new store does.
"$PROGRAM" new init
"$PROGRAM" new load measurements
"$PROGRAM" new set sizes $((sizes * 9 / 10))
"$PROGRAM" new begin sweater script > /dev/null
"$PROGRAM" new commit sweater > /dev/null
"$PROGRAM" new list > expected
"$PROGRAM" db list | cmp expected -

# A total of the table sorts before it. One refresh brings back the sizes, and adds them all up.
echo 'sum = 0  for size in 1 to [sizes] { sum = sum + [table/{size}/cast_on] }  [sum] = sum' > script
"$PROGRAM" db begin all script > /dev/null
"$PROGRAM" db keep all > /dev/null
"$PROGRAM" db set sizes $sizes
"$PROGRAM" db refresh > report
[ "$(cut -d: -f1 report | paste -sd " ")" = 'refreshed all refreshed sweater' ]
[ "$("$PROGRAM" db check | paste -sd " ")" = 'all current sweater current' ]
total=$("$PROGRAM" db list table | awk '/cast_on/ { sum += $3 } END { print sum }')
[ "$("$PROGRAM" db get sum)" -eq "$total" ]

# The catalog is all that a set or a get reads, and a million kept steps don't make it larger.
echo 'for row in 1 to 1000000 { stitches = row * 2 }' > script
"$PROGRAM" small init
"$PROGRAM" small begin rows script > /dev/null
"$PROGRAM" small keep rows > /dev/null
[ "$(wc -c < small/catalog)" -lt 100 ]
