#!/bin/sh
# Runs scripts that are far longer than a person would write, as another program might make them.
set -eu

# Commits the file `script`, which has to write the number $1 to [answer]. Each of these takes
# about a second, and would take many minutes if its time grew with the square of its length.
expect_answer() {
  rm -rf db
  "$PROGRAM" db init
  timeout 40 "$PROGRAM" db begin long script > /dev/null
  timeout 40 "$PROGRAM" db commit long > /dev/null
  [ "$("$PROGRAM" db get answer)" -eq "$1" ]
}

# Prints a line $1 times, with its number in place of each &.
lines() { seq "$1" | sed "s|.*|$2|"; }

# A formula that doesn't nest can be of any length.
{ echo '[answer] = 0'; lines 3000000 '+ 1'; } > script
expect_answer 3000000

# Many variables and many branches don't multiply each other's cost.
lines 200000 'v& = &  if v& { [answer] = v& }' > script
expect_answer 200000

# Nor does anything else that the parser keeps track of.
lines 200000 'v& = &  for i in 1 to 1 { w& = v&  [answer] = w& }' > script
expect_answer 200000

lines 200000 'if 1 { v& = & } else { v& = 0 }  [answer] = v&' > script
expect_answer 200000

{ echo '[answer] = 0'; lines 500000 '+ (not exists [size/&])'; } > script
expect_answer 500000

{ lines 500000 'v& = 1'; echo '[answer] = 0'; lines 500000 '+ v&'; } > script
expect_answer 500000
