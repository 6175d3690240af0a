#!/bin/sh
# Runs single programs that take many moves, at the default budget.
set -eu
. "$(dirname "$0")/helpers.sh"

# This uses up the whole budget before its repeat is looked for.
"$PROGRAM" run a+7B b-AC a-DA a-EC b-CF b+7G a-D. > printed
diff - printed <<'END'
  A  a+7B  add 7 to a and go to B
  B  b-AC  take 1 from b and go to A, or if it's 0, go to C
  C  a-DA  take 1 from a and go to D, or if it's 0, go to A
  D  a-EC  take 1 from a and go to E, or if it's 0, go to C
  E  b-CF  take 1 from b and go to C, or if it's 0, go to F
  F  b+7G  add 7 to b and go to G
  G  a-D.  take 1 from a and go to D, or if it's 0, stop

It never stops: it repeats every 280 steps from step 0, at A with a = 0, b = 0, c = 0, d = 0.

The run took 10,000,000 moves, with 967,741 leaps.
Longest leap: 75 steps from step 203, in 3 rounds of loops nested 2 deep
  at D, if a >= 16 and b = 0, a round of 25 steps gives a -16
END

"$PROGRAM" demo collatz > collatz
expect_text collatz 'd = 949.'
