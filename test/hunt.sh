#!/bin/sh
# Runs hunts of up to six lines at several gains, and checks champions with a stepper in awk.
set -eu
. "$(dirname "$0")/helpers.sh"

# Prints how many steps a program takes to stop.
single_step() {
  echo "$1" | awk '{
    for (i = 1; i <= NF; i++) {
      line = substr("ABCDEFGHIJKLMNOPQRSTUVWXYZ", i, 1)
      counter[line] = substr($i, 1, 1)
      last[line] = substr($i, length($i))
      if (substr($i, 2, 1) == "+") amount[line] = substr($i, 3, length($i) - 3) + 0
      else taken[line] = substr($i, 3, 1)
    }
    for (at = "A"; at != "."; steps++) {
      name = counter[at]
      if (at in amount) { value[name] += amount[at]; at = last[at] }
      else if (value[name] > 0) { value[name]--; at = taken[at] }
      else at = last[at]
    }
    printf "%d\n", steps
  }'
}

# Checks the row of a hunt's table for programs of a given length.
expect_champion() {
  row=$(grep "^ *$2  " "$1" | tr -d ,)
  claimed=$(echo "$row" | awk '{ print $6 }')
  stepped=$(single_step "$(echo "$row" | sed 's/^[ 0-9]*//')")
  [ "$claimed" = "$3" ] && [ "$stepped" = "$3" ] ||
    { echo "expected $3 steps, but the hunt gave $claimed and single steps $stepped"; exit 1; }
}

# Nearly three million candidates take well under a second. This allows for a much slower machine.
started=$(date +%s)
"$PROGRAM" hunt 6 > sevens
[ $(($(date +%s) - started)) -le 30 ] || { echo "the hunt was too slow"; exit 1; }
expect_text sevens 'all   2,840,852  456,793  2,384,046         13'
expect_text sevens 'It stops after 119,006,704,326,358 steps'
expect_champion sevens 4 130

"$PROGRAM" hunt 6 --gain 17 --list 1 > seventeens
diff - seventeens <<'END'
Programs of up to 6 lines, in which each add gives 17:

lines  candidates     stop    endless  undecided               most steps  taken by
    1           4        2          2          0                        1  a+17.
    2          28       10         18          0                       19  a+17B a-B.
    3         282       78        204          0                       37  a+17B a+17C a-C.
    4       4,168      934      3,234          0                      650  a+17B b+17C a-BD b-C.
    5      89,930   16,830     73,100          0       29,760,990,944,949  a+17B b-EC a-DE b+17C b-A.
    6   2,748,454  439,273  2,309,132         49  162,889,332,495,049,643  a+17B b-AC a-D. a-EB a-FD b+17C
  all   2,842,866  457,127  2,385,690         49

The champion is the slowest program that's known to stop:

  A  a+17B  add 17 to a and go to B
  B  b-AC   take 1 from b and go to A, or if it's 0, go to C
  C  a-D.   take 1 from a and go to D, or if it's 0, stop
  D  a-EB   take 1 from a and go to E, or if it's 0, go to B
  E  a-FD   take 1 from a and go to F, or if it's 0, go to D
  F  b+17C  add 17 to b and go to C

It stops after 162,889,332,495,049,643 steps, with a = 0, b = 629,545,258,021,407,947, c = 0, d = 0.

The run took 156 moves, with 17 leaps.
Longest leap: 148,128,296,005,037,164 steps from step 14,761,036,490,012,478, in 37,032,074,001,259,291 rounds
  at C, if a >= 3, a round of 4 steps gives a -3, b +17

Undecided: 49 candidates. One of those, or a program that extends one, may yet run longer and stop.
  a+17B a-CD b+17B b-E. b-FC a+17D  (its numbers were about to outgrow 64 bits)
  and 48 more
END

# With a gain of 1 this is the classic register machine, whose record for six lines is 49.
"$PROGRAM" hunt 6 --gain 1 > ones
expect_champion ones 6 49

"$PROGRAM" hunt 6 --gain 3 > threes
expect_champion threes 5 2605
expect_champion threes 6 23501

# The largest gain overflows almost at once, and that has to be reported.
"$PROGRAM" hunt 5 --gain 9223372036854775807 > largest
expect_text largest 'its numbers were about to outgrow 64 bits'
