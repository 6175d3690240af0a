#!/bin/sh
# Runs the built program at its real size, and checks its champions with a stepper in awk.
set -eu

expect_text() {
  grep -qF -- "$2" "$1" || { echo "expected '$2' in $1, but got: $(cat "$1")"; exit 1; }
}

# Prints how many steps a program takes to stop.
single_step() {
  echo "$1" | awk '{
    for (i = 1; i <= NF; i++) {
      line = substr("ABCDEFGHIJKLMNOPQRSTUVWXYZ", i, 1)
      counter[line] = substr($i, 1, 1)
      last[line] = substr($i, length($i))
      if (substr($i, 2, 1) == "+") amount[line] = substr($i, 3, length($i) - 3) + 0
      else taken[line] = substr($i, 3, 1)
    }
    for (at = "A"; at != "."; steps++) {
      name = counter[at]
      if (at in amount) { value[name] += amount[at]; at = last[at] }
      else if (value[name] > 0) { value[name]--; at = taken[at] }
      else at = last[at]
    }
    printf "%d\n", steps
  }'
}

# Checks the row of a hunt's table for programs of a given length.
expect_champion() {
  row=$(grep "^ *$2  " "$1" | tr -d ,)
  claimed=$(echo "$row" | awk '{ print $6 }')
  stepped=$(single_step "$(echo "$row" | sed 's/^[ 0-9]*//')")
  [ "$claimed" = "$3" ] && [ "$stepped" = "$3" ] ||
    { echo "expected $3 steps, but the hunt gave $claimed and single steps $stepped"; exit 1; }
}

# Nearly three million candidates take well under a second. This allows for a much slower machine.
started=$(date +%s)
"$PROGRAM" hunt 6 > sevens
[ $(($(date +%s) - started)) -le 30 ] || { echo "the hunt was too slow"; exit 1; }
expect_text sevens 'all   2,840,852  456,793  2,384,046         13'
expect_text sevens 'It stops after 119,006,704,326,358 steps'
expect_champion sevens 4 130

# These are the results of running every candidate from its start, as src/plain_hunt.tests does.
"$PROGRAM" hunt 7 > longest
expect_text longest 'all  115,787,829  16,148,142  99,634,280      5,407'
expect_text longest '4,884,476,142,023,628,090  a+7B b-DC c-ED b-GE b+7F a-C. c+7A'
expect_text longest '  a+7B b-FC b+7D a-E. c-CA c+7A  (its numbers were about to outgrow 64 bits)'

"$PROGRAM" hunt 6 --gain 17 > seventeens
expect_text seventeens 'all   2,842,866  457,127  2,385,690         49'

# With a gain of 1 this is the classic register machine, whose record for six lines is 49.
"$PROGRAM" hunt 6 --gain 1 > ones
expect_champion ones 6 49

"$PROGRAM" hunt 6 --gain 3 > threes
expect_champion threes 5 2605
expect_champion threes 6 23501

# The largest gain overflows almost at once, and that has to be reported.
"$PROGRAM" hunt 5 --gain 9223372036854775807 > largest
expect_text largest 'its numbers were about to outgrow 64 bits'

"$PROGRAM" demo collatz > collatz
expect_text collatz 'd = 949.'
