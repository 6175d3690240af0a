#!/bin/sh
# Runs the whole hunt of seven lines, and compares it with the two halves that --from gives.
set -eu
. "$(dirname "$0")/helpers.sh"

# Adds up the counts of the seven-line rows in some reports.
counts() {
  cat "$@" | tr -d , | awk '$1 == 7 { for (i = 2; i <= 5; i++) sum[i] += $i }
    END { printf "%d %d %d %d\n", sum[2], sum[3], sum[4], sum[5] }'
}

undecided() { grep -hE '  \((the budget|its numbers) ' "$@" | sort; }

# These are the results of running every candidate from its start, as src/plain_hunt.tests does.
"$PROGRAM" hunt 7 --list 10000 > whole
cat > beginning <<'END'
Programs of up to 7 lines, in which each add gives 7:

lines   candidates        stop     endless  undecided                 most steps  taken by
    1            4           2           2          0                          1  a+7.
    2           28          10          18          0                          9  a+7B a-B.
    3          282          78         204          0                         17  a+7B a+7C a-C.
    4        4,168         934       3,234          0                        130  a+7B b+7C a-BD b-C.
    5       89,920      16,828      73,092          0                 33,567,114  a+7B b-EC a-DE b+7C b-A.
    6    2,746,450     438,941   2,307,496         13        119,006,704,326,358  a+7B b-FC a-DE b+7C b-A. b-EB
    7  112,946,977  15,691,349  97,250,234      5,394  4,884,476,142,023,628,090  a+7B b-DC c-ED b-GE b+7F a-C. c+7A
  all  115,787,829  16,148,142  99,634,280      5,407

The champion is the slowest program that's known to stop:

  A  a+7B  add 7 to a and go to B
  B  b-DC  take 1 from b and go to D, or if it's 0, go to C
  C  c-ED  take 1 from c and go to E, or if it's 0, go to D
  D  b-GE  take 1 from b and go to G, or if it's 0, go to E
  E  b+7F  add 7 to b and go to F
  F  a-C.  take 1 from a and go to C, or if it's 0, stop
  G  c+7A  add 7 to c and go to A

It stops after 4,884,476,142,023,628,090 steps, with a = 0, b = 9,182,815,147,004,420,796, c = 0, d = 0.

The run took 272 moves, with 26 leaps.
Longest leap: 3,935,492,205,859,037,481 steps from step 948,983,936,164,590,607, in 1,311,830,735,286,345,827 rounds
  at E, if a >= 1 and c >= 1, a round of 3 steps gives a -1, b +7, c -1

Undecided: 5,407 candidates. One of those, or a program that extends one, may yet run longer and stop.
  a+7B b+7C c-AD a-EB b-F. c+7D  (its numbers were about to outgrow 64 bits)
  a+7B b+7C c-AD a-EB c+7F b-D.  (its numbers were about to outgrow 64 bits)
  a+7B b+7C c-AD c+7E a-FB b-D.  (its numbers were about to outgrow 64 bits)
  a+7B b-FC a-D. b+7E c-CA c+7A  (its numbers were about to outgrow 64 bits)
  a+7B b-FC b+7D a-E. c-CA c+7A  (its numbers were about to outgrow 64 bits)
END
head -n "$(wc -l < beginning)" whole | diff beginning -
undecided whole > listed
[ "$(wc -l < listed)" -eq 5407 ]

# Every program begins with an add or a subtraction, so these two make up the whole hunt.
"$PROGRAM" hunt 7 --list 10000 --from d+7. > adding
"$PROGRAM" hunt 7 --list 10000 --from c-A. > subtracting
[ "$(counts adding subtracting)" = "$(counts whole)" ] ||
  { echo "the parts count $(counts adding subtracting), and the whole $(counts whole)"; exit 1; }
undecided adding subtracting | diff listed -

# The half that begins with an add has the same champion as the whole.
expect_text adding "$(awk '$1 == 7 { print substr($0, index($0, $6)) }' beginning)"
