#!/bin/sh
# Runs the built program on exact repeats, at their real size.
set -eu

"$PROGRAM" run a+7B b-AC a-DA a-EC b-CF b+7G a-D. > printed
diff - printed <<'END'
  A  a+7B  add 7 to a and go to B
  B  b-AC  take 1 from b and go to A, or if it's 0, go to C
  C  a-DA  take 1 from a and go to D, or if it's 0, go to A
  D  a-EC  take 1 from a and go to E, or if it's 0, go to C
  E  b-CF  take 1 from b and go to C, or if it's 0, go to F
  F  b+7G  add 7 to b and go to G
  G  a-D.  take 1 from a and go to D, or if it's 0, stop

It never stops: it repeats every 280 steps from step 0, at A with a = 0, b = 0, c = 0, d = 0.

The run took 10,000,000 moves, with 967,741 leaps.
Longest leap: 75 steps from step 203, in 3 rounds of loops nested 2 deep
  at D, if a >= 16 and b = 0, a round of 25 steps gives a -16
END

"$PROGRAM" hunt 7 --list 2 > printed
diff - printed <<'END'
Programs of up to 7 lines, in which each add gives 7:

lines   candidates        stop     endless  undecided                 most steps  taken by
    1            4           2           2          0                          1  a+7.
    2           28          10          18          0                          9  a+7B a-B.
    3          282          78         204          0                         17  a+7B a+7C a-C.
    4        4,168         934       3,234          0                        130  a+7B b+7C a-BD b-C.
    5       89,920      16,828      73,092          0                 33,567,114  a+7B b-EC a-DE b+7C b-A.
    6    2,746,450     438,941   2,307,496         13        119,006,704,326,358  a+7B b-FC a-DE b+7C b-A. b-EB
    7  112,946,977  15,691,349  97,250,234      5,394  4,884,476,142,023,628,090  a+7B b-DC c-ED b-GE b+7F a-C. c+7A
  all  115,787,829  16,148,142  99,634,280      5,407

The champion is the slowest program that's known to stop:

  A  a+7B  add 7 to a and go to B
  B  b-DC  take 1 from b and go to D, or if it's 0, go to C
  C  c-ED  take 1 from c and go to E, or if it's 0, go to D
  D  b-GE  take 1 from b and go to G, or if it's 0, go to E
  E  b+7F  add 7 to b and go to F
  F  a-C.  take 1 from a and go to C, or if it's 0, stop
  G  c+7A  add 7 to c and go to A

It stops after 4,884,476,142,023,628,090 steps, with a = 0, b = 9,182,815,147,004,420,796, c = 0, d = 0.

The run took 272 moves, with 26 leaps.
Longest leap: 3,935,492,205,859,037,481 steps from step 948,983,936,164,590,607, in 1,311,830,735,286,345,827 rounds
  at E, if a >= 1 and c >= 1, a round of 3 steps gives a -1, b +7, c -1

Undecided: 5,407 candidates. One of those, or a program that extends one, may yet run longer and stop.
  a+7B b+7C c-AD a-EB b-F. c+7D  (its numbers were about to outgrow 64 bits)
  a+7B b+7C c-AD a-EB c+7F b-D.  (its numbers were about to outgrow 64 bits)
  and 5,405 more
END

"$PROGRAM" hunt 6 --gain 17 --list 1 > printed
diff - printed <<'END'
Programs of up to 6 lines, in which each add gives 17:

lines  candidates     stop    endless  undecided               most steps  taken by
    1           4        2          2          0                        1  a+17.
    2          28       10         18          0                       19  a+17B a-B.
    3         282       78        204          0                       37  a+17B a+17C a-C.
    4       4,168      934      3,234          0                      650  a+17B b+17C a-BD b-C.
    5      89,930   16,830     73,100          0       29,760,990,944,949  a+17B b-EC a-DE b+17C b-A.
    6   2,748,454  439,273  2,309,132         49  162,889,332,495,049,643  a+17B b-AC a-D. a-EB a-FD b+17C
  all   2,842,866  457,127  2,385,690         49

The champion is the slowest program that's known to stop:

  A  a+17B  add 17 to a and go to B
  B  b-AC   take 1 from b and go to A, or if it's 0, go to C
  C  a-D.   take 1 from a and go to D, or if it's 0, stop
  D  a-EB   take 1 from a and go to E, or if it's 0, go to B
  E  a-FD   take 1 from a and go to F, or if it's 0, go to D
  F  b+17C  add 17 to b and go to C

It stops after 162,889,332,495,049,643 steps, with a = 0, b = 629,545,258,021,407,947, c = 0, d = 0.

The run took 156 moves, with 17 leaps.
Longest leap: 148,128,296,005,037,164 steps from step 14,761,036,490,012,478, in 37,032,074,001,259,291 rounds
  at C, if a >= 3, a round of 4 steps gives a -3, b +17

Undecided: 49 candidates. One of those, or a program that extends one, may yet run longer and stop.
  a+17B a-CD b+17B b-E. b-FC a+17D  (its numbers were about to outgrow 64 bits)
  and 48 more
END
