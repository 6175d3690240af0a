#!/bin/sh
# Runs the built program past 64 bits, at its real size.
set -eu
. "$(dirname "$0")/helpers.sh"

"$PROGRAM" hunt 7 --digits 100 > record
expect_text record 'all  115,790,510  16,148,525  99,637,024      4,961'
expect_text record '534794...870749 (67 digits)  a-DB a+7C b-BD b+7E c-AF c+7G a-E.'
expect_text record '(its numbers were about to outgrow 100 digits)'
expect_text record '  and 4,956 more'

# This multiplies a by 10, as many times as c starts with.
powers='a+1C c-D. a-EF b+10D b-GC a+1F'
"$PROGRAM" run c+9999B $powers --digits 10000 > most
expect_text most "steps, with a = 1$(printf ',000%.0s' $(seq 3333)), b = 0, c = 0, d = 0."
expect_text most 'It stops after '
expect_text most 'in 100000...000000 (10,000 digits) rounds'
"$PROGRAM" run c+10000B $powers --digits 10000 > too_many
expect_text too_many 'its numbers were about to outgrow 10,000 digits'

"$PROGRAM" hunt 6 --gain 20 --digits 100 --list 2 > hunted
diff - hunted <<'END'
Programs of up to 6 lines, in which each add gives 20:

lines  candidates     stop    endless  undecided                   most steps  taken by
    1           4        2          2          0                            1  a+20.
    2          28       10         18          0                           22  a+20B a-B.
    3         282       78        204          0                           43  a+20B a+20C a-C.
    4       4,128      924      3,204          0                          884  a+20B b+20C a-BD b-C.
    5      87,419   16,339     71,080          0                        1,763  a+20B a+20C a-D. b-CE b+20B
    6   2,608,202  416,428  2,191,761         13  487318...617746 (54 digits)  a+20B b+20C c-BD c+20E b-DF a-B.
  all   2,700,063  433,781  2,266,269         13

The champion is the slowest program that's known to stop:

  A  a+20B  add 20 to a and go to B
  B  b+20C  add 20 to b and go to C
  C  c-BD   take 1 from c and go to B, or if it's 0, go to D
  D  c+20E  add 20 to c and go to E
  E  b-DF   take 1 from b and go to D, or if it's 0, go to F
  F  a-B.   take 1 from a and go to B, or if it's 0, stop

It stops after 487,318,172,975,512,465,373,961,218,836,565,096,952,908,587,257,617,746 steps, with a = 0, b = 0, c = 4,629,522,643,267,368,421,052,631,578,947,368,421,052,631,578,947,368,420, d = 0.

The run took 311 moves, with 41 leaps.
Longest leap: 462952...736840 (54 digits) steps from step 243659...880903 (53 digits), in 231476...368420 (54 digits) rounds
  at D, if b >= 1, a round of 2 steps gives b -1, c +20

Undecided: 13 candidates. One of those, or a program that extends one, may yet run longer and stop.
  a+20B b+20C c-AD a-EB b-F. c+20D  (its numbers were about to outgrow 100 digits)
  a+20B b+20C c-AD a-EB c+20F b-D.  (its numbers were about to outgrow 100 digits)
  and 11 more
END

"$PROGRAM" hunt 6 --gain 10 --digits 21 --list 0 > hunted
diff - hunted <<'END'
Programs of up to 6 lines, in which each add gives 10:

lines  candidates     stop    endless  undecided                   most steps  taken by
    1           4        2          2          0                            1  a+10.
    2          28       10         18          0                           12  a+10B a-B.
    3         282       78        204          0                           23  a+10B a+10C a-C.
    4       4,128      924      3,204          0                          244  a+10B b+10C a-BD b-C.
    5      87,409   16,337     71,072          0                          483  a+10B a+10C a-D. b-CE b+10B
    6   2,608,718  416,516  2,192,175         27  303,582,739,842,378,186,128  a-FB a-AC b-ED b+10B a+10C a-D.
  all   2,700,569  433,867  2,266,675         27

The champion is the slowest program that's known to stop:

  A  a-FB   take 1 from a and go to F, or if it's 0, go to B
  B  a-AC   take 1 from a and go to A, or if it's 0, go to C
  C  b-ED   take 1 from b and go to E, or if it's 0, go to D
  D  b+10B  add 10 to b and go to B
  E  a+10C  add 10 to a and go to C
  F  a-D.   take 1 from a and go to D, or if it's 0, stop

It stops after 303,582,739,842,378,186,128 steps, with a = 0, b = 640,163,603,580,667,044,670, c = 0, d = 0.

The run took 242 moves, with 26 leaps.
Longest leap: 256,065,441,432,266,817,864 steps from step 47,517,298,410,111,368,260, in 64,016,360,358,066,704,466 rounds
  at D, if a >= 3, a round of 4 steps gives a -3, b +10

Undecided: 27 candidates. One of those, or a program that extends one, may yet run longer and stop.
END

# A program of the greatest length, at the most digits, can only have its last jump filled in.
chain=$(for line in B C D E F G H I J K L M N O P Q R S T U V W X Y Z; do printf "a+7$line "; done)
"$PROGRAM" hunt 26 --digits 10000 --from "${chain}a-Z." > longest
expect_text longest "   26          27     1       26          0         201  ${chain}a-Z."
