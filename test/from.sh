#!/bin/sh
# Runs hunts with --from at their real size, and compares them with a whole hunt.
set -eu

# Adds up the counts of the seven-line rows in some reports.
counts() {
  cat "$@" | tr -d , | awk '$1 == 7 { for (i = 2; i <= 5; i++) sum[i] += $i }
    END { printf "%d %d %d %d\n", sum[2], sum[3], sum[4], sum[5] }'
}

undecided() { grep -hE '  \((the budget|its numbers) ' "$@" | sort; }

# Every program begins with an add or a subtraction, so these two make up the whole hunt.
"$PROGRAM" hunt 7 --list 10000 > whole
"$PROGRAM" hunt 7 --list 10000 --from d+7. > adding
"$PROGRAM" hunt 7 --list 10000 --from c-A. > subtracting
[ "$(counts adding subtracting)" = "112946977 15691349 97250234 5394" ] &&
  [ "$(counts adding subtracting)" = "$(counts whole)" ] ||
  { echo "the parts count $(counts adding subtracting), and the whole $(counts whole)"; exit 1; }
undecided whole > expected
[ "$(wc -l < expected)" -eq 5407 ]
undecided adding subtracting | diff expected -
grep -F '4,884,476,142,023,628,090  a+7B b-DC c-ED b-GE b+7F a-C. c+7A' adding

# A program of the greatest length, at the most digits, can only have its last jump filled in.
chain=$(for line in B C D E F G H I J K L M N O P Q R S T U V W X Y Z; do printf "a+7$line "; done)
"$PROGRAM" hunt 26 --digits 10000 --from "${chain}a-Z." > longest
grep -F "   26          27     1       26          0         201  ${chain}a-Z." longest
