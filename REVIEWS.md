# Reviews

## 2027-01-06, at 9885b45: no bug found

### What was tried
- **`run`**: 80,000 random programs of 4 to 26 lines, with amounts up to 2^63 - 1, each at 64 bits,
  19 digits and 60. None panicked, and more digits never changed or lost a verdict. A separate
  single-stepper agreed with each count of up to 30,000 steps, and with its counters.
- **`--from`**: 3,400 hunts from random programs with scrambled names, at budgets from 0 up, against
  a separate tree walk that gave each candidate to `run`. The counts, each length's champion and the
  undecided programs all agreed. One more hunt timed out, for the first reason below.
- **The hunt's shortcuts**: 1,700 hunts of 5 to 9 lines, most with `--from`, at gains from 1 to
  2^63 - 1, against a scratch build that gave each candidate to the runner. So were whole hunts of
  seven lines at gains 1, 2 and 7. The output was the same, byte for byte.
- **Cores**: `hunt 7`, and a `--from` hunt of eight lines, printed the same on one core as on four.
- **Input**: empty, malformed, overlong and non-UTF-8 programs, odd white space, a wrong gain on a
  line that never runs, the largest gain, budget and list, the demonstrations and the 16 given cases.

### For the owner to decide
Both follow from rules in NOTES.md, and neither gives a wrong answer.

1. **Rewriting PROGRAM can make a small hunt huge, with no warning.** The heading shows what was
   dropped, but it's only printed once the hunt is over. Should it come first?
   - `hunt 9 --digits 100 --from "a-DB a+7C b-BD b+7E c-AF c+7G a-E."` takes a second. With `a+7.`
     typed for `a+7C`, it starts from the two lines `a-.B a+7.`, and had printed nothing when it was
     stopped after a minute.
   - `hunt 12 --gain 2 --budget 30 --digits 19 --from "d+2G b+2F c+2J d-EE c-BL d-.A c-EH c+2I d+2J
     b-LL d+2L b-DD"` has twelve lines and one stop, so it looks like 13 candidates. Rewritten, it
     has ten lines and seven stops, and had printed nothing after 100 seconds.
2. **A simple loop isn't leapt if its round has more than 64 moves.** Eight lines are enough:
   `run a+1000000000000B b-DC b+2D c-FE c+3F d-HG d+4H a-B.` repeats its path each time that `a` has
   gone down by 60, and stops after about 4.8 trillion steps. It's reported as undecided, as the
   budget ran out after 9,630,873. Is that limit high enough?

## 2027-01-07, at 91710d3: no bug found

### What was tried
- **The printed explanations**: the `--trace` of 85,000 runs was read back by a separate program.
  Each leap's steps were the sum of its rounds, and the longest leap was the right one. A million
  rounds of up to 3,000 steps, from steady, sliding and multiplying loops, did what their words say
  when single stepped. Each endless loop's rounds set up the next, and 3,700 fences were recounted.
- **Nested loops near the limit**, which random programs seldom have: 75,000 programs made of
  count-downs, pours and triangles, with amounts up to 2^63 - 1. None panicked, and at 19 and 60
  digits each made the same leaps as with fewer, and kept its verdict.
- **Whole hunts of eight lines**: `hunt 8` took under three minutes, and 800 MB to list all of its
  918,516 undecided programs. With `--digits 100` it took twelve minutes. `run` agreed with both
  hunts on 30,000 of those programs, and on the 421 that only the second hunt lists.
- **The shortcuts, at the budgets where they switch on**: 144 whole hunts of six lines and three of
  seven, against a scratch build that gave each candidate to the runner. Also `hunt 8`, and 16 hunts
  of seven lines, against one that ignored the watch's cycles. The output was the same.
- **Without AVX-512**: three hunts of six lines printed the same under valgrind, which lacks it.
- **Time**: README.md's figures for seven lines held, at 64 bits, 100 digits and 10,000. The slowest
  `run --digits 10000` that was found took 13 seconds to use up its budget.
- **Options**: repeated, misplaced and oddly written ones, and output to a full disk, which is
  reported.

### For the owner to decide
This adds to the second question above. It follows from a rule in NOTES.md, and no answer is wrong.

1. **A program that comes back to the very same state can be left undecided, at any budget.**
   `run a+7B b-AC a-DA a-EC b-CF b+7G a-D.` is back at A with every counter at 0 after 280 steps, so
   it never stops. Its round has 65 moves, one over the limit, and it's reported as undecided after
   18,064,499 steps. Of the 320 programs that `hunt 7` leaves undecided for lack of budget, at least
   134 repeat a state exactly, in rounds of 280 to 2,793 steps. The report says that one of the
   undecided "may yet run longer and stop". Should an exact repeat count as endless at any length?
