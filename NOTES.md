# Notes

## Rules that must always hold
These hold with any `--digits`, and without it.
1. A leap leaves exactly the line, the counters and the step count that single stepping would.
2. A program that would stop is never called endless. A run that uses up its budget with no proof
   either way is reported as undecided.
3. No number ever wraps or is rounded. A run ends if a step or a leap would leave a number above the
   limit, and its numbers are blamed only if single steps really pass that limit.
4. A run that would otherwise be out of budget is endless just when it has a repeat, as README.md
   defines one. The repeat that's printed really happens, and has the shortest round and the
   earliest step.
5. Each program up to the chosen length runs like just one of a hunt's candidates, so none is
   missed, and none is tried twice under different names. With `--from`, that goes for the programs
   that begin as the first candidate does, and no others.
6. The champion really stops, and no candidate that was shown to stop takes more steps.
7. At the same budget and digits, a program gets the same verdict and step count from `run`, from a
   whole hunt and from a hunt with `--from`. So all three leave the same programs undecided.
8. More digits never change or lose a verdict. At the same budget, a program that's decided without
   `--digits`, or with a smaller N, gets the same verdict, and if it stops, the same steps and
   counters.

## Other rules
- The step that jumps to a stop is counted, and so is a subtraction that finds 0.
- Of programs that tie for champion, a shorter one wins. At one length, the first in the hunt's
  order does, and that's the same on any number of cores. A hunt with `--from` has its own order, so
  it may settle a tie differently from a whole hunt.
- The search for a repeat costs no move.
- A sign doesn't count as a digit when a number is shortened.
- `--from` checks the length and the gain of PROGRAM as it's typed, with any lines that never run.
- If `--from` keeps jumps because the budget or the digits ran out, it keeps the lines that they
  lead to. What's kept gets `run`'s verdict, even if a whole hunt wouldn't get that far.
- With `--from`, the heading waits until PROGRAM has been run within the budget, as that decides
  which candidate it shows.
- Every verdict exits with 0. A bad program or option exits with 2.
