# Notes

## Open questions
None.

## Rules that must always hold
These hold with any `--digits`, and without it.
1. A leap leaves exactly the line, the counters and the step count that single stepping would.
2. A program that would stop is never called endless.
3. No number ever wraps or is rounded. A run is reported as undecided if a step or a leap would
   leave a number above the limit, which is 2^63 - 1, or 10^N - 1 with `--digits N`. Its numbers are
   blamed only if single steps really pass that limit.
4. The hunt misses no program: each one, up to the chosen length, runs like one of its candidates.
   With `--from`, that goes for the programs that begin as the first candidate does, and no others.
5. The hunt tries no program twice under different names for its lines or counters.
6. The champion really stops, and no candidate that was shown to stop takes more steps.
7. A run that uses up its budget with no proof either way is reported as undecided.
8. More digits never change or lose a verdict. At the same budget, a program that's decided without
   `--digits`, or with a smaller N, gets the same verdict, and if it stops, the same steps and
   counters.
9. A hunt leaves a candidate undecided just when `run` does, at the same budget and digits.
10. A candidate gets the same verdict and step count with `--from` as in a whole hunt at the same
    gain, budget and digits.
11. A run that would otherwise be out of budget is endless just when single steps from the start
    come back to an earlier line and counters, in at most as many steps as the budget allows moves,
    with no number above the limit on the way. The repeat that's printed really happens, and has the
    shortest round and the earliest step.

## Other rules
- The demonstrations are assembled by calls to a builder. The machine has no call instruction.
- Programs that differ only in their names, or in lines or jumps that never run, are one candidate.
- So `--from` names PROGRAM's lines and counters in order of first use, drops the lines that never
  run, and makes a stop of each jump that's never taken. The heading shows the result, and the table
  starts at its length.
- If the budget or the digits run out before that's settled, the jumps that weren't yet taken are
  kept, with the lines that they lead to. So a whole hunt's candidate is never changed, at any
  budget or digits. What's kept gets `run`'s verdict, even if a whole hunt wouldn't get that far.
- `--from` checks the length and the gain of PROGRAM as it's typed, with any lines that never run.
- A run whose next move would pass the limit ends at the state before that move. Numbers that only
  arise inside a leap, or in working out a loop, don't end a run.
- A number of more than 40 digits is shortened in a hunt's table, and where a leap or a loop is
  described. A sign isn't a digit. "It stops after", "It's undecided" and a repeat give their
  numbers in full.
- Of programs that tie for champion, a shorter one wins. At one length, the first that's found does,
  and that's the same on any number of cores. A hunt with `--from` has its own order, so it may
  settle a tie differently from a whole hunt.
- The step that jumps to a stop is counted, and so is a subtraction that finds 0.
- A program that has used up its budget, or whose numbers were about to pass the limit, is still
  called endless if a fence proves that it is.
- A repeat is only looked for once the budget is used up and no fence holds, and costs no move. A
  number that arises inside a leap does count against a repeat, which goes by single steps.
- An undecided candidate isn't extended, so it stands for all the programs that begin as it does.
- With `--from`, the heading waits until PROGRAM has been run within the budget, as that decides
  which candidate it shows.
- Every verdict exits with 0. A bad program or option exits with 2.
