# Notes

## Open questions
- SPEC.md asks for demonstration programs "built by calls". This is taken to mean that code
  assembles them by calling a builder. The machine itself has no call instruction.
- SPEC.md asks for "every program". The hunt takes two programs that differ only in lines or jumps
  that never run to be the same candidate, as it does two that differ only in their names.
- Should numbers be wider than 64 bits? SPEC.md only forbids silent overflow, so such runs are left
  undecided. At least 296 of those at seven lines do stop, and `a+7B b-EC b+7D c-FE c+7B c-CG a-C.`
  takes about 6.6 * 10^29 steps, where the champion takes 4.9 * 10^18.

## Rules that must always hold
1. A leap leaves exactly the line, the counters and the step count that single stepping would.
2. A program that would stop is never called endless.
3. No number ever wraps or is rounded. A run is reported as undecided if a step or a leap would
   leave a number that doesn't fit, and its numbers are blamed for nothing else.
4. The hunt misses no program: each one, up to the chosen length, runs like one of its candidates.
5. The hunt tries no program twice under different names for its lines or counters.
6. The champion really stops, and no candidate that was shown to stop takes more steps.
7. A run that uses up its budget with no proof either way is reported as undecided.

## Other rules
- Of programs that tie for champion, a shorter one wins. At one length, the first that's found does,
  and that's the same on any number of cores.
- The step that jumps to a stop is counted, and so is a subtraction that finds 0.
- A program that has used up its budget is still called endless if a fence proves that it is.
- An undecided candidate isn't extended, so it stands for all the programs that begin as it does.
- A loop is only noticed if its round has at most 64 moves, counting each inner loop as one.
- Every verdict exits with 0. A bad program or option exits with 2.
