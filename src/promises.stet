// What follows from a hunt's claims, in terms of the total that it reports. None of this is ever
// run.
part of hunt

// It's true, it's about the programs of this space, and just one of its verdicts stands for each.
pub spec fn Tally.accounts_for(self, space: Space) -> Bool {
  @is_true() and @is_within(space) and every program: Candidate {
    if space.has(program) { share(@judged, program) == 1 }
  }
}

// No candidate is counted twice, under the same names or others.
pub proof fn repeats_no_program(space: Space, total: Tally, one: Int, other: Int) {
  spec judged = total.judged

  require total.accounts_for(space), 0 <= one < judged.size, 0 <= other < judged.size, one != other

  claim not is_renaming(judged[one].candidate, judged[other].candidate)

  program = judged[one].candidate
  likeness.renames_itself(program)
  stands_for_renaming(judged[one], program)

  // If it were a renaming of the other, both would stand for it.
  if is_renaming(program, judged[other].candidate) { stands_for_renaming(judged[other], program) }
}

// A program can only take more steps than the champion, and stop, if it begins like a candidate
// that was counted as undecided. So if there are none, the champion is the slowest of all.
pub proof fn overlooks_no_champion(space: Space, total: Tally, program: Candidate, steps: Number) {
  require total.accounts_for(space), space.has(program), stops_after(program, steps.value)
  require steps.value > (total.champion?.steps.value() else 0)

  claim total.undecided > 0
  claim any entry in total.judged {
    entry.fate == :undecided and begins_like(program, entry.candidate)
  }

  prove every entry in total.judged {
    if entry.stands_for(program) { entry.fate == :undecided }
  } by {
    match entry.fate {
      :stops(its_steps) => meaning.stops_once(program, its_steps, steps.value)
      :endless => likeness.endless_alike(entry.candidate, program)
      :undecided => {}
    }
  }
}

proof fn stands_for_renaming(entry: Entry, program: Program) {
  require entry.is_true(),
    is_renaming(program, entry.candidate),
    entry.candidate.size <= machine.max_lines
  claim entry.stands_for(program)

  likeness.renamed_alike(
    entry.candidate,
    program,
    if entry.fate is :stops(steps) { steps } else { 0 },
  )
}
