// What follows from a hunt's claims, in terms of the total that it reports. None of this is ever
// run.
part of hunt

// The total is true, and it's about the programs of the plan's space. Just one of its verdicts
// stands for each that the plan covers, and none for any other.
pub spec fn accounts_for(total: Tally, plan: Plan) -> Bool {
  total.is_true() and total.is_within(plan.space) and every program: Candidate {
    if plan.space.has(program) { share(total.judged, program) == Int(plan.covers(program)) }
  }
}

// A hunt from a given candidate only counts those that begin like it. None of them is shorter, so
// the rows that its table leaves out are empty.
pub proof fn never_strays(plan: Plan, total: Tally, index: Int) {
  require accounts_for(total, plan), 0 <= index < total.judged.size
  claim plan.covers(total.judged[index].candidate)
  claim if plan.first is some(first) { first.size <= total.judged[index].candidate.size }

  entry = total.judged[index]
  likeness.renames_itself(entry.candidate)

  // An entry stands for its own candidate, so that one's share isn't 0.
  stands_for_renaming(entry, entry.candidate)
  if plan.first is some(first) { likeness.is_no_shorter(first, entry.candidate) }
}

// Two hunts never contradict each other about a candidate, wherever they start. It doesn't follow
// that they leave the same ones undecided, which is only tested.
pub proof fn hunts_agree(one: Tally, here: Int, other: Tally, there: Int) {
  require one.is_true(),
    0 <= here < one.judged.size,
    other.is_true(),
    0 <= there < other.judged.size

  spec mine = one.judged[here]
  spec theirs = other.judged[there]

  require mine.candidate == theirs.candidate, mine.fate != :undecided, theirs.fate != :undecided

  claim mine.fate == theirs.fate

  if mine.fate is :stops(my_steps) and theirs.fate is :stops(their_steps) {
    meaning.stops_once(mine.candidate, my_steps, their_steps)
  }
}

// No candidate is counted twice, under the same names or others.
pub proof fn counts_none_twice(plan: Plan, total: Tally, one: Int, other: Int) {
  spec judged = total.judged

  require accounts_for(total, plan), 0 <= one < judged.size, 0 <= other < judged.size, one != other

  claim not is_renaming(judged[one].candidate, judged[other].candidate)

  program = judged[one].candidate
  likeness.renames_itself(program)

  // If it were a renaming of the other, both would stand for it.
  if is_renaming(program, judged[other].candidate) { stands_for_renaming(judged[other], program) }
}

// A program that's covered can only take more steps than the champion, and stop, if it begins like
// a candidate that was counted as undecided. So if there are none, the champion is the slowest.
pub proof fn overlooks_no_champion(plan: Plan, total: Tally, program: Candidate, steps: Number) {
  require accounts_for(total, plan), plan.covers(program), stops_after(program, steps.value)
  require steps.value > total.most_steps()

  claim total.undecided > 0
  claim any entry in total.judged {
    entry.fate == :undecided and begins_like(program, entry.candidate)
  }

  prove every entry in total.judged {
    if entry.stands_for(program) { entry.fate == :undecided }
  } by {
    match entry.fate {
      :stops(its_steps) => meaning.stops_once(program, its_steps, steps.value)
      :endless => likeness.endless_alike(entry.candidate, program)
      :undecided => {}
    }
  }
}

proof fn stands_for_renaming(entry: Entry, program: Program) {
  require entry.is_true(),
    is_renaming(program, entry.candidate),
    entry.candidate.size <= machine.max_lines
  claim entry.stands_for(program)

  likeness.renamed_alike(
    entry.candidate,
    program,
    if entry.fate is :stops(steps) { steps } else { 0 },
  )
}
