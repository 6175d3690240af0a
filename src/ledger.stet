// A record of each verdict in a hunt, for claims to speak of. It's never kept when the hunt runs.
import ./candidates { Candidate, Space }
import ./likeness { begins_like }
import ./machine { Exit, Program }
import ./meaning { adds_only, never_stops, start, stops_after, stops_at }

pub spec type Fate = stops(Int) | endless | undecided

pub spec data Entry { candidate: Candidate, fate: Fate }

pub spec fn Entry.is_true(self) -> Bool {
  match @fate {
    :stops(steps) => stops_after(@candidate, steps)
    :endless => never_stops(@candidate, start())
    :undecided => true
  }
}

pub spec fn Entry.has_stopped(self) -> Bool { @fate is :stops(_) }

// It's true, and its candidate has just this many lines, whose adds give this gain.
pub spec fn Entry.is_true_for(self, lines: Int, gain: Int) -> Bool {
  @is_true() and is_program_of(@candidate, lines, gain)
}

pub spec fn is_program_of(program: Program, lines: Int, gain: Int) -> Bool {
  program.size == lines and adds_only(program, gain)
}

// These are the numbers of entries with each fate.
pub spec fn are_counts(entries: [Entry], stopping: Int, endless: Int, undecided: Int) -> Bool {
  stopping == entries.count(entry => entry.has_stopped())
    and endless == entries.count(entry => entry.fate == :endless)
    and undecided == entries.count(entry => entry.fate == :undecided)
    and stopping + endless + undecided == entries.size
}

// None that stops takes more steps than this.
pub spec fn stop_within(entries: [Entry], most_steps: Int) -> Bool {
  every entry in entries {
    if entry.fate is :stops(steps) { steps <= most_steps }
  }
}

// The program runs just as the candidate does, under other names. If the candidate is undecided, it
// only has to begin in the same way.
pub spec fn Entry.stands_for(self, program: Program) -> Bool {
  begins_like(program, @candidate) and if @fate is :stops(steps) { stops_after(program, steps) }
}

// How many of the entries stand for the program. A hunt has to bring this to 1 for every program,
// so each piece of its work has a share too: the number of such entries that are to come from it.
pub spec fn share(entries: [Entry], program: Program) -> Int {
  entries.count(entry => entry.stands_for(program))
}

// The share of a candidate and all that descend from it.
pub spec fn tree_share(candidate: Program, program: Program) -> Int {
  Int(begins_like(program, candidate))
}

pub proof fn shares_by_choice(space: Space, parent: Program, exit: Exit, choice: Int) {
  require space.is_open_at(parent, exit), 0 <= choice < space.choice_count(parent)
  claim every other: Candidate {
    tree_share(space.extension(parent, exit, choice), other)
      == Int(space.choice_of(parent, exit, other) == choice)
  } by {
    candidates.makes_one_choice(space, parent, exit, choice, other)
  }
}

// A candidate that stops keeps the programs that stop with it, and passes the rest to its
// extensions.
pub proof fn splits_share(space: Space, parent: Program, exit: Exit, steps: Int) {
  require space.has_candidate(parent), stops_at(parent, exit, steps)
  claim every other: Candidate {
    if space.has(other) {
      tree_share(parent, other)
        == Int(Entry { candidate: parent, fate: :stops(steps) }.stands_for(other))
          + Int(space.choice_of(parent, exit, other) >= 0)
    }
  } by {
    if space.has(other) {
      candidates.stops_or_chooses(space, parent, exit, steps, other)
    }
  }
}
