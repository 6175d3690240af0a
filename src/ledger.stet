// A record of each verdict in a hunt, for claims to speak of. It's never kept when the hunt runs.
import ./machine { Instruction, Program }
import ./meaning { adds_only, never_stops, start, stops_after }

pub spec type Fate = stops(Int) | endless | undecided

pub spec data Entry { candidate: List<Instruction>, fate: Fate }

pub spec fn Entry.is_true(self) -> Bool {
  match @fate {
    :stops(steps) => stops_after(@candidate, steps)
    :endless => never_stops(@candidate, start())
    :undecided => true
  }
}

pub spec fn Entry.has_stopped(self) -> Bool { @fate is :stops(_) }

// It's true, and its candidate has just this many lines, whose adds give this gain.
pub spec fn Entry.is_true_for(self, lines: Int, gain: Int) -> Bool {
  @is_true() and is_program_of(@candidate, lines, gain)
}

pub spec fn is_program_of(program: Program, lines: Int, gain: Int) -> Bool {
  program.size == lines and adds_only(program, gain)
}

// These are the numbers of entries with each fate.
pub spec fn are_counts(entries: [Entry], stopping: Int, endless: Int, undecided: Int) -> Bool {
  stopping == entries.count(entry => entry.has_stopped())
    and endless == entries.count(entry => entry.fate == :endless)
    and undecided == entries.count(entry => entry.fate == :undecided)
    and stopping + endless + undecided == entries.size
}

// None that stops takes more steps than this.
pub spec fn stop_within(entries: [Entry], most_steps: Int) -> Bool {
  every entry in entries {
    if entry.fate is :stops(steps) { steps <= most_steps }
  }
}
