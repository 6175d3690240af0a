// Collects the verdicts on the candidates of one length, in any order, with the same result.
import big { Integer }
import ./checked
import ./candidates { Candidate }
import ./ledger { Entry, are_counts, is_program_of, stop_within }
import ./machine { Count, Program }
import ./meaning { stops_after }
import ./order { Rank }
import ./runner { Obstacle }
import ./whole { Whole }

pub data Holdout { program: Candidate, obstacle: Obstacle }

data Leader { rank: Rank, program: Candidate }
data RankedHoldout { rank: Rank, holdout: Holdout }

// `listed` is how many of the undecided programs to keep.
pub type Findings {
  listed: Count,
  pub readonly stopping: Count = 0,
  pub readonly endless: Count = 0,
  pub readonly undecided: Count = 0,
  pub readonly most_steps: Integer = Integer.from_int(0),
  leader: Leader? = none,
  holdouts: List<RankedHoldout> = [],
  pub readonly judged: ProofOnly<List<Entry>> = proof_only([]),
}
  claim are_counts(@judged, @stopping, @endless, @undecided)
  claim stop_within(@judged, @most_steps.value()) and @most_steps.value() >= 0
  claim @leader is not none or @most_steps.value() == 0

// Its entries are true, its leader stops after the most steps, and all are programs of this kind.
pub spec fn Findings.are_true_for(self, lines: Int, gain: Int) -> Bool {
  (every entry in @judged { entry.is_true_for(lines, gain) })
    and if @leader is some(leader) {
      stops_after(leader.program, @most_steps.value())
        and is_program_of(leader.program, lines, gain)
    }
}

pub fn Findings.new(listed: Count) -> Findings { Findings { listed } }

// Makes a program that stops the leader, if it's slower, or as slow and earlier in the order.
pub fn Findings.challenge(edit self, program: Program, steps: Integer, take rank: Rank) {
  claim @most_steps.value() == max((old @most_steps).value(), steps.value())

  if steps.is_below(@most_steps) { return }
  if steps.equals(@most_steps) and @leader is some(holder) and holder.rank < rank { return }
  @most_steps = steps
  @leader = Leader { rank, program }
}

// If the program might be the slowest, it has to have challenged the leader first.
pub inline fn Findings.add_stopping(edit self, program: ProofOnly<Program>, steps: any Whole) {
  proved require steps.value() <= @most_steps.value()

  @stopping = checked.count(@stopping, 1)
  @judged = proof_only(@judged + [Entry { candidate: program, fate: :stops(steps.value()) }])
}

pub inline fn Findings.add_endless(edit self, count: Count, entries: ProofOnly<[Entry]>) {
  proved require entries.size == count, every entry in entries { entry.fate == :endless }

  @endless = checked.count(@endless, count)
  @judged = proof_only(@judged + entries)
}

pub fn Findings.add_undecided(edit self, program: Program, obstacle: Obstacle, take rank: Rank) {
  @undecided = checked.count(@undecided, 1)
  @judged = proof_only(@judged + [Entry { candidate: program, fate: :undecided }])
  @holdouts.push(RankedHoldout { rank, holdout: Holdout { program, obstacle: obstacle } })
  if @holdouts.size / 2 > @listed { @trim() }
}

pub fn Findings.merge(edit self, take other: Findings) {
  claim @judged == old @judged + other.judged
  claim every lines: Int {
    every gain: Int {
      if (old self).are_true_for(lines, gain) and other.are_true_for(lines, gain) {
        @are_true_for(lines, gain)
      }
    }
  }

  if other.leader is some(rival) { @challenge(rival.program, other.most_steps, rival.rank) }
  @stopping = checked.count(@stopping, other.stopping)
  @endless = checked.count(@endless, other.endless)
  @undecided = checked.count(@undecided, other.undecided)
  @judged = proof_only(@judged + other.judged)
  @holdouts.append(take other.holdouts)
  if @holdouts.size / 2 > @listed { @trim() }
}

pub fn Findings.slowest(self) -> Candidate? { @leader?.program }

// Returns the first of the undecided programs, in order.
pub fn Findings.into_holdouts(take self) -> List<Holdout> {
  @trim()
  @holdouts.map(ranked => ranked.holdout)
}

fn Findings.trim(edit self) {
  @holdouts.sort_with((a, b) => a.rank < b.rank)
  if @holdouts.size > @listed { @holdouts.truncate(@listed) }
}
