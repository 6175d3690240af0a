// Collects the verdicts on the candidates of one length, in any order, with the same result.
import ./candidates { Candidate }
import ./machine { Count, Program }
import ./order { Rank }
import ./runner { Limit }

pub data Holdout { program: Candidate, limit: Limit }

data Leader { rank: Rank, program: Candidate }
data RankedHoldout { rank: Rank, holdout: Holdout }

// `listed` is how many of the undecided programs to keep.
pub type Findings {
  listed: Count,
  pub stopping: Count = 0,
  pub endless: Count = 0,
  pub readonly undecided: Count = 0,
  pub readonly most_steps: Count = 0,
  leader: Leader? = none,
  holdouts: List<RankedHoldout> = [],
}

pub fn Findings.new(listed: Count) -> Findings { Findings { listed } }

// Makes a program that stops the leader, if it's slower, or as slow and earlier in the order.
pub fn Findings.challenge(edit self, program: Program, steps: Count, take rank: Rank) {
  if steps < @most_steps { return }
  if steps == @most_steps and @leader is some(holder) and holder.rank < rank { return }
  @most_steps = steps
  @leader = Leader { rank, program }
}

pub fn Findings.add_undecided(edit self, program: Program, limit: Limit, take rank: Rank) {
  @undecided += 1
  @holdouts.push(RankedHoldout { rank, holdout: Holdout { program, limit } })
  if @holdouts.size / 2 > @listed { @trim() }
}

pub fn Findings.merge(edit self, take other: Findings) {
  @stopping += other.stopping
  @endless += other.endless
  @undecided += other.undecided
  if other.leader is some(rival) { @challenge(rival.program, other.most_steps, rival.rank) }
  @holdouts.append(take other.holdouts)
  if @holdouts.size / 2 > @listed { @trim() }
}

pub fn Findings.slowest(self) -> Candidate? { @leader?.program }

// Returns the first of the undecided programs, in order.
pub fn Findings.into_holdouts(take self) -> List<Holdout> {
  @trim()
  @holdouts.map(ranked => ranked.holdout)
}

fn Findings.trim(edit self) {
  @holdouts.sort_with((a, b) => a.rank < b.rank)
  if @holdouts.size > @listed { @holdouts.truncate(@listed) }
}
