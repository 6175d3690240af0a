// Adds up the verdicts on some candidates, whether they're one job's, one length's or a whole
// hunt's. Ties and lists go by rank (src/order.stet), so a tally comes out the same in whatever
// order its verdicts are counted and merged.
import big { Integer }
import ./candidates { Candidate, Space }
import ./checked
import ./ledger { Entry, are_counts, is_program_of, stop_within }
import ./machine { Count, Program }
import ./meaning { stops_after }
import ./order { Rank }
import ./runner { Obstacle }
import ./whole { Whole }

pub type Champion { pub readonly program: Candidate, pub readonly steps: Integer, rank: Rank }
  claim stops_after(@program, @steps.value())

// An undecided candidate.
pub data Holdout { program: Candidate, obstacle: Obstacle }

data RankedHoldout { rank: Rank, holdout: Holdout }

// `listed` is how many of the undecided candidates to keep.
pub type Tally {
  listed: Count,
  pub readonly stopping: Count = 0,
  pub readonly endless: Count = 0,
  pub readonly undecided: Count = 0,
  pub readonly champion: Champion? = none,
  unsorted: List<RankedHoldout> = [],  // This has the first `listed`, and may have others.
  pub readonly judged: ProofOnly<List<Entry>> = proof_only([]),
}
  claim are_counts(@judged, @stopping, @endless, @undecided)
  claim stop_within(@judged, @most_steps()) and @most_steps() >= 0

pub spec fn Tally.most_steps(self) -> Int { @champion?.steps.value() else 0 }

// Each of its verdicts is true, its counts are of those verdicts, and no candidate that was shown
// to stop takes more steps than its champion.
pub spec fn Tally.is_true(self) -> Bool {
  (every entry in @judged { entry.is_true() })
    and are_counts(@judged, @stopping, @endless, @undecided)
    and stop_within(@judged, @most_steps())
}

// Its verdicts are true, and its candidates and its champion have just this many lines, whose adds
// give this gain.
pub spec fn Tally.is_true_for(self, lines: Int, gain: Int) -> Bool {
  (every entry in @judged { entry.is_true_for(lines, gain) })
    and if @champion is some(champion) { is_program_of(champion.program, lines, gain) }
}

pub spec fn Tally.is_within(self, space: Space) -> Bool {
  (every entry in @judged { space.has(entry.candidate) })
    and if @champion is some(champion) { space.has(champion.program) }
}

pub fn Tally.new(listed: Count) -> Tally { Tally { listed } }

pub fn Tally.candidates(self) -> Int {
  claim result == @judged.size

  checked.count(checked.count(@stopping, @endless), @undecided)
}

// Returns the first `listed` of the undecided candidates, in order.
pub fn Tally.holdouts(self) -> List<Holdout> {
  var sorted = copy @unsorted
  keep_first(edit sorted, @listed)
  sorted.map(ranked => ranked.holdout)
}

// Returns false if the champion takes more steps, which saves working out a challenger's rank.
pub inline fn Tally.may_be_led_by(self, steps: Count) -> Bool {
  claim result or steps <= @most_steps()

  champion = @champion else return true
  champion.steps.to_int() is some(most) and steps >= most
}

// Makes a program that stops the champion, if it's slower, or as slow and earlier in the order.
pub fn Tally.challenge(edit self, program: Program, steps: Integer, take rank: Rank) {
  proved require stops_after(program, steps.value())
  claim @most_steps() == max((old self).most_steps(), steps.value())

  if @champion is some(holder) {
    if steps.is_below(holder.steps) { return }
    if steps.equals(holder.steps) and holder.rank < rank { return }
  }

  @champion = Champion { program, steps, rank }
}

// If the program might be the slowest, it has to have challenged the champion first.
pub inline fn Tally.add_stopping(edit self, program: ProofOnly<Program>, steps: any Whole) {
  proved require steps.value() <= @most_steps()

  @stopping = checked.count(@stopping, 1)
  @judged = proof_only(@judged + [Entry { candidate: program, fate: :stops(steps.value()) }])
}

pub inline fn Tally.add_endless(edit self, count: Count, entries: ProofOnly<[Entry]>) {
  proved require entries.size == count, every entry in entries { entry.fate == :endless }

  @endless = checked.count(@endless, count)
  @judged = proof_only(@judged + entries)
}

pub fn Tally.add_undecided(edit self, program: Program, obstacle: Obstacle, take rank: Rank) {
  @undecided = checked.count(@undecided, 1)
  @judged = proof_only(@judged + [Entry { candidate: program, fate: :undecided }])
  @unsorted.push(RankedHoldout { rank, holdout: Holdout { program, obstacle } })
  @trim()
}

pub fn Tally.merge(edit self, take other: Tally) {
  claim @judged == old @judged + other.judged
  claim if (old self).is_true() and other.is_true() { @is_true() }
  claim every space: Space {
    if (old self).is_within(space) and other.is_within(space) { @is_within(space) }
  }

  claim every lines: Int {
    every gain: Int {
      if (old self).is_true_for(lines, gain) and other.is_true_for(lines, gain) {
        @is_true_for(lines, gain)
      }
    }
  }

  if other.champion is some(rival) { @challenge(rival.program, rival.steps, rival.rank) }
  @stopping = checked.count(@stopping, other.stopping)
  @endless = checked.count(@endless, other.endless)
  @undecided = checked.count(@undecided, other.undecided)
  @judged = proof_only(@judged + other.judged)
  @unsorted.append(take other.unsorted)
  @trim()
}

// This waits until there are twice too many, so that it seldom has to sort.
fn Tally.trim(edit self) {
  if @unsorted.size / 2 > @listed { keep_first(edit @unsorted, @listed) }
}

fn keep_first(edit holdouts: List<RankedHoldout>, count: Count) {
  holdouts.sort_with((a, b) => a.rank < b.rank)
  if holdouts.size > count { holdouts.truncate(count) }
}
