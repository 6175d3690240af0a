// What a hunt is asked to do.
import ./candidates { Candidate, Space }
import ./ledger { tree_share }
import ./likeness { begins_like }
import ./machine { Count, Program }
import ./runner { Digits }

// `listed` is how many of each length's undecided programs to keep. Without `digits`, numbers
// have 64 bits. With `first`, the hunt starts from that candidate, and not from those of one line.
pub data Plan {
  space: Space,
  budget: Count,
  listed: Count,
  digits: Digits? = none,
  first: Candidate? = none,
}

pub spec fn Plan.starts_in_space(self) -> Bool {
  if @first is some(first) { @space.has_candidate(first) }
}

// The hunt has to account for this program.
pub spec fn Plan.covers(self, program: Program) -> Bool {
  @space.has(program) and if @first is some(first) { begins_like(program, first) }
}

// Returns the candidates that the others all extend.
pub fn Plan.firsts(self) -> List<Candidate> {
  proved require @starts_in_space()
  claim result.size <= 2 and every first in result { @space.has_candidate(first) }
  claim every other: Candidate {
    if @space.has(other) {
      result.sum(first => tree_share(first, other)) == Int(@covers(other))
    }
  }

  if @first is some(first) { return [first] }
  [adding, subtracting] = @space.firsts()
  [adding, subtracting]
}
