// The order of the candidates, which breaks ties and says which undecided programs are listed.
//
// A shorter candidate always comes first. At one length, it's breadth first until a level of the
// tree is broad, and from there it's depth first, with the last extension first. The hunt visits
// candidates in whatever order is fastest, and ranks the few that matter.
import ./candidates { Length }

// A level is broad if it has this many candidates.
pub const broad_size = 4096

// The way to a candidate: at each level, the position of its ancestor among that one's siblings.
pub type Choices = List<u8>

// Candidates come in the order of their ranks.
pub type Rank = List<u8>

const last = u8.max_value()

// Levels are numbered by how many choices their candidates have. While the broad one is still being
// looked for, any candidate is above it.
pub data Order { broad_level: Size? = none }

pub fn Order.rank(self, lines: Length, choices: [u8]) -> Rank {
  broad = @broad_level else Int.max_value()
  level = u8.of(choices.size) else panic("each choice fills in one of a program's few jumps")
  if level < broad { return [u8(lines), level] + choices }
  [u8(lines), last] + choices[..broad] + choices[broad..].map(choice => last - choice)
}
