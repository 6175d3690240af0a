import ./notation

// The programs are told apart by their amounts.
fn program_for(rank: u8) -> Candidate { notation.parse("a+{Int(rank) + 1}.") }

test "the result doesn't depend on how the work was ordered or shared" (
  entries: List<(u8, Bool, Bool)>,
  listed: u8,
  bits: u8,
) {
  var left = Findings.new(listed % 4), right = Findings.new(listed % 4)
  for (rank, is_slow, goes_left) in entries {
    edit found = if goes_left { left } else { right }
    found.challenge(program_for(rank), Integer.from_int(1).shl(bits).add_int(Int(is_slow)), [rank])
    found.add_undecided(program_for(rank), :budget, [rank])
  }

  left.merge(right)
  slowest = entries.min_by(((rank, is_slow, _)) => (not is_slow, rank))
  expect left.slowest() == slowest.map(entry => program_for(entry.0))
  expect left.undecided == entries.size

  ranks = entries.map(entry => entry.0).sorted()
  expect left.into_holdouts().map(holdout => holdout.program)
    == ranks.first_items(listed % 4).map(program_for)
}
