import ./hunt { total }
import ./notation
import ./order { Order }

// The programs are told apart by their amounts. A tally never runs them, so their steps are made
// up.
fn program_for(rank: u8) -> Candidate { notation.parse("a+{Int(rank) + 1}.") }

test "the result doesn't depend on how the work was ordered or shared" (
  entries: List<(u8, Bool, Bool)>,
  listed: u8,
  bits: u8,
) {
  var left = Tally.new(listed % 4), right = Tally.new(listed % 4)
  for (rank, is_slow, goes_left) in entries {
    edit tally = if goes_left { left } else { right }
    tally.challenge(program_for(rank), Integer.from_int(1).shl(bits).add_int(Int(is_slow)), [rank])
    tally.add_undecided(program_for(rank), :budget, [rank])
  }

  left.merge(right)
  slowest = entries.min_by(((rank, is_slow, _)) => (not is_slow, rank))
  expect left.champion?.program == slowest.map(entry => program_for(entry.0))
  expect left.undecided == entries.size

  ranks = entries.map(entry => entry.0).sorted()
  expect left.holdouts().map(holdout => holdout.program)
    == ranks.first_items(listed % 4).map(program_for)
}

// Returns a tally whose only candidate was found by this choice.
fn led_by(text: Str, steps: Integer, choice: u8) -> Tally {
  program = notation.parse(text)
  var tally = Tally.new(0)
  tally.challenge(program, steps, Order {}.rank(program.size, [choice]))
  tally
}

test "in a tie the shorter program is champion, even if the longer was found first" {
  short = led_by("a+3B a-B.", Integer.from_int(5), choice: 1)
  long = led_by("a+2B a-BC a+2.", Integer.from_int(5), choice: 0)
  expect total([short, long], 0).champion == short.champion
  expect total([long, short], 0).champion == short.champion
}

test "past 64 bits, one more step takes the title, and a tie doesn't" {
  (most, extra) = (Int.max_value(), each(-1, 0, 1))
  steps = Integer.from_int(most).mul_int(2).add_int(1)
  short = led_by("a+{most}B a+{most - 2}C a-C.", steps, choice: 1)
  long = led_by("a+{most}B a+{most - 3 + extra}C a-CD a+1.", steps.add_int(extra), choice: 0)
  expect total([short, long], 0).champion == if extra > 0 { long.champion } else { short.champion }
}
