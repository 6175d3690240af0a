import random

fn plain_periods(shapes: [u64]) -> List<Int> {
  end = shapes.size
  List
    .filled_by(min(end / 2, max_period), index => index + 1)
    .filter(period => shapes[end - 2 * period..end - period] == shapes[end - period..])
}

fn Trail.periods(self) -> List<Int> {
  var found = List<Int>()
  while @next_period(found.last() else 0) is some(period) { found.push(period) }
  found
}

// Most shapes copy an earlier one, so that long periods come up, and some share a bucket.
test "it finds the periods that comparing the shapes does" (seed: u64) {
  var rng = random.new(seed), trail = Trail.new(), shapes = List<u64>(), period = 1
  for _ in 0..1500 {
    if rng.below(150) == 0 { period = 1 + rng.below(max_period + 2) }
    if rng.below(300) == 0 {
      shapes.truncate(max(shapes.size - rng.below(2 * max_period), 0))
      trail.truncate(shapes.size)
    }

    fresh = u64(rng.below(4) + bucket_count * rng.below(2))
    shape = if rng.below(40) == 0 { fresh } else { shapes.get(shapes.size - period) else fresh }
    if shapes.size == 8 * max_period { shapes.remove_range(0, 4 * max_period) }
    shapes.push(shape)
    trail.add(Move { before: State {} }, shape)
    expect trail.periods() == plain_periods(shapes)
  }
}
