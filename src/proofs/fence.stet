// Why a run can't leave a fence.
part of fence

pub spec fn Grain.blurred(self, value: Int) -> Int {
  if value < @exact_below { value } else { @exact_below + (value - @exact_below) % @modulus }
}

// The cell stands for this state, among others.
spec fn Grain.covers(self, cell: Cell, now: Snapshot) -> Bool {
  now.line == cell.line
    and every i in 0..counter_count { @blurred(now.counters[i]) == cell.counters[i] }
}

// One step from any state that `cell` stands for is covered by one of the two.
spec fn Grain.leads_to(self, program: Program, cell: Cell, one: Cell, other: Cell) -> Bool {
  opaque

  every now: Snapshot {
    if @covers(cell, now) {
      @covers(one, meaning.step(program, now)) or @covers(other, meaning.step(program, now))
    }
  }
}

spec fn Grain.stays_in(self, program: Program, cell: Cell, inside: Set<Cell>) -> Bool {
  cell.line < program.size and any one in inside {
    any other in inside { @leads_to(program, cell, one, other) }
  }
}

proof fn stays_covered(
  program: Program,
  grain: Grain,
  inside: Set<Cell>,
  start: Cell,
  now: Snapshot,
  steps: Int,
) {
  require every cell in inside { grain.stays_in(program, cell, inside) }
  require inside.has(start), grain.covers(start, now), steps >= 0
  claim any cell in inside { grain.covers(cell, after(program, now, steps)) }
  decreases steps

  if steps > 0 { stays_covered(program, grain, inside, start, now, steps - 1) }
}

proof fn fenced_forever(
  program: Program,
  grain: Grain,
  inside: Set<Cell>,
  start: Cell,
  now: Snapshot,
) {
  require every cell in inside { grain.stays_in(program, cell, inside) }
  require inside.has(start), grain.covers(start, now)
  claim never_stops(program, now)

  prove every n: Number { is_running(program, after(program, now, n.value)) } by {
    stays_covered(program, grain, inside, start, now, max(n.value, 0))
  }
}

spec fn Cell.is_moved(self, from: Cell, line: Int, counter: Int, value: Int) -> Bool {
  @line == line and every i in 0..counter_count {
    @counters[i] == if i == counter { value } else { from.counters[i] }
  }
}

spec fn Grain.are_successors(self, program: Program, cell: Cell, one: Cell, other: Cell) -> Bool {
  if cell.line >= program.size { return false }
  match program[cell.line] {
    :add(counter, amount, next) => one.is_moved(
      cell,
      next,
      counter,
      @blurred(@blurred(cell.counters[counter]) + @blurred(amount)),
    )
    :subtract(counter, _, if_zero) if cell.counters[counter] == 0 =>
      one.is_moved(cell, if_zero, counter, 0)
    :subtract(counter, next, _) => other.is_moved(cell, next, counter, cell.counters[counter] - 1)
      and if cell.counters[counter] == @exact_below {
        one.is_moved(cell, next, counter, @exact_below + @modulus - 1)
      }
  }
}

proof fn successors_cover(program: Program, grain: Grain, cell: Cell, one: Cell, other: Cell) {
  require grain.are_successors(program, cell, one, other)
  claim grain.leads_to(program, cell, one, other)
}
