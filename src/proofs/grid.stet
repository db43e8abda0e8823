// Why ticks can stand in for fractions of a beat, and strikes for her sounds.
part of grid

proof fn divides_its_multiple(part: Int, factor: Int) {
  require part >= 1
  claim divides(part, factor * part)
}

proof fn divides_in_turn(a: Int, b: Int, c: Int) {
  about divides(a, b), divides(b, c)
  claim if divides(a, b) and divides(b, c) { divides(a, c) }
}

proof fn slots_are_whole(step: Step, ticks: Int, ticks_per_beat: Int) {
  claim if divides(step.length.denominator * step.slots.size, ticks_per_beat)
      and is_exact(ticks, step.length, ticks_per_beat) {
    divides(step.slots.size, ticks)
  }

  if divides(step.length.denominator * step.slots.size, ticks_per_beat)
      and is_exact(ticks, step.length, ticks_per_beat) {
    unit = ticks_per_beat / (step.length.denominator * step.slots.size)
    prove ticks_per_beat == unit * step.length.denominator * step.slots.size
  }
}

proof fn a_count_has_one_place(a: Int, b: Int, count: Count, ticks_per_beat: Int) {
  about is_on_count(a, count, ticks_per_beat), is_on_count(b, count, ticks_per_beat)
  claim if is_on_count(a, count, ticks_per_beat) {
    is_on_count(b, count, ticks_per_beat) == (a == b)
  }
}

// The ticks on which a run of moves makes a sound that can carry an accent.
spec fn Grid.strikes_in(self, run: [Int]) -> [Int] {
  last = run.last() else return []
  before = run[..run.size - 1]
  move = @moves.get(last) else return []
  @strikes_in(before) + move.strikes.map(delay => @ticks_in(before) + delay)
}

// No accent slips between two steps.
proof fn every_accent_is_heard(grid: Grid, run: [Int], accent: Int) {
  require grid.is_opening(run), grid.accents.has(accent), 0 <= accent < grid.ticks_in(run)
  claim grid.strikes_in(run).has(accent)

  before = run[..run.size - 1]
  if accent < grid.ticks_in(before) { every_accent_is_heard(grid, before, accent) }
}

proof fn strikes_are_loud(grid: Grid, run: [Int], tick: Int) {
  require every move in grid.moves { move.measures(move.step, grid.ticks_per_beat) }
  claim grid.strikes_in(run).has(tick) == grid.is_loud_on(run, tick)

  if run.last() is some(last) and grid.moves.get(last) is some(move) {
    before = run[..run.size - 1]
    delay = tick - grid.ticks_in(before)
    strikes_are_loud(grid, before, tick)
    prove move.strikes.has(delay) == is_loud_after(move.step, move.ticks, delay)
  }
}

proof fn strikes_come_before_the_end(grid: Grid, run: [Int]) {
  require every move in grid.moves {
    every delay in move.strikes { 0 <= delay < move.ticks }
  }

  claim every tick in grid.strikes_in(run) { tick < grid.ticks_in(run) }

  if run.size > 0 { strikes_come_before_the_end(grid, run[..run.size - 1]) }
}

spec fn Grid.starts_in_place(self, run: [Int]) -> Bool {
  every at, index in run {
    0 <= index < @moves.size and @may_start(@moves[index], @ticks_in(run[..at]))
  }
}

proof fn openings_start_in_place(grid: Grid, run: [Int]) {
  require grid.is_opening(run)
  claim grid.starts_in_place(run)

  if run.size > 0 { openings_start_in_place(grid, run[..run.size - 1]) }
}

proof fn heard_runs_are_allowed(grid: Grid, run: [Int]) {
  require every move in grid.moves {
    every delay in move.strikes { 0 <= delay < move.ticks }
  }

  require every index in run { 0 <= index < grid.moves.size }, grid.ticks_in(run) <= grid.length
  require every tick in grid.accents {
    tick >= grid.ticks_in(run) or grid.strikes_in(run).has(tick)
  }

  require grid.starts_in_place(run)
  claim grid.is_opening(run)

  if run.size > 0 {
    before = run[..run.size - 1]
    strikes_come_before_the_end(grid, before)
    heard_runs_are_allowed(grid, before)
  }
}
