// Why the numbers and the phrases match one to one. The phrases that begin with the same moves have
// a block of numbers to themselves, which each further move narrows, until a single number is left.
part of catalog

// The ways to finish from a tick and a state, and those whose next move comes before a position
// in the list.
spec fn ways(grid: Grid, tick: Int, state: Int, ending: Ending) -> Int {
  decreases (grid.length - tick, grid.moves.size + 1)
  claim result >= 0

  if tick >= grid.length {
    return if tick == grid.length and grid.order.may_end_in(state) and ending is :loops {
      1
    } else {
      0
    }
  }

  earlier_ways(grid, grid.moves.size, tick, state, ending)
}

spec fn earlier_ways(grid: Grid, position: Int, tick: Int, state: Int, ending: Ending) -> Int {
  decreases (grid.length - tick, position)
  claim result >= 0

  if not (1 <= position <= grid.moves.size) or tick >= grid.length { return 0 }
  move = grid.moves[position - 1]
  next = grid.order.leads_to(state, position - 1)
  own = if grid.allows(move, tick) {
    ways(grid, tick + move.ticks, next, ending.after(move))
  } else {
    0
  }

  earlier_ways(grid, position - 1, tick, state, ending) + own
}

// The ways to finish that begin with the move at this position.
spec fn ways_after(grid: Grid, index: Int, tick: Int, state: Int, ending: Ending) -> Int {
  move = grid.moves.get(index) else return 0
  ways(grid, tick + move.ticks, grid.order.leads_to(state, index), ending.after(move))
}

spec fn Point.is_end_of(self, grid: Grid, run: [Int]) -> Bool {
  @tick == grid.ticks_in(run) and @state == grid.order.state_of(run)
}

// How the rest of a phrase has to end, after this opening.
spec fn still_needed(grid: Grid, opening: [Int], ending: Ending) -> Ending {
  if ending_by_shifts(grid, opening) == ending { :loops } else { :switches }
}

// How many phrases come before the block of those with this opening.
spec fn block_start(grid: Grid, opening: [Int], ending: Ending) -> Int {
  claim result >= 0

  last = opening.last() else return 0
  before = opening[..opening.size - 1]
  block_start(grid, before, ending) + earlier_ways(
    grid,
    last,
    grid.ticks_in(before),
    grid.order.state_of(before),
    still_needed(grid, before, ending),
  )
}

spec fn block_end(grid: Grid, opening: [Int], ending: Ending) -> Int {
  block_start(grid, opening, ending) + ways(
    grid,
    grid.ticks_in(opening),
    grid.order.state_of(opening),
    still_needed(grid, opening, ending),
  )
}

proof fn earlier_ways_grow(grid: Grid, low: Int, high: Int, tick: Int, state: Int, ending: Ending) {
  require 0 <= low <= high <= grid.moves.size
  claim earlier_ways(grid, low, tick, state, ending)
    <= earlier_ways(grid, high, tick, state, ending)

  if low < high { earlier_ways_grow(grid, low, high - 1, tick, state, ending) }
}

// What one more move does to an opening.
proof fn one_more_move(grid: Grid, opening: [Int], index: Int, ending: Ending) {
  require 0 <= index < grid.moves.size

  spec longer = opening + [index]
  spec tick = grid.ticks_in(opening)
  spec state = grid.order.state_of(opening)
  spec rest = still_needed(grid, opening, ending)
  claim grid.ticks_in(longer) == tick + grid.moves[index].ticks
  claim grid.order.state_of(longer) == grid.order.leads_to(state, index)
  claim still_needed(grid, longer, ending) == rest.after(grid.moves[index])
  claim grid.is_opening(longer)
    == (grid.is_opening(opening) and grid.allows(grid.moves[index], tick))
  claim block_start(grid, longer, ending)
    == block_start(grid, opening, ending) + earlier_ways(grid, index, tick, state, rest)
  claim if grid.is_opening(longer) {
    block_end(grid, longer, ending)
      == block_start(grid, opening, ending) + earlier_ways(grid, index + 1, tick, state, rest)
  }
}

proof fn openings_nest(grid: Grid, run: [Int], size: Int) {
  require 0 <= size <= run.size
  claim if grid.is_opening(run) { grid.is_opening(run[..size]) }

  if size < run.size { openings_nest(grid, run[..run.size - 1], size) }
}

proof fn blocks_nest(grid: Grid, run: [Int], size: Int, ending: Ending) {
  require 0 <= size <= run.size, grid.is_opening(run)
  decreases run.size - size
  claim block_start(grid, run[..size], ending) <= block_start(grid, run, ending)
  claim block_end(grid, run, ending) <= block_end(grid, run[..size], ending)

  if size < run.size {
    opening = run[..size]
    blocks_nest(grid, run, size + 1, ending)
    openings_nest(grid, run, size + 1)
    one_more_move(grid, opening, run[size], ending)
  }
}

// Where two phrases first differ, the one with the earlier move has the lower number.
proof fn earlier_move_comes_first(grid: Grid, a: [Int], b: [Int], at: Int, ending: Ending) {
  require grid.is_phrase(a), grid.is_phrase(b), ending_by_shifts(grid, a) == ending
  require 0 <= at < a.size, at < b.size, a[..at] == b[..at], a[at] < b[at]
  claim block_start(grid, a, ending) < block_start(grid, b, ending)

  opening = a[..at]
  states_tell_what_avoids(grid.order, a)
  openings_nest(grid, a, at + 1)
  blocks_nest(grid, a, at + 1, ending)
  blocks_nest(grid, b, at + 1, ending)

  // The block of a's move ends no later than the block of b's begins.
  one_more_move(grid, opening, a[at], ending)
  earlier_ways_grow(
    grid,
    a[at] + 1,
    b[at],
    grid.ticks_in(opening),
    grid.order.state_of(opening),
    still_needed(grid, opening, ending),
  )
}

proof fn only_the_whole_fills(grid: Grid, phrase: [Int], size: Int) {
  require grid.is_phrase(phrase), 0 <= size <= phrase.size
  claim (grid.ticks_in(phrase[..size]) == grid.length) == (size == phrase.size)
}

proof fn same_block_same_moves(grid: Grid, a: [Int], b: [Int], at: Int, ending: Ending) {
  require grid.is_phrase(a), grid.is_phrase(b)
  require ending_by_shifts(grid, a) == ending, ending_by_shifts(grid, b) == ending
  require block_start(grid, a, ending) == block_start(grid, b, ending)
  require 0 <= at <= a.size, at <= b.size, a[..at] == b[..at]
  decreases a.size - at
  claim a == b

  only_the_whole_fills(grid, a, at)
  only_the_whole_fills(grid, b, at)
  if at < a.size {
    if a[at] < b[at] { earlier_move_comes_first(grid, a, b, at, ending) }
    if b[at] < a[at] { earlier_move_comes_first(grid, b, a, at, ending) }
    same_block_same_moves(grid, a, b, at + 1, ending)
  }
}
