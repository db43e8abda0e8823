// Lists the phrases that `ways` counts, a block at a time.
part of catalog

// The phrases that begin with an opening, and those whose next move comes before a position.
spec fn completions(grid: Grid, opening: [Int], ending: Ending) -> [[Int]] {
  decreases (grid.length - grid.ticks_in(opening), grid.moves.size + 1)

  if grid.ticks_in(opening) >= grid.length {
    is_whole = grid.ticks_in(opening) == grid.length
      and grid.order.may_end_in(grid.order.state_of(opening))
      and ending_by_shifts(grid, opening) == ending
    return if is_whole { [opening] } else { [] }
  }

  earlier_completions(grid, grid.moves.size, opening, ending)
}

spec fn earlier_completions(grid: Grid, position: Int, opening: [Int], ending: Ending) -> [[Int]] {
  decreases (grid.length - grid.ticks_in(opening), position)

  if not (1 <= position <= grid.moves.size) or grid.ticks_in(opening) >= grid.length { return [] }
  earlier = earlier_completions(grid, position - 1, opening, ending)
  if not grid.allows(grid.moves[position - 1], grid.ticks_in(opening)) { return earlier }
  earlier + completions(grid, opening + [position - 1], ending)
}

// Whether these are phrases with this ending, numbered in a row after `start` others.
spec fn are_in_a_row(grid: Grid, phrases: [[Int]], start: Int, ending: Ending) -> Bool {
  opaque
  every at, phrase in phrases {
    grid.is_phrase(phrase)
      and ending_by_shifts(grid, phrase) == ending
      and block_start(grid, phrase, ending) == start + at
  }
}

proof fn completions_fill_their_block(grid: Grid, opening: [Int], ending: Ending) {
  require grid.is_opening(opening)
  decreases (grid.length - grid.ticks_in(opening), grid.moves.size + 1)

  spec listed = completions(grid, opening, ending)
  claim listed.size == ways(
    grid,
    grid.ticks_in(opening),
    grid.order.state_of(opening),
    still_needed(grid, opening, ending),
  )
  claim are_in_a_row(grid, listed, block_start(grid, opening, ending), ending)

  states_tell_what_avoids(grid.order, opening)
  if grid.ticks_in(opening) < grid.length {
    earlier_completions_come_first(grid, grid.moves.size, opening, ending)
  }
}

proof fn earlier_completions_come_first(grid: Grid, position: Int, opening: [Int], ending: Ending) {
  require grid.is_opening(opening), grid.ticks_in(opening) < grid.length
  require 0 <= position <= grid.moves.size
  decreases (grid.length - grid.ticks_in(opening), position)

  spec listed = earlier_completions(grid, position, opening, ending)
  spec start = block_start(grid, opening, ending)
  claim listed.size == earlier_ways(
    grid,
    position,
    grid.ticks_in(opening),
    grid.order.state_of(opening),
    still_needed(grid, opening, ending),
  )
  claim are_in_a_row(grid, listed, start, ending)

  if position > 0 {
    index = position - 1
    earlier_completions_come_first(grid, index, opening, ending)

    // The phrases that go on with this move fill the block that comes next.
    if grid.allows(grid.moves[index], grid.ticks_in(opening)) {
      completions_fill_their_block(grid, opening + [index], ending)
    }
  }
}

proof fn completions_without(
  grid: Grid,
  without: Grid,
  dropped: Int,
  opening: [Int],
  ending: Ending,
) {
  require without.drops(grid, dropped)
  decreases (grid.length - grid.ticks_in(opening), grid.moves.size + 1)

  spec left = ways(
    without,
    grid.ticks_in(opening),
    grid.order.state_of(opening),
    still_needed(grid, opening, ending),
  )
  claim completions(grid, opening, ending).count(phrase => not phrase.has(dropped))
    == if opening.has(dropped) { 0 } else { left }

  if grid.ticks_in(opening) < grid.length {
    earlier_completions_without(grid, without, dropped, grid.moves.size, opening, ending)
  }
}

proof fn earlier_completions_without(
  grid: Grid,
  without: Grid,
  dropped: Int,
  position: Int,
  opening: [Int],
  ending: Ending,
) {
  require without.drops(grid, dropped)
  require grid.ticks_in(opening) < grid.length, 0 <= position <= grid.moves.size
  decreases (grid.length - grid.ticks_in(opening), position)

  spec tick = grid.ticks_in(opening)
  spec left = earlier_ways(
    without,
    position,
    tick,
    grid.order.state_of(opening),
    still_needed(grid, opening, ending),
  )
  claim earlier_completions(grid, position, opening, ending)
      .count(phrase => not phrase.has(dropped))
    == if opening.has(dropped) { 0 } else { left }

  if position > 0 {
    index = position - 1
    earlier_completions_without(grid, without, dropped, index, opening, ending)

    // The phrases that go on with the dropped move all use it. Any other move is in both grids.
    completions_without(grid, without, dropped, opening + [index], ending)
    prove without.allows(without.moves[index], tick)
      == (index != dropped and grid.allows(grid.moves[index], tick))
  }
}
