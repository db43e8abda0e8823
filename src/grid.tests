import ./samples { grid_of, mixed_steps }

test "triplets and halves are whole numbers of ticks" {
  grid = grid_of(mixed_steps, "7/2", bars: 2)
  expect (grid.ticks_per_beat, grid.bar_ticks, grid.length) == (6, 21, 42)
  expect grid.moves.map(move => move.ticks) == [3, 4, 2]
  expect grid.moves[1].strikes == [2]
}

test "an accent is in every bar, unless it names one" {
  expect grid_of(mixed_steps, "2", bars: 3, accents: "1&,2:2+1/3").accents == [3, 15, 20, 27]
}

test "an accent that no step's sounds divide gets its own tick" {
  grid = grid_of(mixed_steps, "7/2", accents: "4+2/5,1+1/5,1+2/10")
  expect (grid.ticks_per_beat, grid.accents) == (30, [6, 6, 102])
}

test "an accent outside the bars is refused" {
  accents = each("4&", "5", "3:1", "9223372036854775807")
  expect grid_of(mixed_steps, "7/2", bars: 2, accents: accents) fails GridError.accent_outside(_)
}

test "lengths that can't be counted exactly are refused" {
  fine = "a | 1/4294967311 | a | stay\nb | 1/4294967291 | b | stay"
  expect grid_of(fine, "1") fails GridError.too_many_ticks
  expect grid_of(mixed_steps, "4", bars: Int.max_value()) fails GridError.too_many_ticks
}

test "a move fits if it ends in time and sounds the accents" {
  grid = grid_of(mixed_steps, "2", accents: "2")
  start = each(0..=12)

  // From 3 or 5 the shuffle misses the accent on tick 6, and from 6 it only has its soft brush
  // there.
  expect grid.fits(grid.moves[1], start) == [0, 1, 2, 4, 7, 8].has(start)
}

test "counting starts again at each bar line" {
  grid = grid_of(mixed_steps, "7/2", bars: 2)
  expect [0, 3, 20, 21, 29].map(tick => "{grid.bar_at(tick)}:{grid.count_at(tick)}")
    == ["1:1", "1:1&", "1:4+1/3", "2:1", "2:2+1/3"]
}

test "a step starts only where all its lines agree, by the count in its bar" {
  rules = "starts | 0, 1/3, 2/4\nstarts | 0, &, 2/3 | hop"
  grid = grid_of(mixed_steps, "3/2", bars: 2, rules: rules)
  start = each(0..15)

  // A beat has 6 ticks, and the second bar begins on tick 9.
  expect grid.fits(grid.moves[0], start) == [0, 2, 3, 6, 8, 9, 11, 12].has(start)
  expect grid.fits(grid.moves[2], start) == [0, 3, 6, 9, 12].has(start)
}

test "a place that no step reaches is harmless, however fine it is" {
  most = Int.max_value()
  grid = grid_of(mixed_steps, "4", rules: "starts | 1/7, {most - 1}/{most}, {most / 2}/{most - 1}")
  expect grid.ticks_per_beat == 6 and grid.moves.all(move => move.places == [3])
}
