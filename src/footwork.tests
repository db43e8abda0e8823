import ./samples { grid_of, mixed_steps }

test "shuffle hop step changes sides, with the hop on the standing foot" {
  footwork = dance(grid_of(mixed_steps, "3"), [1, 2, 0, 1, 2, 0], :right)
  expect footwork.placements.map(step => step.foot) == [:right, :left, :right, :left, :right, :left]
  expect footwork.placements.map(step => step.start) == [0, 4, 6, 9, 13, 15]
  expect footwork.free_at_end == :right
}

test "a step may leave from the standing foot and land on the other" {
  grid = grid_of("pullback change | 1 | spank land | shift | standing", "3")
  footwork = dance(grid, [0, 0, 0], :left)
  expect footwork.placements.map(step => step.foot) == [:right, :left, :right]
  expect footwork.free_at_end == :right
}
