import ./model { World }
import ./samples { grid_of, mixed_steps }

fn catalog_of(world: World) -> Catalog {
  Catalog(grid_of(world.step_list(), world.meter.beats, world.meter.bars, world.stress.text))
}

test "the counts match the model's" (world: World) {
  catalog = catalog_of(world)
  expect catalog.count(:loops).decimal() == "{world.phrases(same_foot: true).size}"
  expect catalog.count(:switches).decimal() == "{world.phrases(same_foot: false).size}"
}

test "halves and triplets only mix where they add up" {
  // They are step step, shuffle hop, hop shuffle, and three hops.
  expect Catalog(grid_of(mixed_steps, "1")).count().decimal() == "4"
  expect Catalog(grid_of(mixed_steps, "5/4")).count().is_zero()
}

test "a count can outgrow any machine word" {
  catalog = Catalog(grid_of("step | 1/4 | step | shift\ndig | 1/4 | dig | stay", "4", bars: 16))
  expect catalog.count(each(Ending.all)) == Nat.from_u64(2).pow(255)
}

test "a very fine grid costs no more than a coarse one" {
  near_thirds = "a | 1/3 | a | stay\nb | 333333333333/1000000000000 | b | stay"
  expect Catalog(grid_of(near_thirds, "4")).count().decimal() == "1"
}
