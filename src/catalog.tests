import ./model { Meter, PlainRule, Stress, World, varied_steps }
import ./samples { catalog_of, grid_of, mixed_steps }

test "the counts match the model's" (world: World) {
  catalog = catalog_of(world)
  expect catalog.count(:loops).decimal() == "{world.phrases(same_foot: true).size}"
  expect catalog.count(:switches).decimal() == "{world.phrases(same_foot: false).size}"
}

test "halves and triplets only mix where they add up" {
  // They are step step, shuffle hop, hop shuffle, and three hops.
  expect Catalog(grid_of(mixed_steps, "1")).count().decimal() == "4"
  expect Catalog(grid_of(mixed_steps, "5/4")).count().is_zero()
}

test "a count can outgrow any machine word" {
  catalog = Catalog(grid_of("step | 1/4 | step | shift\ndig | 1/4 | dig | stay", "4", bars: 16))
  expect catalog.count(each(Ending.all)) == Nat.from_u64(2).pow(255)
}

test "a very fine grid costs no more than a coarse one" {
  near_thirds = "a | 1/3 | a | stay\nb | 333333333333/1000000000000 | b | stay"
  expect Catalog(grid_of(near_thirds, "4")).count().decimal() == "1"
}

fn expect_the_models_numbers(world: World, rules: [PlainRule]) {
  catalog = catalog_of(world, rules)
  loops = world.phrases(same_foot: true, rules)
  all = loops + world.phrases(same_foot: false, rules)
  for index, phrase in all {
    number = Nat.from_u64(u64(index + 1))
    expect catalog.phrase(number) == phrase
    expect catalog.number(phrase) == number
    expect (catalog.ending_of(phrase) is :loops) == (index < loops.size)
  }

  expect catalog.phrase(Nat.zero()) is none
  expect catalog.phrase(Nat.from_u64(u64(all.size + 1))) is none
}

test "the numbers run through the model's phrases, with the loops first" (world: World) {
  expect_the_models_numbers(world, [])
}

test "the phrases that keep her rules are numbered without gaps" (
  world: World,
  rules: [PlainRule?; 4],
) {
  chosen = rules.filter_map(rule => rule)
  expect_the_models_numbers(world, chosen)
  for meter in Meter.all {
    expect_the_models_numbers(World { choices: varied_steps, meter, stress: Stress.free }, chosen)
  }
}

test "a run that's short, long or off the accent has no number" {
  catalog = Catalog(grid_of(mixed_steps, "1", accents: "1"))
  runs: List<Phrase> = [[], [0], [0, 2], [0, 1], [0, 0, 0], [1, 2]]
  expect runs.all(run => catalog.number(run) is none)
  expect catalog.number([2, 1]) == Nat.from_u64(2)
}

test "a huge number leads to a phrase, and back" (digits: [u8; 12]) {
  catalog = Catalog(grid_of(mixed_steps, "4", bars: 16, accents: "1"))
  number = Nat.from_bytes(digits).add(Nat.from_u64(1))
  expect catalog.phrase(number) is some(phrase) and catalog.number(phrase) == number
}

test "a run that breaks a rule has no number, even if only its end meets its beginning" {
  catalog = Catalog(grid_of(mixed_steps, "1", rules: "never | hop | shuffle"))
  expect catalog.number([2, 1]) is none and catalog.number([1, 2]) is none
  expect catalog.number([2, 2, 2]) == Nat.from_u64(2)
}

test "rings without two toes in a row are counted by the Lucas numbers" {
  steps = "toe | 1 | toe | stay\nheel | 1 | heel | stay"
  var lucas = (Nat.from_u64(2), Nat.from_u64(1))
  for beats in 1..=128 {
    lucas = (lucas.1, lucas.0.add(lucas.1))
    expect Catalog(grid_of(steps, "{beats}", rules: "never | toe | toe")).count() == lucas.0
  }
}
