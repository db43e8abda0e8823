import ./model { Meter, PlainRule, Stress, World, varied_steps }
import ./samples { catalog_of }

fn expect_the_models_ranking(world: World, rules: [PlainRule], ending: Ending?) {
  var phrases = List<List<Int>>()
  if ending != :switches { phrases += world.phrases(same_foot: true, rules) }
  if ending != :loops { phrases += world.phrases(same_foot: false, rules) }
  var expected =
    List.filled_by(world.steps().size, step => (step, phrases.count(run => run.has(step))))
  expected.sort_by(((_, uses)) => -uses)

  expect rank(catalog_of(world, rules), ending).map(row => "{row.step} {row.phrases}")
    == expected.map(((step, uses)) => "s{step} {uses}")
}

test "a phrase counts once for each step that it uses" (world: World, ending: Ending?) {
  expect_the_models_ranking(world, [], ending)
}

test "only the phrases that keep her rules count" (
  meter: Meter,
  rules: [PlainRule?; 4],
  ending: Ending?,
) {
  world = World { choices: varied_steps, meter, stress: Stress.free }
  expect_the_models_ranking(world, rules.filter_map(rule => rule), ending)
}
