import ./model { World }
import ./samples { catalog_of }

test "a phrase counts once for each step that it uses" (world: World, ending: Ending?) {
  var phrases = List<List<Int>>()
  if ending != :switches { phrases += world.phrases(same_foot: true) }
  if ending != :loops { phrases += world.phrases(same_foot: false) }
  var expected =
    List.filled_by(world.steps().size, step => (step, phrases.count(run => run.has(step))))
  expected.sort_by(((_, uses)) => -uses)

  expect rank(catalog_of(world), ending).map(row => "{row.step} {row.phrases}")
    == expected.map(((step, uses)) => "s{step} {uses}")
}
