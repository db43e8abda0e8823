// Finds how many phrases depend on each step, which is how many she'd lose by dropping it.
import big { Nat }
import ./catalog { Catalog, Ending }

pub data Dependence { step: Text, phrases: Nat }

fn phrases_using(catalog: Catalog, index: Int, ending: Ending?) -> Nat {
  var without = catalog.grid
  _ = without.moves.remove(index)
  left = Catalog(without).count(ending)
  catalog.count(ending).checked_sub(left) else panic("dropping a step never adds a phrase")
}

// Every step, with the most needed first. Those that tie stay in the order of her list.
pub fn rank(catalog: Catalog, ending: Ending?) -> List<Dependence> {
  var ranking = List<Dependence>()
  for index, move in catalog.grid.moves {
    ranking.push(Dependence {
      step: move.step.name,
      phrases: phrases_using(catalog, index, ending),
    })
  }

  ranking.sort_with((a, b) => a.phrases.compare(b.phrases) > 0)
  ranking
}
