// Finds how many phrases depend on each step, which is how many she'd lose by dropping it.
import big { Nat }
import ./catalog {
  Catalog, Ending, all_phrases, dropping_a_move_keeps_the_rest, phrases_are_listed_by_number,
}
import ./grid { Grid }

pub data Dependence { step: Text, phrases: Nat }

// A phrase counts once, however often it has the step.
spec fn use_count(grid: Grid, index: Int, ending: Ending?) -> Int {
  opaque
  all_phrases(grid, ending).count(phrase => phrase.has(index))
}

fn phrases_using(catalog: Catalog, index: Int, ending: Ending?) -> Nat {
  claim result.value() == use_count(catalog.grid, index, ending)

  // The move stays in the list with nowhere to start, since rules know the moves by position.
  var without = catalog.grid
  without.moves[index].places = []
  proof dropping_a_move_keeps_the_rest(catalog.grid, without, index, ending)
  proof phrases_are_listed_by_number(catalog.grid, ending)
  left = Catalog(without).count(ending)
  catalog.count(ending).checked_sub(left) else panic("dropping a step never adds a phrase")
}

pub spec fn has_most_needed_first(ranking: [Dependence]) -> Bool {
  ranking.sorted((a, b) => a.phrases.value() > b.phrases.value())
}

// Every step, with the most needed first. Those that tie stay in the order of her list.
pub fn rank(catalog: Catalog, ending: Ending?) -> List<Dependence> {
  spec grid = catalog.grid
  claim result.size == grid.moves.size
  claim every index, move in grid.moves {
    any row in result {
      row.step == move.step.name and row.phrases.value() == use_count(grid, index, ending)
    }
  }

  claim every row in result {
    any index, move in grid.moves {
      row.step == move.step.name and row.phrases.value() == use_count(grid, index, ending)
    }
  }

  claim has_most_needed_first(result)

  var ranking = List<Dependence>()
  for index, move in catalog.grid.moves {
    invariant ranking.size == index and every at, row in ranking {
      row.step == grid.moves[at].step.name and row.phrases.value() == use_count(grid, at, ending)
    }

    ranking.push(Dependence {
      step: move.step.name,
      phrases: phrases_using(catalog, index, ending),
    })
  }

  ranking.sort_with((a, b) => a.phrases.compare(b.phrases) > 0)
  ranking
}

// The step that the most phrases depend on, and any that tie with it.
pub fn leaders(ranking: [Dependence]) -> List<Dependence> {
  proved require has_most_needed_first(ranking)
  claim every row: Dependence {
    result.has(row)
      == (ranking.has(row)
        and every other in ranking { other.phrases.value() <= row.phrases.value() })
  }

  prove every a: Nat, b: Nat { (a == b) == (a.value() == b.value()) } by { a.equals_by_value(b) }
  ranking.filter(row => row.phrases == ranking[0].phrases)
}
