// What the commands print.
import big { Nat }
import unicode
import ./catalog { Catalog, Ending, Numbered }
import ./footwork { Foot, dance }
import ./grid { Grid, Move }

table heading(ending: Ending) -> Str {
  :loops    => "loop"
  :switches => "repeat on the other side"
}

fn amount(count: Nat) -> Text { count.decimal().with_commas() }

pub fn counts(catalog: Catalog, ending: Ending?) -> Text {
  var rows: List<List<Text>> = [["", "phrases"]]
  for each_ending in Ending.all {
    if ending is none or ending == each_ending {
      rows.push([heading(each_ending), amount(catalog.count(each_ending))])
    }
  }

  if ending is none { rows.push(["in all", amount(catalog.count())]) }
  unicode.format_table(rows, [:left, :right])
}

// A move's sounds as she wrote them, with a > on each that takes an accent.
fn sounds(grid: Grid, move: Move, start: Int) -> Text {
  var words = List<Text>()
  for index, slot in move.step.slots {
    tick = start + index * (move.ticks / move.step.slots.size)
    words.push(match slot {
      :sound(name) => if grid.accents.has(tick) { ">{name}" } else { name }
      :soft(name) => "({name})"
      :silence => "-"
    })
  }

  words.join(" ")
}

// A phrase written out to dance from.
pub fn chart(catalog: Catalog, numbered: Numbered, lead: Foot) -> Text {
  grid = catalog.grid
  footwork = dance(grid, numbered.phrase, lead)
  var rows: List<List<Text>> = [["bar", "count", "foot", "step", "sounds"]], last_bar = 0
  for position, placement in footwork.placements {
    move = grid.moves[numbered.phrase[position]]
    bar = grid.bar_at(placement.start)
    rows.push([
      if bar == last_bar { "" } else { "{bar}" },
      grid.count_at(placement.start).text(),
      placement.foot.name,
      move.step.name,
      sounds(grid, move, placement.start),
    ])
    last_bar = bar
  }

  free = footwork.free_at_end
  ending = if free == lead { "loops" } else { "repeats on the other side" }
  "Phrase {numbered.number} leaves the {free.name} foot free, so it {ending}.\n"
    + unicode.format_table(rows, [:right])
}
