// Works out when each step of a phrase comes, and which foot does it.
import ./beats { Natural }
import ./catalog { every_phrase_is_counted, is_counted, number_of }
import ./grid { Grid }

pub type Foot = right | left

pub fn Foot.other(self) -> Foot {
  if self is :right { :left } else { :right }
}

// When a step starts, and the foot that begins it.
pub data Placement { start: Natural, foot: Foot }

pub data Footwork { placements: List<Placement>, free_at_end: Foot }

// The foot that bears her weight once she has danced these moves.
spec fn standing_after(grid: Grid, danced: [Int], lead: Foot) -> Foot {
  if (grid.shifts_in(danced) % 2 == 0) == (lead is :right) { :left } else { :right }
}

// `lead` is the foot that's free as the phrase starts.
pub fn dance(grid: Grid, phrase: [Int], lead: Foot) -> Footwork {
  require every index in phrase { 0 <= index < grid.moves.size }

  // A step gets the foot that she's standing on only if it's defined that way.
  claim result.placements.size == phrase.size
  claim every position, placement in result.placements {
    (placement.foot == standing_after(grid, phrase[..position], lead))
      == (grid.moves[phrase[position]].step.foot is :standing)
  }

  claim every position, placement in result.placements {
    placement.start == grid.ticks_in(phrase[..position])
  }

  claim result.free_at_end != standing_after(grid, phrase, lead)

  // A phrase is numbered among the loops just when it leaves her starting foot free.
  claim if grid.is_phrase(phrase) {
    (result.free_at_end == lead) == is_counted(grid, number_of(grid, phrase), :loops)
  } by {
    every_phrase_is_counted(grid, phrase)
  }

  var placements = List<Placement>(), start: Natural = 0, free = lead
  for at, index in phrase {
    invariant free != standing_after(grid, phrase[..at], lead)
      and start == grid.ticks_in(phrase[..at])

    move = grid.moves[index]
    foot = if move.step.foot is :standing { free.other() } else { free }
    placements.push(Placement { start, foot })
    start += move.ticks
    if move.shifts() { free = free.other() }
  }

  Footwork { placements, free_at_end: free }
}
