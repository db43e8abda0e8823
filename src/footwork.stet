// Works out when each step of a phrase comes, and which foot does it.
import ./beats { Natural }
import ./grid { Grid }

pub type Foot = right | left

pub fn Foot.other(self) -> Foot {
  if self is :right { :left } else { :right }
}

// When a step starts, and the foot that begins it.
pub data Placement { start: Natural, foot: Foot }

pub data Footwork { placements: List<Placement>, free_at_end: Foot }

// `lead` is the foot that's free as the phrase starts.
pub fn dance(grid: Grid, phrase: [Int], lead: Foot) -> Footwork {
  require every index in phrase { 0 <= index < grid.moves.size }

  var placements = List<Placement>(), start: Natural = 0, free = lead
  for index in phrase {
    move = grid.moves[index]
    foot = if move.step.foot is :standing { free.other() } else { free }
    placements.push(Placement { start, foot })
    start += move.ticks
    if move.shifts() { free = free.other() }
  }

  Footwork { placements, free_at_end: free }
}
