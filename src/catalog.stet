// Counts the phrases that fit a grid, without listing them. There are far too many for that, but
// the ways to finish a phrase depend only on the tick that it has reached and on which foot is
// free.
import big { Nat }
import ./beats { Natural }
import ./grid { Grid, Move }

// Steps loop if they leave free the foot that was free before them. Otherwise they switch, and can
// be repeated on the other side.
pub type Ending = loops | switches

// How the rest of a phrase has to end, once this move is danced.
fn Ending.after(self, move: Move) -> Ending {
  if not move.shifts() { self } else if self is :loops { :switches } else { :loops }
}

// How many ways there are to dance from some tick to the end.
data Ways { loops: Nat, switches: Nat }

pub type Catalog { pub readonly grid: Grid, ways_by_tick: Map<Int, Ways> = Map() }

// The ticks that some run of steps ends on, in order. On a fine grid, most ticks aren't among them.
fn reachable_ticks(grid: Grid) -> List<Natural> {
  var seen = Set<Natural>.of([0]), waiting: List<Natural> = [0]
  while waiting.pop() is some(tick) {
    for move in grid.moves {
      if grid.fits(move, tick) and seen.add(tick + move.ticks) { waiting.push(tick + move.ticks) }
    }
  }

  seen.keys().sorted()
}

pub fn Catalog.new(take grid: Grid) -> Catalog {
  ticks = reachable_ticks(grid)
  var catalog = Catalog { grid }
  for tick in reverse ticks { catalog.add_tick(tick) }
  catalog
}

// Every later tick that can be reached has to be in the table already.
fn Catalog.add_tick(edit self, tick: Natural) {
  ways = if tick == @grid.length {
    Ways { loops: Nat.from_u64(1), switches: Nat.zero() }
  } else {
    Ways {
      loops: @ways_before(@grid.moves.size, tick, :loops),
      switches: @ways_before(@grid.moves.size, tick, :switches),
    }
  }

  @ways_by_tick[tick] = ways
}

fn Catalog.ways_from(self, tick: Natural, ending: Ending) -> read Nat {
  ways = @ways_by_tick.get(tick) else panic("every tick that can be reached is in the table")
  if ending is :loops { ways.loops } else { ways.switches }
}

// The ways to finish whose next move comes before this position in the list.
fn Catalog.ways_before(self, position: Natural, tick: Natural, ending: Ending) -> Nat {
  var total = Nat.zero()
  for index in 0..position {
    move = @grid.moves[index]
    if @grid.fits(move, tick) {
      total = total.add(@ways_from(tick + move.ticks, ending.after(move)))
    }
  }

  total
}

// How many phrases have this ending, or either ending if it's none.
pub fn Catalog.count(self, ending: Ending? = none) -> Nat {
  if ending is some(chosen) { return @ways_from(0, chosen) }
  @ways_from(0, :loops).add(@ways_from(0, :switches))
}
