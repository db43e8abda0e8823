// Counts and numbers the phrases that fit a grid, without listing them. There are far too many for
// that, but the ways to finish a phrase depend only on the tick that it has reached and on which
// foot is free.
import big { Nat }
import random { Rng }
import ./beats { Natural }
import ./grid { Grid, Move, Phrase }

// Steps loop if they leave free the foot that was free before them. Otherwise they switch, and can
// be repeated on the other side.
pub type Ending = loops | switches

// How the rest of a phrase has to end, once this move is danced.
fn Ending.after(self, move: Move) -> Ending {
  if not move.shifts() { self } else if self is :loops { :switches } else { :loops }
}

// How many ways there are to dance from some tick to the end.
data Ways { loops: Nat, switches: Nat }

pub type Catalog { pub readonly grid: Grid, ways_by_tick: Map<Int, Ways> = Map() }

// The ticks that some run of steps ends on, in order. On a fine grid, most ticks aren't among them.
fn reachable_ticks(grid: Grid) -> List<Natural> {
  var seen = Set<Natural>.of([0]), waiting: List<Natural> = [0]
  while waiting.pop() is some(tick) {
    for move in grid.moves {
      if grid.fits(move, tick) and seen.add(tick + move.ticks) { waiting.push(tick + move.ticks) }
    }
  }

  seen.keys().sorted()
}

pub fn Catalog.new(take grid: Grid) -> Catalog {
  ticks = reachable_ticks(grid)
  var catalog = Catalog { grid }
  for tick in reverse ticks { catalog.add_tick(tick) }
  catalog
}

// Every later tick that can be reached has to be in the table already.
fn Catalog.add_tick(edit self, tick: Natural) {
  ways = if tick == @grid.length {
    Ways { loops: Nat.from_u64(1), switches: Nat.zero() }
  } else {
    Ways {
      loops: @ways_before(@grid.moves.size, tick, :loops),
      switches: @ways_before(@grid.moves.size, tick, :switches),
    }
  }

  @ways_by_tick[tick] = ways
}

fn Catalog.ways_from(self, tick: Natural, ending: Ending) -> read Nat {
  ways = @ways_by_tick.get(tick) else panic("every tick that can be reached is in the table")
  if ending is :loops { ways.loops } else { ways.switches }
}

// The ways to finish whose next move comes before this position in the list.
fn Catalog.ways_before(self, position: Natural, tick: Natural, ending: Ending) -> Nat {
  var total = Nat.zero()
  for index in 0..position {
    move = @grid.moves[index]
    if @grid.fits(move, tick) {
      total = total.add(@ways_from(tick + move.ticks, ending.after(move)))
    }
  }

  total
}

// How many phrases have this ending, or either ending if it's none.
pub fn Catalog.count(self, ending: Ending? = none) -> Nat {
  if ending is some(chosen) { return @ways_from(0, chosen) }
  @ways_from(0, :loops).add(@ways_from(0, :switches))
}

// The phrases that loop are numbered from 1, and those that switch follow them. So a number means
// the same phrase whichever ending she asks for.
pub fn Catalog.first_number(self, ending: Ending? = none) -> Nat {
  one = Nat.from_u64(1)
  if ending == :switches { one.add(@count(:loops)) } else { one }
}

pub fn Catalog.ending_at(self, number: Nat) -> Ending {
  if number.compare(@count(:loops)) <= 0 { :loops } else { :switches }
}

pub fn Catalog.ending_of(self, phrase: [Int]) -> Ending {
  var ending = Ending.loops
  for index in reverse phrase { ending = ending.after(@grid.moves[index]) }
  ending
}

// Finds the next move of the way to finish that has `earlier` others before it. That is left as the
// number of earlier ways that begin with the same move.
fn Catalog.next_move(self, tick: Natural, ending: Ending, edit earlier: Nat) -> Int {
  for index, move in @grid.moves {
    if @grid.fits(move, tick) {
      earlier =
        earlier.checked_sub(@ways_from(tick + move.ticks, ending.after(move))) else return index
    }
  }

  panic("a tick's ways are the sum of its moves' ways")
}

// The phrase with this number. Those with the same ending are in dictionary order, by her list.
pub fn Catalog.phrase(self, number: Nat) -> Phrase? {
  var ending = @ending_at(number)
  var earlier = try number.checked_sub(@first_number(ending))
  if earlier.compare(@count(ending)) >= 0 { return none }

  var phrase = Phrase(), tick: Natural = 0
  while tick < @grid.length {
    index = @next_move(tick, ending, edit earlier)
    phrase.push(index)
    tick += @grid.moves[index].ticks
    ending = ending.after(@grid.moves[index])
  }

  phrase
}

// The number of this run of moves, or none if it doesn't fill the bars and sound the accents.
pub fn Catalog.number(self, phrase: [Int]) -> Nat? {
  require every index in phrase { 0 <= index < @grid.moves.size }

  var ending = @ending_of(phrase), tick: Natural = 0
  var number = @first_number(ending)
  for index in phrase {
    move = @grid.moves[index]
    if not @grid.fits(move, tick) { return none }
    number = number.add(@ways_before(index, tick, ending))
    tick += move.ticks
    ending = ending.after(move)
  }

  if tick == @grid.length { number } else { none }
}

// Makes up a phrase, choosing each move evenly from those that leave some way to finish.
pub fn Catalog.wander(self, ending: Ending, edit rng: Rng) -> Phrase {
  var phrase = Phrase(), tick: Natural = 0, rest = ending
  while tick < @grid.length {
    var open = List<Int>()
    for index, move in @grid.moves {
      if @grid.fits(move, tick) and not @ways_from(tick + move.ticks, rest.after(move)).is_zero() {
        open.push(index)
      }
    }

    chosen = rng.choice(open) else panic("some phrase has this ending")
    phrase.push(chosen)
    tick += @grid.moves[chosen].ticks
    rest = rest.after(@grid.moves[chosen])
  }

  phrase
}

pub data Numbered { number: Nat, phrase: Phrase }

pub data NoSuchPhrase { number: Nat, count: Nat }

pub NoSuchPhrase is Shown {
  fn text(self) -> LogLine {
    if @count.is_zero() { return "no phrase fits these bars and accents" }
    "there's no phrase {@number}. They're numbered from 1 to {@count}"
  }
}

pub fn Catalog.look_up(self, number: Nat) -> Numbered {
  phrase = @phrase(number) else fail NoSuchPhrase { number, count: @count() }
  Numbered { number, phrase }
}
