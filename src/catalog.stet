// Counts and numbers the phrases that fit a grid, without listing them. There are far too many for
// that, but the ways to finish a phrase depend only on the tick that it has reached and on which
// foot is free.
part proofs/catalog, proofs/listing

import big { Nat }
import random { Rng }
import ./beats { Natural }
import ./grid { Grid, Move, Phrase }

// Steps loop if they leave free the foot that was free before them. Otherwise they switch, and can
// be repeated on the other side.
pub type Ending = loops | switches

// How the rest of a phrase has to end, once this move is danced.
fn Ending.after(self, move: Move) -> Ending {
  if not move.shifts() { self } else if self is :loops { :switches } else { :loops }
}

pub spec fn ending_by_shifts(grid: Grid, run: [Int]) -> Ending {
  if grid.shifts_in(run) % 2 == 0 { :loops } else { :switches }
}

// The numbering, as the claims describe it. proofs/catalog.stet has the blocks that it rests on.
pub spec fn number_of(grid: Grid, phrase: [Int]) -> Int {
  ending = ending_by_shifts(grid, phrase)
  lowest_number(grid, ending) + block_start(grid, phrase, ending)
}

pub spec fn lowest_number(grid: Grid, ending: Ending?) -> Int {
  if ending == :switches { 1 + ways(grid, 0, :loops) } else { 1 }
}

pub spec fn phrase_count(grid: Grid, ending: Ending?) -> Int {
  if ending is some(chosen) {
    ways(grid, 0, chosen)
  } else {
    ways(grid, 0, :loops) + ways(grid, 0, :switches)
  }
}

// Whether a number is one of those that are counted for this ending.
pub spec fn is_counted(grid: Grid, number: Int, ending: Ending?) -> Bool {
  0 <= number - lowest_number(grid, ending) < phrase_count(grid, ending)
}

// No phrase is left out of the count, or counted under the wrong ending.
pub proof fn every_phrase_is_counted(grid: Grid, phrase: [Int]) {
  require grid.is_phrase(phrase)
  claim every ending: Ending? {
    is_counted(grid, number_of(grid, phrase), ending)
      == (ending is none or ending == ending_by_shifts(grid, phrase))
  }

  blocks_nest(grid, phrase, 0, ending_by_shifts(grid, phrase))
}

pub proof fn no_two_phrases_share_a_number(grid: Grid, a: [Int], b: [Int]) {
  require grid.is_phrase(a), grid.is_phrase(b), number_of(grid, a) == number_of(grid, b)
  claim a == b

  every_phrase_is_counted(grid, a)
  every_phrase_is_counted(grid, b)
  same_block_same_moves(grid, a, b, 0, ending_by_shifts(grid, a))
}

// Every phrase with this ending. It's far too long a list to build, but it lets a claim say plainly
// what a count is a count of.
pub spec fn all_phrases(grid: Grid, ending: Ending?) -> [[Int]] {
  if ending is some(chosen) {
    completions(grid, [], chosen)
  } else {
    completions(grid, [], :loops) + completions(grid, [], :switches)
  }
}

// The list has only phrases, and has them in the order of their numbers, so none is there twice.
pub proof fn phrases_are_listed_by_number(grid: Grid, ending: Ending?) {
  claim all_phrases(grid, ending).size == phrase_count(grid, ending)
  claim every at, phrase in all_phrases(grid, ending) {
    grid.is_phrase(phrase) and number_of(grid, phrase) == lowest_number(grid, ending) + at
  }

  completions_fill_their_block(grid, [], :loops)
  completions_fill_their_block(grid, [], :switches)
}

pub proof fn every_phrase_is_listed(grid: Grid, ending: Ending?, phrase: [Int]) {
  require grid.is_phrase(phrase), ending is none or ending == ending_by_shifts(grid, phrase)
  claim all_phrases(grid, ending).has(phrase)

  every_phrase_is_counted(grid, phrase)
  phrases_are_listed_by_number(grid, ending)
  listed = all_phrases(grid, ending)[number_of(grid, phrase) - lowest_number(grid, ending)]
  no_two_phrases_share_a_number(grid, listed, phrase)
}

// Counting again without a move counts just the phrases that don't use it.
pub proof fn dropping_a_move_keeps_the_rest(
  grid: Grid,
  without: Grid,
  dropped: Int,
  ending: Ending?,
) {
  require without.drops(grid, dropped)
  claim phrase_count(without, ending)
    == all_phrases(grid, ending).count(phrase => not phrase.has(dropped))

  completions_without(grid, without, dropped, [], :loops)
  completions_without(grid, without, dropped, [], :switches)
}

// How many ways there are to dance from some tick to the end.
data Ways { loops: Nat, switches: Nat }

pub type Catalog { pub readonly grid: Grid, ways_by_tick: Map<Int, Ways> = Map() }
  claim every tick, known in @ways_by_tick {
    known.loops.value() == ways(@grid, tick, :loops)
      and known.switches.value() == ways(@grid, tick, :switches)
  }

// The ticks that some run of steps ends on, in order. On a fine grid, most ticks aren't among them.
fn reachable_ticks(grid: Grid) -> List<Natural> {
  var seen = Set<Natural>.of([0]), waiting: List<Natural> = [0]
  while waiting.pop() is some(tick) {
    for move in grid.moves {
      if grid.fits(move, tick) and seen.add(tick + move.ticks) { waiting.push(tick + move.ticks) }
    }
  }

  seen.keys().sorted()
}

pub fn Catalog.new(take grid: Grid) -> Catalog {
  claim result.grid == old grid

  ticks = reachable_ticks(grid)
  var catalog = Catalog { grid }
  for tick in reverse ticks { catalog.add_tick(tick) }
  catalog
}

// Every later tick that can be reached has to be in the table already.
fn Catalog.add_tick(edit self, tick: Natural) {
  known = if tick == @grid.length {
    Ways { loops: Nat.from_u64(1), switches: Nat.zero() }
  } else {
    Ways {
      loops: @ways_before(@grid.moves.size, tick, :loops),
      switches: @ways_before(@grid.moves.size, tick, :switches),
    }
  }

  @ways_by_tick[tick] = known
}

fn Catalog.ways_from(self, tick: Natural, ending: Ending) -> read Nat {
  claim result.value() == ways(@grid, tick, ending)

  known = @ways_by_tick.get(tick) else panic("every tick that can be reached is in the table")
  if ending is :loops { known.loops } else { known.switches }
}

// The ways to finish whose next move comes before this position in the list.
fn Catalog.ways_before(self, position: Natural, tick: Natural, ending: Ending) -> Nat {
  require position <= @grid.moves.size
  claim result.value() == earlier_ways(@grid, position, tick, ending)

  var total = Nat.zero()
  for index in 0..position {
    move = @grid.moves[index]
    if @grid.fits(move, tick) {
      total = total.add(@ways_from(tick + move.ticks, ending.after(move)))
    }
  }

  total
}

// How many phrases have this ending, or either ending if it's none.
pub fn Catalog.count(self, ending: Ending? = none) -> Nat {
  claim result.value() == phrase_count(@grid, ending)

  if ending is some(chosen) { return @ways_from(0, chosen) }
  @ways_from(0, :loops).add(@ways_from(0, :switches))
}

// The phrases that loop are numbered from 1, and those that switch follow them. So a number means
// the same phrase whichever ending she asks for.
pub fn Catalog.first_number(self, ending: Ending? = none) -> Nat {
  claim result.value() == lowest_number(@grid, ending)

  one = Nat.from_u64(1)
  if ending == :switches { one.add(@count(:loops)) } else { one }
}

pub fn Catalog.ending_at(self, number: Nat) -> Ending {
  claim if is_counted(@grid, number.value(), none) { is_counted(@grid, number.value(), result) }

  if number.compare(@count(:loops)) <= 0 { :loops } else { :switches }
}

pub fn Catalog.ending_of(self, phrase: [Int]) -> Ending {
  claim result == ending_by_shifts(@grid, phrase)

  var ending = Ending.loops
  for index in phrase { ending = ending.after(@grid.moves[index]) }

  ending
}

// Finds the next move of the way to finish that has `earlier` others before it. That is left as the
// number of earlier ways that begin with the same move.
fn Catalog.next_move(self, tick: Natural, ending: Ending, edit earlier: Nat) -> Int {
  claim 0 <= result < @grid.moves.size and @grid.allows(@grid.moves[result], tick)
  claim (old earlier).value() == earlier_ways(@grid, result, tick, ending) + earlier.value()
  claim earlier.value()
    < ways(@grid, tick + @grid.moves[result].ticks, ending.after(@grid.moves[result]))

  for index, move in @grid.moves {
    if @grid.fits(move, tick) {
      earlier =
        earlier.checked_sub(@ways_from(tick + move.ticks, ending.after(move))) else return index
    }
  }

  panic("a tick's ways are the sum of its moves' ways")
}

// The phrase with this number. Those with the same ending are in dictionary order, by her list.
pub fn Catalog.phrase(self, number: Nat) -> Phrase? {
  claim (result is not none) == is_counted(@grid, number.value(), none)
  claim if result is some(found) {
    @grid.is_phrase(found) and number_of(@grid, found) == number.value()
  }

  ending = @ending_at(number)
  var earlier = try number.checked_sub(@first_number(ending))
  if earlier.compare(@count(ending)) >= 0 { return none }

  var phrase = Phrase(), tick: Natural = 0, rest = ending
  while tick < @grid.length {
    invariant @grid.is_opening(phrase) and tick == @grid.ticks_in(phrase)
    invariant rest == still_needed(@grid, phrase, ending)
      and earlier.value() < ways(@grid, tick, rest)
    invariant number.value()
      == lowest_number(@grid, ending) + block_start(@grid, phrase, ending) + earlier.value()

    index = @next_move(tick, rest, edit earlier)
    proof one_more_move(@grid, phrase, index, ending)
    phrase.push(index)
    tick += @grid.moves[index].ticks
    rest = rest.after(@grid.moves[index])
  }

  phrase
}

// The number of this run of moves, or none if it doesn't fill the bars and sound the accents.
pub fn Catalog.number(self, phrase: [Int]) -> Nat? {
  require every index in phrase { 0 <= index < @grid.moves.size }
  claim (result is not none) == @grid.is_phrase(phrase)
  claim if result is some(found) { found.value() == number_of(@grid, phrase) }

  ending = @ending_of(phrase)
  var number = @first_number(ending), tick: Natural = 0, rest = ending
  for at, index in phrase {
    invariant @grid.is_opening(phrase[..at]) and tick == @grid.ticks_in(phrase[..at])
    invariant rest == still_needed(@grid, phrase[..at], ending)
    invariant number.value()
      == lowest_number(@grid, ending) + block_start(@grid, phrase[..at], ending)

    proof openings_nest(@grid, phrase, at + 1)
    move = @grid.moves[index]
    if not @grid.fits(move, tick) { return none }
    number = number.add(@ways_before(index, tick, rest))
    tick += move.ticks
    rest = rest.after(move)
  }

  if tick == @grid.length { number } else { none }
}

// Makes up a phrase, choosing each move evenly from those that leave some way to finish.
pub fn Catalog.wander(self, ending: Ending, edit rng: Rng) -> Phrase {
  claim ending_by_shifts(@grid, result) == ending

  var phrase = Phrase(), tick: Natural = 0, rest = ending
  while tick < @grid.length {
    invariant rest == still_needed(@grid, phrase, ending)
      and (tick == 0 or ways(@grid, tick, rest) > 0)

    var open = List<Int>()
    for index, move in @grid.moves {
      invariant every i in open {
        0 <= i < index and ways(@grid, tick + @grid.moves[i].ticks, rest.after(@grid.moves[i])) > 0
      }

      if @grid.fits(move, tick) and not @ways_from(tick + move.ticks, rest.after(move)).is_zero() {
        open.push(index)
      }
    }

    chosen = rng.choice(open) else panic("some phrase has this ending")
    phrase.push(chosen)
    tick += @grid.moves[chosen].ticks
    rest = rest.after(@grid.moves[chosen])
  }

  phrase
}

pub data Numbered { number: Nat, phrase: Phrase }

// Whether the number is that of the phrase beside it.
pub spec fn Numbered.is_true_to(self, grid: Grid) -> Bool {
  grid.is_phrase(@phrase) and number_of(grid, @phrase) == @number.value()
}

pub data NoSuchPhrase { number: Nat, count: Nat }

pub NoSuchPhrase is Shown {
  fn text(self) -> LogLine {
    if @count.is_zero() { return "no phrase fits these bars and accents" }
    "there's no phrase {@number}. They're numbered from 1 to {@count}"
  }
}

pub fn Catalog.look_up(self, number: Nat) -> Numbered {
  claim succeeds == is_counted(@grid, number.value(), none)
  claim if succeeds { result.number == number and result.is_true_to(@grid) }

  phrase = @phrase(number) else fail NoSuchPhrase { number, count: @count() }
  Numbered { number, phrase }
}
