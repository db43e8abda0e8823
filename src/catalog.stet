// Counts and numbers the phrases that fit a grid, without listing them. There are far too many for
// that, but the ways to finish a phrase depend only on the tick that it has reached, on which foot
// is free, and on the state that her `never` rules have it in.
part proofs/catalog, proofs/listing

import big { Nat }
import random { Rng }
import ./beats { Natural }
import ./grid { Grid, Move, Phrase }
import ./order { State, states_tell_what_avoids }

// Steps loop if they leave free the foot that was free before them. Otherwise they switch, and can
// be repeated on the other side.
pub type Ending = loops | switches

// How the rest of a phrase has to end, once this move is danced.
fn Ending.after(self, move: Move) -> Ending {
  if not move.shifts() { self } else if self is :loops { :switches } else { :loops }
}

pub spec fn ending_by_shifts(grid: Grid, run: [Int]) -> Ending {
  if grid.shifts_in(run) % 2 == 0 { :loops } else { :switches }
}

// The numbering, as the claims describe it. proofs/catalog.stet has the blocks that it rests on.
pub spec fn number_of(grid: Grid, phrase: [Int]) -> Int {
  ending = ending_by_shifts(grid, phrase)
  lowest_number(grid, ending) + block_start(grid, phrase, ending)
}

pub spec fn lowest_number(grid: Grid, ending: Ending?) -> Int {
  if ending == :switches { 1 + ways(grid, 0, 0, :loops) } else { 1 }
}

pub spec fn phrase_count(grid: Grid, ending: Ending?) -> Int {
  if ending is some(chosen) {
    ways(grid, 0, 0, chosen)
  } else {
    ways(grid, 0, 0, :loops) + ways(grid, 0, 0, :switches)
  }
}

// Whether a number is one of those that are counted for this ending.
pub spec fn is_counted(grid: Grid, number: Int, ending: Ending?) -> Bool {
  0 <= number - lowest_number(grid, ending) < phrase_count(grid, ending)
}

// No phrase is left out of the count, or counted under the wrong ending.
pub proof fn every_phrase_is_counted(grid: Grid, phrase: [Int]) {
  require grid.is_phrase(phrase)
  claim every ending: Ending? {
    is_counted(grid, number_of(grid, phrase), ending)
      == (ending is none or ending == ending_by_shifts(grid, phrase))
  }

  states_tell_what_avoids(grid.order, phrase)
  blocks_nest(grid, phrase, 0, ending_by_shifts(grid, phrase))
}

pub proof fn no_two_phrases_share_a_number(grid: Grid, a: [Int], b: [Int]) {
  require grid.is_phrase(a), grid.is_phrase(b), number_of(grid, a) == number_of(grid, b)
  claim a == b

  every_phrase_is_counted(grid, a)
  every_phrase_is_counted(grid, b)
  same_block_same_moves(grid, a, b, 0, ending_by_shifts(grid, a))
}

// Every phrase with this ending. It's far too long a list to build, but it lets a claim say plainly
// what a count is a count of.
pub spec fn all_phrases(grid: Grid, ending: Ending?) -> [[Int]] {
  if ending is some(chosen) {
    completions(grid, [], chosen)
  } else {
    completions(grid, [], :loops) + completions(grid, [], :switches)
  }
}

// The list has only phrases, and has them in the order of their numbers, so none is there twice.
pub proof fn phrases_are_listed_by_number(grid: Grid, ending: Ending?) {
  claim all_phrases(grid, ending).size == phrase_count(grid, ending)
  claim every at, phrase in all_phrases(grid, ending) {
    grid.is_phrase(phrase) and number_of(grid, phrase) == lowest_number(grid, ending) + at
  }

  completions_fill_their_block(grid, [], :loops)
  completions_fill_their_block(grid, [], :switches)
}

pub proof fn every_phrase_is_listed(grid: Grid, ending: Ending?, phrase: [Int]) {
  require grid.is_phrase(phrase), ending is none or ending == ending_by_shifts(grid, phrase)
  claim all_phrases(grid, ending).has(phrase)

  every_phrase_is_counted(grid, phrase)
  phrases_are_listed_by_number(grid, ending)
  listed = all_phrases(grid, ending)[number_of(grid, phrase) - lowest_number(grid, ending)]
  no_two_phrases_share_a_number(grid, listed, phrase)
}

// Counting again without a move counts just the phrases that don't use it.
pub proof fn dropping_a_move_keeps_the_rest(
  grid: Grid,
  without: Grid,
  dropped: Int,
  ending: Ending?,
) {
  require without.drops(grid, dropped)
  claim phrase_count(without, ending)
    == all_phrases(grid, ending).count(phrase => not phrase.has(dropped))

  completions_without(grid, without, dropped, [], :loops)
  completions_without(grid, without, dropped, [], :switches)
}

// How far a run of moves has got.
data Point { tick: Natural = 0, state: State = 0 }

fn Point.after(self, grid: Grid, index: Int) -> Point {
  Point { tick: @tick + grid.moves[index].ticks, state: grid.order.after(@state, index) }
}

// How many ways there are to dance from some point to the end.
data Ways { loops: Nat, switches: Nat }

fn Ways.ending_in(self, ending: Ending) -> read Nat {
  if ending is :loops { @loops } else { @switches }
}

// Each state has its own table, by tick. One table by points would be slower when she has no rules.
pub type Catalog { pub readonly grid: Grid, tables: List<Map<Int, Ways>> }
  claim every state, by_tick in @tables {
    every tick, known in by_tick {
      known.loops.value() == ways(@grid, tick, state, :loops)
        and known.switches.value() == ways(@grid, tick, state, :switches)
    }
  }

// The points that some run of steps ends on, by tick. On a fine grid, most ticks have none.
fn reachable_points(grid: Grid) -> List<Point> {
  var seen = Set.of([Point {}]), waiting: List<Point> = [Point {}]
  while waiting.pop() is some(point) {
    for index, move in grid.moves {
      if not grid.fits(move, point.tick) { continue }
      next = point.after(grid, index)
      if seen.add(next) { waiting.push(next) }
    }
  }

  var points = seen.keys()
  points.sort_by_int(point => point.tick)
  points
}

pub fn Catalog.new(take grid: Grid) -> Catalog {
  claim result.grid == old grid

  points = reachable_points(grid)
  tables = List.filled(grid.order.state_count(), Map<Int, Ways>())
  var catalog = Catalog { grid, tables }
  for point in reverse points { catalog.add_point(point) }
  catalog
}

// Every later point that can be reached has to be in the table already.
fn Catalog.add_point(edit self, point: Point) {
  is_whole = point.tick == @grid.length and @grid.order.closes(point.state)
  var loops = Nat.from_u64(if is_whole { 1 } else { 0 }), switches = Nat.zero()

  // Looking a point up is the slow part, so both endings are added up in one pass.
  for index, move in @grid.moves {
    invariant loops.value()
      == Int(is_whole) + earlier_ways(@grid, index, point.tick, point.state, :loops)
    invariant switches.value() == earlier_ways(@grid, index, point.tick, point.state, :switches)

    if @grid.fits(move, point.tick) {
      rest = @ways_at(point.after(@grid, index))
      loops = loops.add(rest.ending_in(Ending.loops.after(move)))
      switches = switches.add(rest.ending_in(Ending.switches.after(move)))
    }
  }

  @tables[point.state][point.tick] = Ways { loops, switches }
}

fn Catalog.ways_at(self, point: Point) -> read Ways {
  @tables[point.state].get(point.tick) else panic("every point that can be reached is in the table")
}

fn Catalog.ways_from(self, point: Point, ending: Ending) -> read Nat {
  claim result.value() == ways(@grid, point.tick, point.state, ending)

  @ways_at(point).ending_in(ending)
}

// The ways to finish whose next move comes before this position in the list.
fn Catalog.ways_before(self, position: Natural, point: Point, ending: Ending) -> Nat {
  require position <= @grid.moves.size
  claim result.value() == earlier_ways(@grid, position, point.tick, point.state, ending)

  var total = Nat.zero()
  for index in 0..position {
    move = @grid.moves[index]
    if @grid.fits(move, point.tick) {
      total = total.add(@ways_from(point.after(@grid, index), ending.after(move)))
    }
  }

  total
}

// How many phrases have this ending, or either ending if it's none.
pub fn Catalog.count(self, ending: Ending? = none) -> Nat {
  claim result.value() == phrase_count(@grid, ending)

  if ending is some(chosen) { return @ways_from(Point {}, chosen) }
  @ways_from(Point {}, :loops).add(@ways_from(Point {}, :switches))
}

// The phrases that loop are numbered from 1, and those that switch follow them. So a number means
// the same phrase whichever ending she asks for.
pub fn Catalog.first_number(self, ending: Ending? = none) -> Nat {
  claim result.value() == lowest_number(@grid, ending)

  one = Nat.from_u64(1)
  if ending == :switches { one.add(@count(:loops)) } else { one }
}

pub fn Catalog.ending_at(self, number: Nat) -> Ending {
  claim if is_counted(@grid, number.value(), none) { is_counted(@grid, number.value(), result) }

  if number.compare(@count(:loops)) <= 0 { :loops } else { :switches }
}

pub fn Catalog.ending_of(self, phrase: [Int]) -> Ending {
  claim result == ending_by_shifts(@grid, phrase)

  var ending = Ending.loops
  for index in phrase { ending = ending.after(@grid.moves[index]) }

  ending
}

// Finds the next move of the way to finish that has `earlier` others before it. That is left as the
// number of earlier ways that begin with the same move.
fn Catalog.next_move(self, point: Point, ending: Ending, edit earlier: Nat) -> Int {
  claim 0 <= result < @grid.moves.size and @grid.allows(@grid.moves[result], point.tick)
  claim (old earlier).value()
    == earlier_ways(@grid, result, point.tick, point.state, ending) + earlier.value()
  claim earlier.value() < ways_after(@grid, result, point.tick, point.state, ending)

  for index, move in @grid.moves {
    if @grid.fits(move, point.tick) {
      earlier = earlier.checked_sub(@ways_from(point.after(@grid, index), ending.after(move)))
        else return index
    }
  }

  panic("a point's ways are the sum of its moves' ways")
}

// The phrase with this number. Those with the same ending are in dictionary order, by her list.
pub fn Catalog.phrase(self, number: Nat) -> Phrase? {
  claim (result is not none) == is_counted(@grid, number.value(), none)
  claim if result is some(found) {
    @grid.is_phrase(found) and number_of(@grid, found) == number.value()
  }

  ending = @ending_at(number)
  var earlier = try number.checked_sub(@first_number(ending))
  if earlier.compare(@count(ending)) >= 0 { return none }

  var phrase = Phrase(), point = Point {}, rest = ending
  while point.tick < @grid.length {
    invariant @grid.is_opening(phrase) and point.is_end_of(@grid, phrase)
    invariant rest == still_needed(@grid, phrase, ending)
      and earlier.value() < ways(@grid, point.tick, point.state, rest)
    invariant number.value()
      == lowest_number(@grid, ending) + block_start(@grid, phrase, ending) + earlier.value()

    index = @next_move(point, rest, edit earlier)
    phrase.push(index)
    point = point.after(@grid, index)
    rest = rest.after(@grid.moves[index])
  }

  proof states_tell_what_avoids(@grid.order, phrase)
  phrase
}

// The number of this run of moves, or none if it isn't a phrase.
pub fn Catalog.number(self, phrase: [Int]) -> Nat? {
  require every index in phrase { 0 <= index < @grid.moves.size }
  claim (result is not none) == @grid.is_phrase(phrase)
  claim if result is some(found) { found.value() == number_of(@grid, phrase) }

  ending = @ending_of(phrase)
  var number = @first_number(ending), point = Point {}, rest = ending
  for at, index in phrase {
    invariant @grid.is_opening(phrase[..at]) and point.is_end_of(@grid, phrase[..at])
    invariant rest == still_needed(@grid, phrase[..at], ending)
    invariant number.value()
      == lowest_number(@grid, ending) + block_start(@grid, phrase[..at], ending)

    proof openings_nest(@grid, phrase, at + 1)
    move = @grid.moves[index]
    if not @grid.fits(move, point.tick) { return none }
    number = number.add(@ways_before(index, point, rest))
    point = point.after(@grid, index)
    rest = rest.after(move)
  }

  proof states_tell_what_avoids(@grid.order, phrase)
  if point.tick == @grid.length and @grid.order.closes(point.state) { number } else { none }
}

// Makes up a phrase, choosing each move evenly from those that leave some way to finish.
pub fn Catalog.wander(self, ending: Ending, edit rng: Rng) -> Phrase {
  claim ending_by_shifts(@grid, result) == ending

  var phrase = Phrase(), point = Point {}, rest = ending
  while point.tick < @grid.length {
    invariant rest == still_needed(@grid, phrase, ending)
      and (point.tick == 0 or ways(@grid, point.tick, point.state, rest) > 0)

    var open = List<Int>()
    for index, move in @grid.moves {
      invariant every i in open {
        0 <= i < index and ways_after(@grid, i, point.tick, point.state, rest) > 0
      }

      if @grid.fits(move, point.tick)
          and not @ways_from(point.after(@grid, index), rest.after(move)).is_zero() {
        open.push(index)
      }
    }

    chosen = rng.choice(open) else panic("some phrase has this ending")
    phrase.push(chosen)
    point = point.after(@grid, chosen)
    rest = rest.after(@grid.moves[chosen])
  }

  phrase
}

pub data Numbered { number: Nat, phrase: Phrase }

// Whether the number is that of the phrase beside it.
pub spec fn Numbered.is_true_to(self, grid: Grid) -> Bool {
  grid.is_phrase(@phrase) and number_of(grid, @phrase) == @number.value()
}

pub fn Catalog.look_up(self, number: Nat) -> Numbered? {
  claim (result is not none) == is_counted(@grid, number.value(), none)
  claim if result is some(found) { found.number == number and found.is_true_to(@grid) }

  Numbered { number, phrase: try @phrase(number) }
}
