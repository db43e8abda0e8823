// Lays the steps, the bars and the accents on one grid of ticks. A tick divides every fraction in
// use, so that triplets and halves add up as whole numbers and nothing is ever rounded.
import ./beats { Accent, Beats, Count, Natural, Positive }
import ./steps { Step }

// The music that a phrase has to fit.
pub data Music { bar: Beats, bars: Positive = 1, accents: List<Accent> = [] }
  where bar.numerator >= 1

// A step, measured in ticks.
pub data Move {
  step: Step,
  ticks: Positive,
  strikes: List<Int>,  // How long after its start come the sounds that can carry an accent.
}

pub data Grid {
  ticks_per_beat: Positive,
  bar_ticks: Positive,
  length: Positive,
  accents: List<Int>,  // Ticks since the start of the phrase.
  moves: List<Move>,
} where accents.is_sorted(), every accent in accents { 0 <= accent < length }

// Positions in a grid's `moves`, in the order that they're danced.
pub type Phrase = List<Int>

pub type GridError = too_many_ticks | accent_outside(Accent)

pub GridError is Shown {
  fn text(self) -> LogLine {
    match self {
      :too_many_ticks => "the lengths are too long or too finely divided to count exactly"
      :accent_outside(accent) => "the accent {accent} is outside the bars"
    }
  }
}

spec fn divides(part: Int, whole: Int) -> Bool {
  opaque
  part >= 1 and whole % part == 0
}

proof fn divides_its_multiple(part: Int, factor: Int) {
  require part >= 1
  claim divides(part, factor * part)
}

proof fn divides_in_turn(a: Int, b: Int, c: Int) {
  about divides(a, b), divides(b, c)
  claim if divides(a, b) and divides(b, c) { divides(a, c) }
}

spec fn is_exact(ticks: Int, length: Beats, ticks_per_beat: Int) -> Bool {
  ticks * length.denominator == length.numerator * ticks_per_beat
}

fn times(a: Positive, b: Positive) -> Positive {
  claim if succeeds { result == a * b }

  a.checked_mul(b) else fail GridError.too_many_ticks
}

fn least_common_multiple(a: Positive, b: Positive) -> Positive {
  claim if succeeds { divides(a, result) and divides(b, result) }

  times(a / a.gcd(b), b)
}

// How many ticks a beat needs, for every sound, bar line and accent to fall on one.
fn resolution(steps: [Step], music: Music) -> Positive {
  claim if succeeds {
    divides(music.bar.denominator, result)
      and every step in steps { divides(step.length.denominator * step.slots.size, result) }
  }

  var ticks: Positive = music.bar.denominator
  for step in steps {
    ticks = least_common_multiple(ticks, times(step.length.denominator, step.slots.size))
  }

  for accent in music.accents {
    ticks = least_common_multiple(ticks, accent.count.past.denominator)
  }

  ticks
}

fn to_ticks(length: Beats, ticks_per_beat: Positive) -> Natural {
  claim if succeeds and divides(length.denominator, ticks_per_beat) {
    is_exact(result, length, ticks_per_beat)
  }

  if length.numerator == 0 { return 0 }
  times(length.numerator, ticks_per_beat / length.denominator)
}

// Whether a step that lasts `ticks` makes a sound that isn't soft exactly `delay` after its start.
spec fn is_loud_after(step: Step, ticks: Int, delay: Int) -> Bool {
  any index, slot in step.slots {
    slot is :sound(_) and delay * step.slots.size == index * ticks
  }
}

// The step's length and its slots are whole ticks, and the strikes are just its loud sounds.
spec fn Move.measures(self, step: Step, ticks_per_beat: Int) -> Bool {
  @step == step
    and is_exact(@ticks, step.length, ticks_per_beat)
    and divides(step.slots.size, @ticks)
    and every delay: Int { @strikes.has(delay) == is_loud_after(step, @ticks, delay) }
}

proof fn slots_are_whole(step: Step, ticks: Int, ticks_per_beat: Int) {
  claim if divides(step.length.denominator * step.slots.size, ticks_per_beat)
      and is_exact(ticks, step.length, ticks_per_beat) {
    divides(step.slots.size, ticks)
  }

  if divides(step.length.denominator * step.slots.size, ticks_per_beat)
      and is_exact(ticks, step.length, ticks_per_beat) {
    unit = ticks_per_beat / (step.length.denominator * step.slots.size)
    prove ticks_per_beat == unit * step.length.denominator * step.slots.size
    prove ticks == step.length.numerator * unit * step.slots.size
    divides_its_multiple(step.slots.size, step.length.numerator * unit)
  }
}

fn measure(step: Step, ticks_per_beat: Positive) -> Move {
  proved require divides(step.length.denominator * step.slots.size, ticks_per_beat)
  claim if succeeds { result.measures(step, ticks_per_beat) }

  proof divides_its_multiple(step.length.denominator, step.slots.size)
  ticks = to_ticks(step.length, ticks_per_beat)
  proof slots_are_whole(step, ticks, ticks_per_beat)
  prove (ticks / step.slots.size) * step.slots.size == ticks
  var strikes = List<Int>()
  for index, slot in step.slots {
    invariant every delay: Int {
      strikes.has(delay) == any done in 0..index {
        step.slots[done] is :sound(_) and delay * step.slots.size == done * ticks
      }
    }

    prove every delay: Int {
      (delay * step.slots.size == index * ticks) == (delay == index * (ticks / step.slots.size))
    }

    if slot is :sound(_) { strikes.push(index * (ticks / step.slots.size)) }
  }

  Move { step, ticks, strikes }
}

// How many ticks into its bar an accent falls.
fn place_in_bar(accent: Accent, ticks_per_beat: Positive, bar_ticks: Positive) -> Int {
  place = i128(accent.count.beat - 1) * ticks_per_beat + to_ticks(accent.count.past, ticks_per_beat)
  if place >= bar_ticks { fail GridError.accent_outside(accent) }
  Int(place)
}

fn accent_ticks(music: Music, ticks_per_beat: Positive, bar_ticks: Positive) -> List<Int> {
  var ticks = List<Int>()
  for accent in music.accents {
    place = place_in_bar(accent, ticks_per_beat, bar_ticks)
    if accent.bar is some(bar) {
      if bar > music.bars { fail GridError.accent_outside(accent) }
      ticks.push((bar - 1) * bar_ticks + place)
    } else {
      for earlier_bars in 0..music.bars { ticks.push(earlier_bars * bar_ticks + place) }
    }
  }

  ticks.sorted()
}

pub fn Grid.new(steps: [Step], music: Music) -> Grid {
  // No bar, step or sound is rounded, and no soft sound strikes.
  claim if succeeds {
    is_exact(result.bar_ticks, music.bar, result.ticks_per_beat)
      and result.length == result.bar_ticks * music.bars
      and result.moves.size == steps.size
      and every index, move in result.moves { move.measures(steps[index], result.ticks_per_beat) }
  }

  ticks_per_beat = resolution(steps, music)
  bar_ticks = to_ticks(music.bar, ticks_per_beat)
  length = times(bar_ticks, music.bars)
  accents = accent_ticks(music, ticks_per_beat, bar_ticks)
  moves = steps.map(step => measure(step, ticks_per_beat))
  Grid { ticks_per_beat, bar_ticks, length, accents, moves }
}

pub fn Move.shifts(self) -> Bool { @step.weight is :shift }

// How long a run of moves lasts.
pub spec fn Grid.ticks_in(self, run: [Int]) -> Int {
  run.sum(index => if 0 <= index < @moves.size { @moves[index].ticks } else { 0 })
}

// How many times a run of moves shifts her weight.
pub spec fn Grid.shifts_in(self, run: [Int]) -> Int {
  run.count(index => 0 <= index < @moves.size and @moves[index].step.weight is :shift)
}

// Whether a move that starts on this tick ends in time, and sounds each accent that it passes over.
pub spec fn Grid.allows(self, move: Move, start: Int) -> Bool {
  opaque
  start + move.ticks <= @length and every accent in @accents {
    if start <= accent < start + move.ticks {
      any delay in move.strikes { start + delay == accent }
    }
  }
}

// Whether each move of a run is allowed where it comes.
pub spec fn Grid.is_opening(self, run: [Int]) -> Bool {
  claim if result {
    every index in run { 0 <= index < @moves.size }
  }

  last = run.last() else return true
  before = run[..run.size - 1]
  @is_opening(before) and 0 <= last < @moves.size and @allows(@moves[last], @ticks_in(before))
}

// What it means to fit the music. The counts and the deals are proved against this.
pub spec fn Grid.is_phrase(self, run: [Int]) -> Bool {
  @is_opening(run) and @ticks_in(run) == @length
}

// The ticks on which a run of moves makes a sound that can carry an accent.
pub spec fn Grid.strikes_in(self, run: [Int]) -> [Int] {
  last = run.last() else return []
  before = run[..run.size - 1]
  move = @moves.get(last) else return []
  @strikes_in(before) + move.strikes.map(delay => @ticks_in(before) + delay)
}

// No accent slips between two steps.
pub proof fn every_accent_is_heard(grid: Grid, run: [Int], accent: Int) {
  require grid.is_opening(run), grid.accents.has(accent), 0 <= accent < grid.ticks_in(run)
  claim grid.strikes_in(run).has(accent)

  before = run[..run.size - 1]
  if accent < grid.ticks_in(before) { every_accent_is_heard(grid, before, accent) }
}

pub fn Grid.fits(self, move: Move, start: Natural) -> Bool {
  claim result == @allows(move, start)

  if move.ticks > @length - start { return false }
  for index in @accents.partition_point(accent => accent < start)..@accents.size {
    delay = @accents[index] - start
    if delay >= move.ticks { break }
    if not move.strikes.has(delay) { return false }
  }

  true
}

// The bar that a tick is in, counted from 1.
pub fn Grid.bar_at(self, tick: Natural) -> Int { tick / @bar_ticks + 1 }

pub fn Grid.count_at(self, tick: Natural) -> Count {
  place = tick % @bar_ticks
  past = Beats { numerator: place % @ticks_per_beat, denominator: @ticks_per_beat }
  Count { beat: place / @ticks_per_beat + 1, past }
}
