// Lays the steps, the bars and the accents on one grid of ticks. A tick divides every fraction in
// use, so that triplets and halves add up as whole numbers and nothing is ever rounded.
part proofs/grid

import ./beats { Accent, Beats, Count, Natural, Positive }
import ./order { Order, avoids }
import ./rules { Rules, Starts }
import ./steps { Step }

// The music that a phrase has to fit.
pub data Music { bar: Beats, bars: Positive = 1, accents: List<Accent> = [] }
  where bar.numerator >= 1

// A step, measured in ticks.
pub data Move {
  step: Step,
  ticks: Positive,
  strikes: List<Int>,  // How long after its start come the sounds that can carry an accent.
  places: List<Int>?,  // How far past a beat it may start, or none if it may start anywhere.
}

pub data Grid {
  ticks_per_beat: Positive,
  bar_ticks: Positive,
  length: Positive,
  accents: List<Int>,  // Ticks since the start of the phrase.
  moves: List<Move>,
  order: Order,  // Which moves may follow which.
}
  where accents.is_sorted(),
    order.step_count == moves.size,
    every accent in accents { 0 <= accent < length }

// Positions in a grid's `moves`, in the order that they're danced.
pub type Phrase = List<Int>

pub type GridError = too_many_ticks | accent_outside(Accent)

pub GridError is Shown {
  fn text(self) -> LogLine {
    match self {
      :too_many_ticks => "the lengths are too long or too finely divided to count exactly"
      :accent_outside(accent) => "the accent {accent} is outside the bars"
    }
  }
}

spec fn divides(part: Int, whole: Int) -> Bool {
  opaque
  part >= 1 and whole % part == 0
}

spec fn is_exact(ticks: Int, length: Beats, ticks_per_beat: Int) -> Bool {
  ticks * length.denominator == length.numerator * ticks_per_beat
}

fn times(a: Positive, b: Positive) -> Positive {
  claim if succeeds { result == a * b }

  a.checked_mul(b) else fail GridError.too_many_ticks
}

fn least_common_multiple(a: Positive, b: Positive) -> Positive {
  claim if succeeds { divides(a, result) and divides(b, result) }

  times(a / a.gcd(b), b)
}

// How many ticks a beat needs, for every sound, bar line and accent to fall on one.
fn resolution(steps: [Step], music: Music) -> Positive {
  claim if succeeds {
    divides(music.bar.denominator, result)
      and every step in steps { divides(step.length.denominator * step.slots.size, result) }
      and every accent in music.accents { divides(accent.count.past.denominator, result) }
  }

  var ticks: Positive = music.bar.denominator
  for step in steps {
    ticks = least_common_multiple(ticks, times(step.length.denominator, step.slots.size))
  }

  for accent in music.accents {
    ticks = least_common_multiple(ticks, accent.count.past.denominator)
  }

  ticks
}

fn to_ticks(length: Beats, ticks_per_beat: Positive) -> Natural {
  claim if succeeds and divides(length.denominator, ticks_per_beat) {
    is_exact(result, length, ticks_per_beat)
  }

  if length.numerator == 0 { return 0 }
  times(length.numerator, ticks_per_beat / length.denominator)
}

// Whether a step that lasts `ticks` makes a sound that isn't soft exactly `delay` after its start.
spec fn is_loud_after(step: Step, ticks: Int, delay: Int) -> Bool {
  any index, slot in step.slots {
    slot is :sound(_) and delay * step.slots.size == index * ticks
  }
}

// The step's length and its slots are whole ticks, and the strikes are just its loud sounds.
spec fn Move.measures(self, step: Step, ticks_per_beat: Int) -> Bool {
  opaque
  @step == step
    and is_exact(@ticks, step.length, ticks_per_beat)
    and divides(step.slots.size, @ticks)
    and every delay: Int { @strikes.has(delay) == is_loud_after(step, @ticks, delay) }
}

fn measure(step: Step, ticks_per_beat: Positive, take places: List<Int>?) -> Move {
  proved require divides(step.length.denominator * step.slots.size, ticks_per_beat)
  claim if succeeds { result.measures(step, ticks_per_beat) } else { fails :too_many_ticks }
  claim if succeeds { result.places == old places }

  proof divides_its_multiple(step.length.denominator, step.slots.size)
  ticks = to_ticks(step.length, ticks_per_beat)
  proof slots_are_whole(step, ticks, ticks_per_beat)
  prove (ticks / step.slots.size) * step.slots.size == ticks
  var strikes = List<Int>()
  for index, slot in step.slots {
    invariant every delay: Int {
      strikes.has(delay) == any done in 0..index {
        step.slots[done] is :sound(_) and delay * step.slots.size == done * ticks
      }
    }

    if slot is :sound(_) { strikes.push(index * (ticks / step.slots.size)) }
  }

  Move { step, ticks, strikes, places }
}

// A move's places and a line's steps are read alike: none allows all, and an empty list nothing.
spec fn has_or_is_open(allowed: List<Int>?, item: Int) -> Bool {
  if allowed is some(listed) { listed.has(item) } else { true }
}

// Whether each `starts` line for a step lists the place that's this many ticks past a beat.
spec fn is_listed_by_all(lines: [Starts], step: Int, past: Int, ticks_per_beat: Int) -> Bool {
  every line in lines {
    if has_or_is_open(line.steps, step) {
      any place in line.places { is_exact(past, place, ticks_per_beat) }
    }
  }
}

// No step can reach a place between two ticks, so the grid isn't made finer for one.
fn ticks_of_places(places: [Beats], ticks_per_beat: Positive) -> List<Int> {
  claim every past: Int {
    result.has(past) == any place in places { is_exact(past, place, ticks_per_beat) }
  }

  var ticks = List<Int>()
  for place in places {
    scaled = i128(place.numerator) * ticks_per_beat
    if scaled % place.denominator == 0 { ticks.push(Int(scaled / place.denominator)) }
  }

  ticks
}

fn places_for(step: Int, lines: [Starts], ticks_per_beat: Positive) -> List<Int>? {
  claim every past: Int {
    has_or_is_open(result, past) == is_listed_by_all(lines, step, past, ticks_per_beat)
  }

  var places: List<Int>? = none
  for line in lines {
    if not line.covers(step) { continue }
    var listed = ticks_of_places(line.places, ticks_per_beat)
    if places is some(earlier) { listed.retain(past => earlier.has(past)) }
    places = listed
  }

  places
}

// Whether this many ticks into a bar is exactly this count.
spec fn is_on_count(place: Int, count: Count, ticks_per_beat: Int) -> Bool {
  opaque
  is_exact(place - (count.beat - 1) * ticks_per_beat, count.past, ticks_per_beat)
}

// Whether an accent is past the end of a bar, or names a bar that isn't there.
spec fn is_outside(accent: Accent, music: Music) -> Bool {
  past = accent.count.past
  (accent.bar else 1) > music.bars
    or ((accent.count.beat - 1) * past.denominator + past.numerator) * music.bar.denominator
      >= music.bar.numerator * past.denominator
}

// Whether an accent is inside the bars, and on a tick and not between two.
spec fn has_place(accent: Accent, music: Music, ticks_per_beat: Int, bar_ticks: Int) -> Bool {
  opaque
  not is_outside(accent, music)
    and any place in 0..bar_ticks { is_on_count(place, accent.count, ticks_per_beat) }
}

// Whether an accent asks for a sound on this tick of the phrase.
spec fn falls_on(
  accent: Accent,
  tick: Int,
  bars: Int,
  ticks_per_beat: Int,
  bar_ticks: Positive,
) -> Bool {
  opaque
  (accent.bar is none or accent.bar == tick / bar_ticks + 1)
    and 0 <= tick < bars * bar_ticks
    and is_on_count(tick % bar_ticks, accent.count, ticks_per_beat)
}

// How many ticks into its bar an accent falls.
fn place_in_bar(
  accent: Accent,
  music: Music,
  ticks_per_beat: Positive,
  bar_ticks: Positive,
) -> Int {
  proved require divides(accent.count.past.denominator, ticks_per_beat)
  proved require is_exact(bar_ticks, music.bar, ticks_per_beat)
  claim if succeeds {
    not is_outside(accent, music)
      and 0 <= result < bar_ticks
      and is_on_count(result, accent.count, ticks_per_beat)
  }

  claim if fails :accent_outside(refused) { refused == accent and is_outside(accent, music) }

  place = i128(accent.count.beat - 1) * ticks_per_beat + to_ticks(accent.count.past, ticks_per_beat)
  if place >= bar_ticks or (accent.bar else 1) > music.bars {
    fail GridError.accent_outside(accent)
  }

  Int(place)
}

fn ticks_of_accent(
  accent: Accent,
  music: Music,
  ticks_per_beat: Positive,
  bar_ticks: Positive,
) -> List<Int> {
  proved require divides(accent.count.past.denominator, ticks_per_beat)
  proved require is_exact(bar_ticks, music.bar, ticks_per_beat)
  claim if succeeds {
    has_place(accent, music, ticks_per_beat, bar_ticks) and every tick: Int {
      result.has(tick) == falls_on(accent, tick, music.bars, ticks_per_beat, bar_ticks)
    }
  }

  claim if fails :accent_outside(refused) { refused == accent and is_outside(accent, music) }

  place = place_in_bar(accent, music, ticks_per_beat, bar_ticks)
  if accent.bar is some(bar) { return [(bar - 1) * bar_ticks + place] }
  if music.bars > Size.max_items() { fail GridError.too_many_ticks }
  ticks = List.filled_by(music.bars, earlier_bars => earlier_bars * bar_ticks + place)
  prove every tick: Int {
    if falls_on(accent, tick, music.bars, ticks_per_beat, bar_ticks) {
      ticks.get(tick / bar_ticks) == tick
    }
  }

  ticks
}

fn accent_ticks(music: Music, ticks_per_beat: Positive, bar_ticks: Positive) -> List<Int> {
  proved require every accent in music.accents {
    divides(accent.count.past.denominator, ticks_per_beat)
  }

  proved require is_exact(bar_ticks, music.bar, ticks_per_beat)
  claim if succeeds {
    every tick: Int {
      result.has(tick) == any accent in music.accents {
        falls_on(accent, tick, music.bars, ticks_per_beat, bar_ticks)
      }
    }
  }

  claim if succeeds {
    every accent in music.accents { has_place(accent, music, ticks_per_beat, bar_ticks) }
  }

  claim if fails :accent_outside(refused) {
    music.accents.has(refused) and is_outside(refused, music)
  }

  var ticks = List<Int>()
  for at, accent in music.accents {
    invariant every tick: Int {
      ticks.has(tick) == any done in 0..at {
        falls_on(music.accents[done], tick, music.bars, ticks_per_beat, bar_ticks)
      }
    }

    ticks += ticks_of_accent(accent, music, ticks_per_beat, bar_ticks)
  }

  ticks.sorted()
}

// Whether the grid is true to her steps and her music: nothing is rounded, dropped or added.
pub spec fn Grid.lays_out(self, steps: [Step], music: Music) -> Bool {
  is_exact(@bar_ticks, music.bar, @ticks_per_beat)
    and @length == @bar_ticks * music.bars
    and @moves.size == steps.size
    and (every index, move in @moves { move.measures(steps[index], @ticks_per_beat) })
    and (every accent in music.accents { has_place(accent, music, @ticks_per_beat, @bar_ticks) })
    and every tick: Int {
      @accents.has(tick) == any accent in music.accents {
        falls_on(accent, tick, music.bars, @ticks_per_beat, @bar_ticks)
      }
    }
}

// Whether the grid asks just what her rules do.
pub spec fn Grid.follows(self, rules: Rules) -> Bool {
  @order.bans == rules.bans and every index, move in @moves {
    every past: Int {
      has_or_is_open(move.places, past)
        == is_listed_by_all(rules.starts, index, past, @ticks_per_beat)
    }
  }
}

pub fn Grid.new(steps: [Step], music: Music, rules: Rules) -> Grid {
  claim if succeeds { result.lays_out(steps, music) and result.follows(rules) }

  claim if fails :accent_outside(refused) {
    music.accents.has(refused) and is_outside(refused, music)
  }

  ticks_per_beat = resolution(steps, music)
  bar_ticks = to_ticks(music.bar, ticks_per_beat)
  length = times(bar_ticks, music.bars)
  accents = accent_ticks(music, ticks_per_beat, bar_ticks)
  var moves = List<Move>()
  for index, step in steps {
    moves.push(measure(step, ticks_per_beat, places_for(index, rules.starts, ticks_per_beat)))
  }

  Grid { ticks_per_beat, bar_ticks, length, accents, moves, order: Order(rules.bans, steps.size) }
}

// Whether this is the same as another grid, but that the move at one position can start nowhere.
pub spec fn Grid.drops(self, whole: Grid, dropped: Int) -> Bool {
  0 <= dropped < whole.moves.size
    and @moves.size == whole.moves.size
    and (every index, move in whole.moves {
      @moves[index] == if index == dropped { Move { ..move, places: [] } } else { move }
    })
    and @length == whole.length
    and @accents == whole.accents
    and @order == whole.order
    and (@bar_ticks, @ticks_per_beat) == (whole.bar_ticks, whole.ticks_per_beat)
}

pub fn Grid.has_rules(self) -> Bool {
  not @order.bans.is_empty() or @moves.any(move => move.places is not none)
}

pub fn Move.shifts(self) -> Bool { @step.weight is :shift }

// How long a run of moves lasts.
pub spec fn Grid.ticks_in(self, run: [Int]) -> Int {
  run.sum(index => if 0 <= index < @moves.size { @moves[index].ticks } else { 0 })
}

// How many times a run of moves shifts her weight.
pub spec fn Grid.shifts_in(self, run: [Int]) -> Int {
  run.count(index => 0 <= index < @moves.size and @moves[index].step.weight is :shift)
}

// How many ticks past a beat this tick is. The beats are counted afresh in each bar, as on a chart.
spec fn Grid.past_beat(self, tick: Int) -> Int { tick % @bar_ticks % @ticks_per_beat }

spec fn Grid.may_start(self, move: Move, start: Int) -> Bool {
  has_or_is_open(move.places, @past_beat(start))
}

// Whether a move may start on this tick, ends in time, and sounds each accent that it passes over.
pub spec fn Grid.allows(self, move: Move, start: Int) -> Bool {
  opaque
  @may_start(move, start) and start + move.ticks <= @length and every accent in @accents {
    if start <= accent < start + move.ticks {
      any delay in move.strikes { start + delay == accent }
    }
  }
}

// Whether each move of a run is allowed where it comes.
pub spec fn Grid.is_opening(self, run: [Int]) -> Bool {
  claim if result {
    every index in run { 0 <= index < @moves.size }
  }

  last = run.last() else return true
  before = run[..run.size - 1]
  @is_opening(before) and 0 <= last < @moves.size and @allows(@moves[last], @ticks_in(before))
}

// What it means to fit the music and keep her rules. The counts and the deals are proved against
// this.
pub spec fn Grid.is_phrase(self, run: [Int]) -> Bool {
  @is_opening(run) and @ticks_in(run) == @length and avoids(run, @order.bans)
}

// Whether a run makes a loud sound exactly on this tick. It goes by the sounds that she listed, and
// not by the strikes that were worked out from them.
spec fn Grid.is_loud_on(self, run: [Int], tick: Int) -> Bool {
  last = run.last() else return false
  before = run[..run.size - 1]
  move = @moves.get(last) else return false
  @is_loud_on(before, tick) or is_loud_after(move.step, move.ticks, tick - @ticks_in(before))
}

// Every phrase has a loud sound on each accent's count, in each bar that she asked for it in.
pub proof fn every_accent_has_a_sound(
  grid: Grid,
  steps: [Step],
  music: Music,
  phrase: [Int],
  accent: Accent,
  bar: Int,
) {
  require grid.lays_out(steps, music), grid.is_phrase(phrase), music.accents.has(accent)
  require accent.bar == bar or (accent.bar is none and 1 <= bar <= music.bars)
  claim any place in 0..grid.bar_ticks {
    is_on_count(place, accent.count, grid.ticks_per_beat)
      and grid.is_loud_on(phrase, (bar - 1) * grid.bar_ticks + place)
  }

  prove 1 <= bar <= music.bars
  prove every place in 0..grid.bar_ticks {
    if is_on_count(place, accent.count, grid.ticks_per_beat) {
      grid.is_loud_on(phrase, (bar - 1) * grid.bar_ticks + place)
    }
  } by {
    tick = (bar - 1) * grid.bar_ticks + place
    every_accent_is_heard(grid, phrase, tick)
    strikes_are_loud(grid, phrase, tick)
  }
}

// Whether each step of a run starts on a place that every `starts` line for it lists.
spec fn Grid.starts_as_listed(self, run: [Int], rules: Rules) -> Bool {
  every at, index in run {
    is_listed_by_all(rules.starts, index, @past_beat(@ticks_in(run[..at])), @ticks_per_beat)
  }
}

pub proof fn every_phrase_keeps_the_rules(grid: Grid, rules: Rules, phrase: [Int]) {
  require grid.follows(rules), grid.is_phrase(phrase)
  claim grid.starts_as_listed(phrase, rules) and avoids(phrase, rules.bans)

  openings_start_in_place(grid, phrase)
}

// Nothing else is asked of a phrase: a run is one if it fills the bars, sounds her accents and
// keeps her rules.
pub proof fn whatever_fits_is_a_phrase(
  grid: Grid,
  steps: [Step],
  music: Music,
  rules: Rules,
  run: [Int],
) {
  require grid.follows(rules), grid.starts_as_listed(run, rules), avoids(run, rules.bans)
  require grid.lays_out(steps, music), every index in run { 0 <= index < steps.size }
  require grid.ticks_in(run) == grid.length
  require every accent in music.accents {
    every tick in 0..grid.length {
      if falls_on(accent, tick, music.bars, grid.ticks_per_beat, grid.bar_ticks) {
        grid.is_loud_on(run, tick)
      }
    }
  }

  claim grid.is_phrase(run)

  prove every tick in grid.accents { grid.strikes_in(run).has(tick) } by {
    strikes_are_loud(grid, run, tick)
  }

  prove every move in grid.moves {
    every delay in move.strikes { 0 <= delay < move.ticks }
  }

  heard_runs_are_allowed(grid, run)
}

pub fn Grid.fits(self, move: Move, start: Natural) -> Bool {
  claim result == @allows(move, start)

  if move.ticks > @length - start { return false }
  if move.places is some(places) and not places.has(start % @bar_ticks % @ticks_per_beat) {
    return false
  }

  for index in @accents.partition_point(accent => accent < start)..@accents.size {
    delay = @accents[index] - start
    if delay >= move.ticks { break }
    if not move.strikes.has(delay) { return false }
  }

  true
}

// The bar that a tick is in, counted from 1.
pub fn Grid.bar_at(self, tick: Natural) -> Int {
  claim (result - 1) * @bar_ticks <= tick < result * @bar_ticks

  tick / @bar_ticks + 1
}

pub fn Grid.count_at(self, tick: Natural) -> Count {
  claim is_on_count(tick % @bar_ticks, result, @ticks_per_beat)

  // The count that she reads is the one that her `starts` rules go by.
  claim is_exact(@past_beat(tick), result.past, @ticks_per_beat)

  place = tick % @bar_ticks
  past = Beats { numerator: place % @ticks_per_beat, denominator: @ticks_per_beat }
  Count { beat: place / @ticks_per_beat + 1, past }
}
