// What the commands print, and how they say that they have no phrase to give. Any other refusal is
// worded where it's found, such as a bad line in steps.stet, or a bad option in main.stet.
import big { Nat }
import error
import system
import unicode
import ./catalog { Catalog, Ending, Numbered }
import ./dealer { Hand, count_fresh, has_distinct_keys, practiced_numbers }
import ./dependence { Dependence, has_most_needed_first, leaders }
import ./footwork { Foot, dance }
import ./grid { Grid, Move }
import ./practice { Practice }

// What one phrase does, and what several do.
data Verb { singular: Literal, plural: Literal }

// Every sentence or heading that speaks of an ending takes its words from here.
table verb(ending: Ending) -> Verb {
  :loops    => Verb { singular: "loops", plural: "loop" }
  :switches => Verb { singular: "repeats on the other side", plural: "repeat on the other side" }
}

// The words that narrow "phrase" to the kind that she asked for, if she asked for one.
fn that_ends(ending: Ending?) -> Text {
  if ending is some(chosen) { " that {verb(chosen).singular}" } else { "" }
}

// The same for "phrases".
fn that_end(ending: Ending?) -> Text {
  if ending is some(chosen) { " that {verb(chosen).plural}" } else { "" }
}

pub const wrote_steps = "Wrote steps.txt. Put your own steps in it, and then try `taps count`.\n"

fn amount(count: Nat) -> Text { count.decimal().with_commas() }

pub fn counts(catalog: Catalog, only: Ending?, practice: Practice) -> Text {
  proved require has_distinct_keys(catalog.grid)

  endings: List<Ending?> = if only is none { [:loops, :switches, none] } else { [only] }
  var rows: List<List<Text>> = [["", "phrases", "fresh"]]
  for ending in endings {
    fresh = count_fresh(catalog, ending, practice)
    heading = if ending is some(chosen) { verb(chosen).plural } else { "in all" }
    rows.push([heading, amount(catalog.count(ending)), amount(fresh)])
  }

  unicode.format_table(rows, [:left, :right, :right])
}

// Without its quotes, a name that has a comma would read as two steps.
fn listed_name(name: Str) -> Text {
  if name.has(',') { "\"{name}\"" } else { name }
}

fn step_names(grid: Grid, phrase: [Int]) -> Text {
  phrase.map(index => listed_name(grid.moves[index].step.name)).join(", ")
}

// A move's sounds as she wrote them, with a > on each that takes an accent.
fn sounds(grid: Grid, move: Move, start: Int) -> Text {
  var words = List<Text>()
  for index, slot in move.step.slots {
    tick = start + index * (move.ticks / move.step.slots.size)
    words.push(match slot {
      :sound(name) => if grid.accents.has(tick) { ">{name}" } else { name }
      :soft(name) => "({name})"
      :silence => "-"
    })
  }

  words.join(" ")
}

// A phrase written out to dance from.
pub fn chart(catalog: Catalog, numbered: Numbered, lead: Foot) -> Text {
  // No command can write out a phrase under another's number.
  proved require numbered.is_true_to(catalog.grid)

  grid = catalog.grid
  footwork = dance(grid, numbered.phrase, lead)
  var rows: List<List<Text>> = [["bar", "count", "foot", "step", "sounds"]], last_bar = 0
  for position, placement in footwork.placements {
    move = grid.moves[numbered.phrase[position]]
    bar = grid.bar_at(placement.start)
    rows.push([
      if bar == last_bar { "" } else { "{bar}" },
      grid.count_at(placement.start).text(),
      placement.foot.name,
      move.step.name,
      sounds(grid, move, placement.start),
    ])
    last_bar = bar
  }

  free = footwork.free_at_end
  ending: Ending = if free == lead { :loops } else { :switches }
  "Phrase {numbered.number} leaves the {free.name} foot free, so it {verb(ending).singular}.\n"
    + unicode.format_table(rows, [:right])
}

// Rounds to a tenth, but only says 0% for none and 100% for all.
fn percentage(part: Nat, whole: Nat) -> Text {
  if part.is_zero() { return "0%" }
  if part == whole { return "100%" }
  tenths = part.to_integer().mul_int(1000).div_rounded(whole.to_integer(), :half_even)?.to_int()
    else panic("a part is no more than its whole")
  match tenths {
    0 => "<0.1%"
    1000 => ">99.9%"
    else => "{tenths / 10}.{tenths % 10}%"
  }
}

expect [0, 1, 3333, 9999, 10_000].map(n => percentage(Nat.from_u64(u64(n)), Nat.from_u64(10_000)))
  == ["0%", "<0.1%", "33.3%", ">99.9%", "100%"]

pub fn most_needed(ranking: [Dependence], ending: Ending?, total: Nat) -> Text {
  proved require has_most_needed_first(ranking)

  if total.is_zero() {
    return "No phrase{that_ends(ending)} fits, so none depends on any step.\n"
  }

  names = leaders(ranking).map(row => row.step)
  tie = if names.size > 1 { " (a tie)" } else { "" }
  var rows: List<List<Text>> = [["step", "phrases", "share"]]
  for row in ranking {
    rows.push([row.step, amount(row.phrases), percentage(row.phrases, total)])
  }

  "The most phrases depend on {names.join(" and ")}{tie}.\n"
    + unicode.format_table(rows, [:left, :right, :right])
}

pub fn dealt(catalog: Catalog, ending: Ending?, hand: Hand, lead: Foot) -> Text {
  proved require every numbered in hand.fresh + hand.repeats { numbered.is_true_to(catalog.grid) }

  var parts = hand.fresh.map(numbered => chart(catalog, numbered, lead))
  parts.push(
    if hand.repeats.is_empty() {
      "Fresh phrases left{that_end(ending)}: {amount(hand.fresh_left)}\n"
    } else {
      "No fresh phrases{that_end(ending)} are left, so here is what you've left alone the longest.\n"
    }
  )
  parts += hand.repeats.map(numbered => chart(catalog, numbered, lead))
  parts.join("\n")
}

pub fn taken_back(made_fresh: Int) -> Text {
  "Took back the last deal. Phrases made fresh: {made_fresh.with_commas()}\n"
}

pub fn marked(grid: Grid, chosen: Numbered) -> Text {
  "Phrase {chosen.number} is practiced: {step_names(grid, chosen.phrase)}\n"
}

pub fn unmarked(grid: Grid, chosen: Numbered, was_practiced: Bool) -> Text {
  names = step_names(grid, chosen.phrase)
  if was_practiced { return "Phrase {chosen.number} is fresh: {names}\n" }

  "Phrase {chosen.number} was already fresh: {names}\n"
    + "If you meant another, give the --beats, --bars and --accents that it was dealt with.\n"
}

// A line for each phrase with this ending, from the number `start` on, up to `limit` lines.
pub fn listing(
  catalog: Catalog,
  ending: Ending?,
  practice: Practice,
  start: Nat,
  limit: Int,
) -> Text {
  practiced = practiced_numbers(catalog, ending, practice)
  first = catalog.first_number(ending)
  end = first.add(catalog.count(ending))
  var number = if start.compare(first) < 0 { first } else { start }
  if number.compare(end) >= 0 { return "There are no phrases to list{that_end(ending)}.\n" }

  var rows: List<List<Text>> = [["number", "ending", "fresh", "steps"]]
  while rows.size <= limit and number.compare(end) < 0 {
    phrase = catalog.phrase(number) else panic("the number is within the count")
    names = step_names(catalog.grid, phrase)
    fresh = if practiced.has(number) { "no" } else { "yes" }
    rows.push([number.decimal(), catalog.ending_at(number).name, fresh, names])
    number = number.add(Nat.from_u64(1))
  }

  more = if number.compare(end) < 0 { "For more, add --from {number}\n" } else { "" }
  unicode.format_table(rows, [:right]) + more
}

// The refusal of a command that needs a phrase, when none of this kind fits.
fn no_phrase_fits(ending: Ending?, rest: Str) -> error.Error {
  error.other(system.unquoted_line("no phrase{that_ends(ending)} fits{rest}"))
}

pub fn nothing_to_deal(catalog: Catalog, ending: Ending?) -> error.Error {
  advice = if catalog.grid.has_rules() {
    "fewer accents, another ending, more steps or fewer rules in rules.txt"
  } else {
    "fewer accents, another ending or more steps"
  }

  no_phrase_fits(ending, ". Try {advice}")
}

pub fn no_such_phrase(catalog: Catalog, number: Nat) -> error.Error {
  count = catalog.count()
  if not count.is_zero() {
    return error.other("there's no phrase {number}. They're numbered from 1 to {count}")
  }

  under_rules = if catalog.grid.has_rules() { " under the rules in rules.txt" } else { "" }
  no_phrase_fits(none, " these bars and accents{under_rules}")
}
