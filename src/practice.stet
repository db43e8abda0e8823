// The record of what she has practiced. It keeps each phrase's steps and not its number, because
// the numbers change with the accents and whenever she edits her list.
import json { Json }
import ./grid { Grid, Music }
import ./steps { Step, key_of }

// The keys of a phrase's steps, in order.
pub type Spelling = List<Text>

pub spec fn spells(spelling: [Text], grid: Grid, phrase: [Int]) -> Bool {
  spelling.size == phrase.size and every at, index in phrase {
    0 <= index < grid.moves.size and spelling[at] == grid.moves[index].step.key
  }
}

pub fn spell(grid: Grid, phrase: [Int]) -> Spelling {
  claim spells(result, grid, phrase)

  phrase.map(index => grid.moves[index].step.key)
}

// A phrase that was dealt again. Its place is how many of the phrases that weren't dealt came
// before it in the record.
pub data Repeat { phrase: Spelling, place: Size }

// What an undo has to take back. A phrase leaves `fresh` and `repeats` once she marks or unmarks
// it. `marked` is what she has marked since, which a rename could make look like part of the deal.
pub data LastDeal { fresh: List<Spelling>, repeats: List<Repeat>, marked: List<Spelling> = [] }

pub LastDeal is Json { omits_defaults = true }

pub type Practice {
  // The one that she has left alone the longest comes first. Her edits may list a phrase more than
  // once, and then it goes by its last place.
  pub readonly phrases: List<Spelling>,
  pub readonly last_deal: LastDeal? = none,
}

pub Practice is Json { is_saved = true }

pub fn Practice.new() -> Practice { Practice { phrases: [] } }

spec fn are_keys_for(phrases: [Spelling], written: [Spelling]) -> Bool {
  phrases.size == written.size
    and every at, names in written { phrases[at] == names.map(name => key_of(name)) }
}

// Whether this has just the phrases that were written, in order, with a key for each name. The same
// goes for the last deal's fresh ones.
pub spec fn Practice.has_keys_for(self, written: Practice) -> Bool {
  are_keys_for(@phrases, written.phrases) and match written.last_deal {
    some(typed) => @last_deal is some(deal) and are_keys_for(deal.fresh, typed.fresh)
    none => @last_deal is none
  }
}

// A record has the same few names over and over, so `known` keeps those that are their own keys.
fn to_keys(edit names: Spelling, edit known: Set<Text>) {
  proved require every name in known { key_of(name) == name }
  claim every name in known { key_of(name) == name }
  claim names == (old names).map(name => key_of(name))

  for edit name in names {
    if known.has(name) { continue }
    key = key_of(name)
    if key == name { known.add(key) } else { name = key }
  }
}

// She may have typed names into the file herself, to keep the history of a step that she renamed.
pub fn Practice.with_keys(take self) -> Practice {
  claim result.has_keys_for(old self)

  var known = Set<Text>()
  for edit names in @phrases { to_keys(edit names, edit known) }
  if edit @last_deal is some(deal) {
    for edit names in deal.fresh { to_keys(edit names, edit known) }
    for edit repeat in deal.repeats { to_keys(edit repeat.phrase, edit known) }
    for edit names in deal.marked { to_keys(edit names, edit known) }
  }

  self
}

pub spec fn Practice.includes(self, grid: Grid, phrase: [Int]) -> Bool {
  any spelling in @phrases { spells(spelling, grid, phrase) }
}

spec fn copies(phrases: [Spelling], phrase: Spelling) -> Int {
  claim result >= 0 and (result > 0) == phrases.has(phrase)

  phrases.count(other => other == phrase)
}

// Whether a phrase would be practiced without her last deal.
pub spec fn Practice.outlasts_undo(self, phrase: Spelling) -> Bool {
  deal = @last_deal else return @phrases.has(phrase)
  copies(@phrases, phrase) > copies(deal.fresh, phrase)
}

// Her rules have no say in what's practiced: any two grids of the same steps agree on it.
pub proof fn rules_make_nothing_fresh(
  practice: Practice,
  steps: [Step],
  music: Music,
  a: Grid,
  b: Grid,
  phrase: [Int],
) {
  require a.lays_out(steps, music), b.lays_out(steps, music)
  claim practice.includes(a, phrase) == practice.includes(b, phrase)
}

// Each dealt phrase that's in the record, once, with its last place.
fn find_repeats(phrases: [Spelling], dealt: Set<Spelling>) -> List<Repeat> {
  claim every phrase: Spelling {
    result.any(repeat => repeat.phrase == phrase) == (phrases.has(phrase) and dealt.has(phrase))
  }

  var repeats = List<Repeat>(), seen = Set<Spelling>()
  var place = phrases.count(phrase => not dealt.has(phrase))
  for phrase in reverse phrases {
    if not dealt.has(phrase) {
      place -= 1
    } else if seen.add(phrase) {
      repeats.push(Repeat { phrase, place })
    }
  }

  repeats.reverse()
  repeats
}

// Makes these the most recently practiced phrases, and her last deal.
pub fn Practice.record(edit self, danced: [Spelling]) {
  claim every phrase: Spelling {
    @phrases.has(phrase) == ((old @phrases).has(phrase) or danced.has(phrase))
  }

  claim @phrases == (old @phrases).filter(phrase => not danced.has(phrase)) + danced

  // An undo would leave just what she had practiced before.
  claim @last_deal is not none
  claim every phrase: Spelling { @outlasts_undo(phrase) == (old @phrases).has(phrase) }

  again = Set.of(danced)
  repeats = find_repeats(@phrases, again)
  stale = Set.of(repeats.map(repeat => repeat.phrase))
  @last_deal = LastDeal { fresh: danced.filter(phrase => not stale.has(phrase)), repeats }
  @phrases.retain(phrase => not again.has(phrase))
  @phrases.extend(danced)
}

// Drops a phrase from the repeats, and moves up each one that it came before in the record.
fn close_gaps(edit repeats: List<Repeat>, phrases: [Spelling], removed: Spelling) {
  repeats.retain(repeat => repeat.phrase != removed)
  for at, phrase in reverse phrases {
    if phrase != removed { continue }
    for edit repeat in repeats {
      if at < repeat.place { repeat.place -= 1 }
    }
  }
}

// Takes a phrase out of the record, and out of the last deal.
fn Practice.remove(edit self, removed: Spelling) {
  claim @phrases == (old @phrases).filter(phrase => phrase != removed)
  claim (@last_deal is none) == (old @last_deal is none)
  claim if @last_deal is some(deal) { not deal.fresh.has(removed) }
  claim every phrase: Spelling {
    @outlasts_undo(phrase) == ((old self).outlasts_undo(phrase) and phrase != removed)
  }

  if edit @last_deal is some(deal) {
    deal.fresh.retain(phrase => phrase != removed)
    deal.marked.retain(phrase => phrase != removed)
    close_gaps(edit deal.repeats, @phrases, removed)
  }

  @phrases.retain(phrase => phrase != removed)
}

// Makes this the most recently practiced phrase, which no undo will change.
pub fn Practice.mark(edit self, danced: Spelling) {
  claim @phrases == (old @phrases).filter(phrase => phrase != danced) + [danced]
  claim (@last_deal is none) == (old @last_deal is none)
  claim every phrase: Spelling {
    @outlasts_undo(phrase) == ((old self).outlasts_undo(phrase) or phrase == danced)
  }

  @remove(danced)
  @phrases.push(danced)
  if edit @last_deal is some(deal) { deal.marked.push(danced) }
}

// Returns whether the phrase was practiced.
pub fn Practice.forget(edit self, skipped: Spelling) -> Bool {
  claim result == (old @phrases).has(skipped)
  claim every phrase: Spelling {
    @phrases.has(phrase) == ((old @phrases).has(phrase) and phrase != skipped)
  }

  claim (@last_deal is none) == (old @last_deal is none)
  claim every phrase: Spelling {
    @outlasts_undo(phrase) == ((old self).outlasts_undo(phrase) and phrase != skipped)
  }

  was_practiced = @phrases.has(skipped)
  @remove(skipped)
  was_practiced
}

pub data NoDeal {}

pub NoDeal is Shown {
  fn text(self) -> LogLine { "there's no deal to take back" }
}

// A position in the record, and then a turn among the phrases that go there.
type Rank = (Int, Int)

// Moves each repeat back to its place, just ahead of the phrase that has that position now.
//
// A rename can leave several copies of a phrase, and only those that the deal wrote may move. One
// that it dealt as fresh goes to the front, so that the phrase goes by its older copy's place.
fn put_back(edit phrases: List<Spelling>, deal: LastDeal) {
  claim every phrase: Spelling { phrases.has(phrase) == (old phrases).has(phrase) }

  // Where each phrase's last copies go, in the order in which they were written. A marked one
  // stays.
  var moves = Map<Spelling, List<Rank?>>()
  for phrase in deal.fresh { moves.get_or_insert(phrase, []).push((0, -1)) }
  for turn, repeat in deal.repeats {
    moves.get_or_insert(repeat.phrase, []).push((repeat.place, turn))
  }

  for phrase in deal.marked { moves.get_or_insert(phrase, []).push(none) }

  var ranked = List<(Rank, Spelling)>()
  for at, phrase in reverse phrases {
    invariant every other: Spelling {
      ranked.any(((_, done)) => done == other) == phrases[at..].has(other)
    }

    var rank: Rank = (at, deal.repeats.size)
    if edit moves.get(phrase) is some(left) and left.pop() is some(some(moved)) { rank = moved }
    ranked.push((rank, phrase))
  }

  ranked.sort_by(((rank, _)) => rank)
  phrases = ranked.map(((_, phrase)) => phrase)
}

// Whether exactly this many different phrases are practiced in one record, and fresh in the next.
pub spec fn is_count_made_fresh(count: Int, was: Practice, now: Practice) -> Bool {
  any freed: Set<Spelling> {
    freed.size == count and every phrase: Spelling {
      freed.has(phrase) == (was.phrases.has(phrase) and not now.phrases.has(phrase))
    }
  }
}

// The phrases that only the deal put in the record. Renaming a step there can turn an older phrase
// into a second copy of a dealt one. That copy isn't the deal's, so the phrase has to stay.
fn only_dealt(phrases: [Spelling], dealt: [Spelling]) -> Set<Spelling> {
  claim every phrase: Spelling {
    result.has(phrase) == (0 < copies(phrases, phrase) <= copies(dealt, phrase))
  }

  var unmatched = Map<Spelling, Int>()
  for at, phrase in phrases {
    invariant every other: Spelling {
      (unmatched.get(other) else 0) == copies(phrases[..at], other)
    }

    unmatched.increment(phrase)
  }

  var found = Set<Spelling>()
  for at, phrase in dealt {
    invariant every other: Spelling {
      (unmatched.get(other) else 0) == copies(phrases, other) - copies(dealt[..at], other)
    }

    invariant every other: Spelling {
      found.has(other) == (0 < copies(phrases, other) <= copies(dealt[..at], other))
    }

    edit left = unmatched.get_or_insert(phrase, 0)
    left -= 1
    if left == 0 { found.add(phrase) }
  }

  found
}

// Takes back the last deal, and returns how many phrases that made fresh.
pub fn Practice.take_back(edit self) -> Int {
  claim fails == (old @last_deal is none)
  claim @last_deal is none
  claim every phrase: Spelling { @phrases.has(phrase) == (old self).outlasts_undo(phrase) }
  claim if succeeds { is_count_made_fresh(result, old self, self) }

  var deal = @last_deal.take() else fail NoDeal {}
  freed = only_dealt(@phrases, deal.fresh)
  @phrases.retain(phrase => not freed.has(phrase))
  deal.fresh.retain(phrase => not freed.has(phrase))
  put_back(edit @phrases, deal)
  freed.size
}

test "practicing a phrase again moves it to the end" {
  var practice = Practice()
  practice.record([["a"], ["a", "b"], ["b"]])
  practice.record([["a"]])
  expect practice.forget(["b"])
  expect practice.phrases == [["a", "b"], ["a"]]
}
