// The record of what she has practiced. It keeps each phrase's steps and not its number, because
// the numbers change with the accents and whenever she edits her list.
part practice/keys, practice/undo

import json { Json }
import ./grid { Grid, Music }
import ./steps { Step, key_of }

// The keys of a phrase's steps, in order.
pub type Spelling = List<Text>

pub spec fn spells(spelling: [Text], grid: Grid, phrase: [Int]) -> Bool {
  spelling.size == phrase.size and every at, index in phrase {
    0 <= index < grid.moves.size and spelling[at] == grid.moves[index].step.key
  }
}

pub fn spell(grid: Grid, phrase: [Int]) -> Spelling {
  claim spells(result, grid, phrase)

  phrase.map(index => grid.moves[index].step.key)
}

pub type Practice {
  // The one that she has left alone the longest comes first. Her edits may list a phrase more than
  // once, and then it goes by its last place.
  pub readonly phrases: List<Spelling>,
  pub readonly last_deal: LastDeal? = none,
}

pub Practice is Json { is_saved = true }

pub fn Practice.new() -> Practice { Practice { phrases: [] } }

pub spec fn Practice.includes(self, grid: Grid, phrase: [Int]) -> Bool {
  any spelling in @phrases { spells(spelling, grid, phrase) }
}

// Her rules have no say in what's practiced: any two grids of the same steps agree on it.
pub proof fn rules_make_nothing_fresh(
  practice: Practice,
  steps: [Step],
  music: Music,
  a: Grid,
  b: Grid,
  phrase: [Int],
) {
  require a.lays_out(steps, music), b.lays_out(steps, music)
  claim practice.includes(a, phrase) == practice.includes(b, phrase)
}

// Makes these the most recently practiced phrases, and her last deal.
pub fn Practice.record(edit self, danced: [Spelling]) {
  claim @phrases == (old @phrases).filter(phrase => not danced.has(phrase)) + danced

  // An undo would leave just what she had practiced before.
  claim @last_deal is not none
  claim every phrase: Spelling { @outlasts_undo(phrase) == (old @phrases).has(phrase) }

  again = Set.of(danced)
  repeats = find_repeats(@phrases, again)
  stale = Set.of(repeats.map(repeat => repeat.phrase))
  @last_deal = LastDeal { fresh: danced.filter(phrase => not stale.has(phrase)), repeats }
  @phrases.retain(phrase => not again.has(phrase))
  @phrases.extend(danced)
}

// Takes a phrase out of the record, and out of the last deal.
fn Practice.remove(edit self, removed: Spelling) {
  claim @phrases == (old @phrases).filter(phrase => phrase != removed)
  claim (@last_deal is none) == (old @last_deal is none)
  claim if @last_deal is some(deal) { not deal.fresh.has(removed) }
  claim every phrase: Spelling {
    @outlasts_undo(phrase) == ((old self).outlasts_undo(phrase) and phrase != removed)
  }

  if edit @last_deal is some(deal) {
    deal.fresh.retain(phrase => phrase != removed)
    deal.marked.retain(phrase => phrase != removed)
    close_gaps(edit deal.repeats, @phrases, removed)
  }

  @phrases.retain(phrase => phrase != removed)
}

// Makes this the most recently practiced phrase, which no undo will change.
pub fn Practice.mark(edit self, danced: Spelling) {
  claim @phrases == (old @phrases).filter(phrase => phrase != danced) + [danced]
  claim (@last_deal is none) == (old @last_deal is none)
  claim every phrase: Spelling {
    @outlasts_undo(phrase) == ((old self).outlasts_undo(phrase) or phrase == danced)
  }

  @remove(danced)
  @phrases.push(danced)
  if edit @last_deal is some(deal) { deal.marked.push(danced) }
}

// Returns whether the phrase was practiced.
pub fn Practice.forget(edit self, skipped: Spelling) -> Bool {
  claim result == (old @phrases).has(skipped)
  claim every phrase: Spelling {
    @phrases.has(phrase) == ((old @phrases).has(phrase) and phrase != skipped)
  }

  claim (@last_deal is none) == (old @last_deal is none)
  claim every phrase: Spelling {
    @outlasts_undo(phrase) == ((old self).outlasts_undo(phrase) and phrase != skipped)
  }

  was_practiced = @phrases.has(skipped)
  @remove(skipped)
  was_practiced
}
