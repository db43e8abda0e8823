// The record of what she has practiced. It keeps each phrase's steps and not its number, because
// the numbers change with the accents and whenever she edits her list.
import json { Json }
import ./grid { Grid, Music }
import ./steps { Step, key_of }

// The keys of a phrase's steps, in order.
pub type Spelling = List<Text>

pub spec fn spells(spelling: [Text], grid: Grid, phrase: [Int]) -> Bool {
  spelling.size == phrase.size and every at, index in phrase {
    0 <= index < grid.moves.size and spelling[at] == grid.moves[index].step.key
  }
}

pub fn spell(grid: Grid, phrase: [Int]) -> Spelling {
  claim spells(result, grid, phrase)

  phrase.map(index => grid.moves[index].step.key)
}

// The phrase that she has left alone the longest comes first.
pub type Practice { pub readonly phrases: List<Spelling> }

pub Practice is Json { is_saved = true }

pub fn Practice.new() -> Practice { Practice { phrases: [] } }

// Whether this has just the phrases that were written, in order, with a key for each name.
pub spec fn Practice.has_keys_for(self, written: Practice) -> Bool {
  @phrases.size == written.phrases.size
    and every at, names in written.phrases { @phrases[at] == names.map(name => key_of(name)) }
}

// She may have typed names into the file herself, to keep the history of a step that she renamed.
pub fn Practice.with_keys(self) -> Practice {
  claim result.has_keys_for(self)

  Practice { phrases: @phrases.map(names => names.map(name => key_of(name))) }
}

pub spec fn Practice.includes(self, grid: Grid, phrase: [Int]) -> Bool {
  any spelling in @phrases { spells(spelling, grid, phrase) }
}

// Her rules have no say in what's practiced: any two grids of the same steps agree on it.
pub proof fn rules_make_nothing_fresh(
  practice: Practice,
  steps: [Step],
  music: Music,
  a: Grid,
  b: Grid,
  phrase: [Int],
) {
  require a.lays_out(steps, music), b.lays_out(steps, music)
  claim practice.includes(a, phrase) == practice.includes(b, phrase)
}

// Makes these the most recently practiced phrases.
pub fn Practice.record(edit self, danced: [Spelling]) {
  claim every phrase: Spelling {
    @phrases.has(phrase) == ((old @phrases).has(phrase) or danced.has(phrase))
  }

  claim @phrases == (old @phrases).filter(phrase => not danced.has(phrase)) + danced

  again = Set.of(danced)
  @phrases.retain(phrase => not again.has(phrase))
  @phrases.extend(danced)
}

// Returns whether the phrase was practiced.
pub fn Practice.forget(edit self, skipped: Spelling) -> Bool {
  claim result == (old @phrases).has(skipped)
  claim every phrase: Spelling {
    @phrases.has(phrase) == ((old @phrases).has(phrase) and phrase != skipped)
  }

  was_practiced = @phrases.has(skipped)
  @phrases.retain(phrase => phrase != skipped)
  was_practiced
}

test "practicing a phrase again moves it to the end" {
  var practice = Practice()
  practice.record([["a"], ["a", "b"], ["b"]])
  practice.record([["a"]])
  expect practice.forget(["b"])
  expect practice.phrases == [["a", "b"], ["a"]]
}
