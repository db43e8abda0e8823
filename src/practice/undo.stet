// The note that the record keeps of her last deal, and how that deal is taken back.
part of practice

// A phrase that was dealt again. Its place is how many of the phrases that weren't dealt came
// before it in the record.
pub data Repeat { phrase: Spelling, place: Size }

// What an undo has to take back. A phrase leaves `fresh` and `repeats` once she marks or unmarks
// it. `marked` is what she has marked since, which a rename could make look like part of the deal.
pub data LastDeal { fresh: List<Spelling>, repeats: List<Repeat>, marked: List<Spelling> = [] }

pub LastDeal is Json { omits_defaults = true }

spec fn copies(phrases: [Spelling], phrase: Spelling) -> Int {
  claim result >= 0 and (result > 0) == phrases.has(phrase)

  phrases.count(other => other == phrase)
}

// Whether a phrase would be practiced without her last deal.
pub spec fn Practice.outlasts_undo(self, phrase: Spelling) -> Bool {
  deal = @last_deal else return @phrases.has(phrase)
  copies(@phrases, phrase) > copies(deal.fresh, phrase)
}

// Each dealt phrase that's in the record, once, with its last place.
fn find_repeats(phrases: [Spelling], dealt: Set<Spelling>) -> List<Repeat> {
  claim every phrase: Spelling {
    result.any(repeat => repeat.phrase == phrase) == (phrases.has(phrase) and dealt.has(phrase))
  }

  var repeats = List<Repeat>(), seen = Set<Spelling>()
  var place = phrases.count(phrase => not dealt.has(phrase))
  for phrase in reverse phrases {
    if not dealt.has(phrase) {
      place -= 1
    } else if seen.add(phrase) {
      repeats.push(Repeat { phrase, place })
    }
  }

  repeats.reverse()
  repeats
}

// Drops a phrase from the repeats, and moves up each one that it came before in the record.
fn close_gaps(edit repeats: List<Repeat>, phrases: [Spelling], removed: Spelling) {
  repeats.retain(repeat => repeat.phrase != removed)
  for at, phrase in reverse phrases {
    if phrase != removed { continue }
    for edit repeat in repeats {
      if at < repeat.place { repeat.place -= 1 }
    }
  }
}

pub data NoDeal {}

pub NoDeal is Shown {
  fn text(self) -> LogLine { "there's no deal to take back" }
}

// A position in the record, and then a turn among the phrases that go there.
type Rank = (Int, Int)

// Moves each repeat back to its place, just ahead of the phrase that has that position now.
//
// A rename can leave several copies of a phrase, and only those that the deal wrote may move. One
// that it dealt as fresh goes to the front, so that the phrase goes by its older copy's place.
fn put_back(edit phrases: List<Spelling>, deal: LastDeal) {
  claim every phrase: Spelling { phrases.has(phrase) == (old phrases).has(phrase) }

  // Where each phrase's last copies go, in the order in which they were written. A marked one
  // stays.
  var moves = Map<Spelling, List<Rank?>>()
  for phrase in deal.fresh { moves.get_or_insert(phrase, []).push((0, -1)) }
  for turn, repeat in deal.repeats {
    moves.get_or_insert(repeat.phrase, []).push((repeat.place, turn))
  }

  for phrase in deal.marked { moves.get_or_insert(phrase, []).push(none) }

  var ranked = List<(Rank, Spelling)>()
  for at, phrase in reverse phrases {
    invariant every other: Spelling {
      ranked.any(((_, done)) => done == other) == phrases[at..].has(other)
    }

    var rank: Rank = (at, deal.repeats.size)
    if edit moves.get(phrase) is some(left) and left.pop() is some(some(moved)) { rank = moved }
    ranked.push((rank, phrase))
  }

  ranked.sort_by(((rank, _)) => rank)
  phrases = ranked.map(((_, phrase)) => phrase)
}

// Whether exactly this many different phrases are practiced in one record, and fresh in the next.
pub spec fn is_count_made_fresh(count: Int, was: Practice, now: Practice) -> Bool {
  any freed: Set<Spelling> {
    freed.size == count and every phrase: Spelling {
      freed.has(phrase) == (was.phrases.has(phrase) and not now.phrases.has(phrase))
    }
  }
}

// The phrases that only the deal put in the record. Renaming a step there can turn an older phrase
// into a second copy of a dealt one. That copy isn't the deal's, so the phrase has to stay.
fn only_dealt(phrases: [Spelling], dealt: [Spelling]) -> Set<Spelling> {
  claim every phrase: Spelling {
    result.has(phrase) == (0 < copies(phrases, phrase) <= copies(dealt, phrase))
  }

  var unmatched = Map<Spelling, Int>()
  for at, phrase in phrases {
    invariant every other: Spelling {
      (unmatched.get(other) else 0) == copies(phrases[..at], other)
    }

    unmatched.increment(phrase)
  }

  var found = Set<Spelling>()
  for at, phrase in dealt {
    invariant every other: Spelling {
      (unmatched.get(other) else 0) == copies(phrases, other) - copies(dealt[..at], other)
    }

    invariant every other: Spelling {
      found.has(other) == (0 < copies(phrases, other) <= copies(dealt[..at], other))
    }

    edit left = unmatched.get_or_insert(phrase, 0)
    left -= 1
    if left == 0 { found.add(phrase) }
  }

  found
}

// Takes back the last deal, and returns how many phrases that made fresh.
pub fn Practice.take_back(edit self) -> Int {
  claim fails == (old @last_deal is none)
  claim @last_deal is none
  claim every phrase: Spelling { @phrases.has(phrase) == (old self).outlasts_undo(phrase) }
  claim if succeeds { is_count_made_fresh(result, old self, self) }

  var deal = @last_deal.take() else fail NoDeal {}
  freed = only_dealt(@phrases, deal.fresh)
  @phrases.retain(phrase => not freed.has(phrase))
  deal.fresh.retain(phrase => not freed.has(phrase))
  put_back(edit @phrases, deal)
  freed.size
}
