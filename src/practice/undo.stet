// The note that the record keeps of her last deal, and how that deal is taken back.
//
// A deal moves its whole hand to the end of the record, and so does each mark. So the record is the
// phrases that weren't dealt, in their old order, then the hand, and then what she has marked
// since.
part of practice

// A phrase that was dealt again. Its place is how many of the phrases that weren't dealt came
// before it in the record.
pub data Repeat { phrase: Spelling, place: Size }

// What an undo has to take back. A phrase leaves `fresh` and `repeats` once she marks or unmarks
// it.
pub data LastDeal {
  fresh: List<Spelling>,
  repeats: List<Repeat>,

  // What she has marked since. Renaming a step in the file can turn one of these into another copy
  // of a dealt phrase. Without this list, an undo would take that copy for the deal's, and move it.
  marked: List<Spelling> = [],
}

pub LastDeal is Json { omits_defaults = true }

spec fn copies(phrases: [Spelling], phrase: Spelling) -> Int {
  claim result >= 0 and (result > 0) == phrases.has(phrase)

  phrases.count(other => other == phrase)
}

// Whether a phrase would be practiced without her last deal.
pub spec fn Practice.outlasts_undo(self, phrase: Spelling) -> Bool {
  deal = @last_deal else return @phrases.has(phrase)
  copies(@phrases, phrase) > copies(deal.fresh, phrase)
}

// Each dealt phrase that's in the record, once, with its last place.
fn find_repeats(phrases: [Spelling], dealt: Set<Spelling>) -> List<Repeat> {
  claim every phrase: Spelling {
    result.any(repeat => repeat.phrase == phrase) == (phrases.has(phrase) and dealt.has(phrase))
  }

  var repeats = List<Repeat>(), seen = Set<Spelling>()
  var place = phrases.count(phrase => not dealt.has(phrase))
  for phrase in reverse phrases {
    if not dealt.has(phrase) {
      place -= 1
    } else if seen.add(phrase) {
      repeats.push(Repeat { phrase, place })
    }
  }

  repeats.reverse()
  repeats
}

// Drops a phrase from the repeats, and moves up each one that it came before in the record.
//
// A `place` counts only the phrases that weren't dealt. Those come first in the record, so their
// positions count the same way. A dealt or marked phrase is past every place, and moves nothing up.
fn close_gaps(edit repeats: List<Repeat>, phrases: [Spelling], removed: Spelling) {
  repeats.retain(repeat => repeat.phrase != removed)
  for at, phrase in reverse phrases {
    if phrase != removed { continue }
    for edit repeat in repeats {
      if at < repeat.place { repeat.place -= 1 }
    }
  }
}

pub data NoDeal {}

pub NoDeal is Shown {
  fn text(self) -> LogLine { "there's no deal to take back" }
}

// What an undo does with a copy of a phrase that stays practiced. The record has several copies of
// one phrase only if she has edited it, as by renaming a step.
type Fate =
  | to_front                           // Dealt as fresh. Its older copy's place is to count again.
  | to_place(place: Size, turn: Size)  // A repeat. Those that share a place go by their turns.
  | stay

// The fates of each phrase's last copies, in the order in which those were written.
fn LastDeal.fates(self) -> Map<Spelling, List<Fate>> {
  var fates = Map<Spelling, List<Fate>>()
  for phrase in @fresh { fates.get_or_insert(phrase, []).push(:to_front) }
  for turn, repeat in @repeats {
    fates.get_or_insert(repeat.phrase, []).push(:to_place(repeat.place, turn))
  }

  for phrase in @marked { fates.get_or_insert(phrase, []).push(:stay) }
  fates
}

// Takes the fate of a phrase's last copy that hasn't had one. A copy from before the deal stays.
fn take_last_fate(edit fates: Map<Spelling, List<Fate>>, phrase: Spelling) -> Fate {
  edit left = fates.get(phrase) else return :stay
  left.pop() else :stay
}

// Ranks are compared field by field, so a repeat goes just ahead of the phrase that's staying
// there.
data Rank { position: Size, is_staying: Bool, turn: Size = 0 }

Rank is Ordered

// Puts the phrases back in the order that they'd have without the deal.
fn put_back(edit phrases: List<Spelling>, deal: LastDeal) {
  claim every phrase: Spelling { phrases.has(phrase) == (old phrases).has(phrase) }

  var fates = deal.fates(), front = List<Spelling>(), ranked = List<(Rank, Spelling)>()
  for at, phrase in reverse phrases {
    invariant every other: Spelling {
      (front.has(other) or ranked.any(((_, done)) => done == other)) == phrases[at..].has(other)
    }

    match take_last_fate(edit fates, phrase) {
      :to_front => front.push(phrase)
      :to_place(place, turn) =>
        ranked.push((Rank { position: place, is_staying: false, turn }, phrase))
      :stay => ranked.push((Rank { position: at, is_staying: true }, phrase))
    }
  }

  ranked.sort_by(((rank, _)) => rank)
  phrases = front
  for (_, phrase) in take ranked { phrases.push(phrase) }
}

// Whether exactly this many different phrases are practiced in one record, and fresh in the next.
pub spec fn is_count_made_fresh(count: Int, was: Practice, now: Practice) -> Bool {
  any freed: Set<Spelling> {
    freed.size == count and every phrase: Spelling {
      freed.has(phrase) == (was.phrases.has(phrase) and not now.phrases.has(phrase))
    }
  }
}

// The phrases that only the deal put in the record. Renaming a step there can turn an older phrase
// into a second copy of a dealt one. That copy isn't the deal's, so the phrase has to stay.
fn only_dealt(phrases: [Spelling], dealt: [Spelling]) -> Set<Spelling> {
  claim every phrase: Spelling {
    result.has(phrase) == (0 < copies(phrases, phrase) <= copies(dealt, phrase))
  }

  var unmatched = Map<Spelling, Int>()
  for at, phrase in phrases {
    invariant every other: Spelling {
      (unmatched.get(other) else 0) == copies(phrases[..at], other)
    }

    unmatched.increment(phrase)
  }

  var found = Set<Spelling>()
  for at, phrase in dealt {
    invariant every other: Spelling {
      (unmatched.get(other) else 0) == copies(phrases, other) - copies(dealt[..at], other)
    }

    invariant every other: Spelling {
      found.has(other) == (0 < copies(phrases, other) <= copies(dealt[..at], other))
    }

    edit left = unmatched.get_or_insert(phrase, 0)
    left -= 1
    if left == 0 { found.add(phrase) }
  }

  found
}

// Takes back the last deal, and returns how many phrases that made fresh.
pub fn Practice.take_back(edit self) -> Int {
  claim fails == (old @last_deal is none)
  claim @last_deal is none
  claim every phrase: Spelling { @phrases.has(phrase) == (old self).outlasts_undo(phrase) }
  claim if succeeds { is_count_made_fresh(result, old self, self) }

  var deal = @last_deal.take() else fail NoDeal {}
  freed = only_dealt(@phrases, deal.fresh)
  @phrases.retain(phrase => not freed.has(phrase))

  // This is only for speed. The freed phrases are gone from the record, so they need no fates, and
  // they're usually all of the fresh ones.
  deal.fresh.retain(phrase => not freed.has(phrase))
  put_back(edit @phrases, deal)
  freed.size
}
