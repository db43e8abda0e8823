// Chooses the phrases to practice.
part proofs/dealer

import big { Nat }
import random { Rng }
import ./beats { Natural }
import ./catalog {
  Catalog, Ending, Numbered, all_phrases, every_phrase_is_counted, is_counted, lowest_number,
  no_two_phrases_share_a_number, number_of, phrase_count, phrases_are_listed_by_number,
}
import ./grid { Grid, Phrase }
import ./practice { Practice, Spelling, spell, spells }

pub spec fn has_distinct_keys(grid: Grid) -> Bool { grid.moves.all_distinct(move => move.step.key) }

// Whether this is one of the phrases that she has asked for.
spec fn is_wanted(grid: Grid, ending: Ending?, run: [Int]) -> Bool {
  grid.is_phrase(run) and is_counted(grid, number_of(grid, run), ending)
}

pub spec fn fresh_count(grid: Grid, ending: Ending?, practice: Practice) -> Int {
  opaque
  all_phrases(grid, ending).count(phrase => not practice.includes(grid, phrase))
}

// The moves that a spelling names, or none if one of them is no longer in her list.
fn find_moves(grid: Grid, spelling: [Text]) -> Phrase? {
  claim if result is some(found) { spells(spelling, grid, found) }
  claim every run: Phrase {
    if has_distinct_keys(grid) and spells(spelling, grid, run) { result == run }
  }

  var phrase = Phrase()
  for key in spelling {
    phrase.push(try grid.moves.find_where(move => move.step.key == key))
  }

  phrase
}

spec fn has_number(numbers: Set<Nat>, wanted: Int) -> Bool {
  any number in numbers { number.value() == wanted }
}

// The numbers that her practiced phrases have in this catalog, with the latest practiced first. One
// that she practiced to other music counts here if it fits this music too.
pub fn practiced_numbers(catalog: Catalog, ending: Ending?, practice: Practice) -> Set<Nat> {
  spec grid = catalog.grid
  claim every number in result { is_counted(grid, number.value(), ending) }
  claim every run: Phrase {
    if has_distinct_keys(grid) and is_wanted(grid, ending, run) {
      has_number(result, number_of(grid, run)) == practice.includes(grid, run)
    }
  }

  claim if has_distinct_keys(grid) {
    result.size == phrase_count(grid, ending) - fresh_count(grid, ending, practice)
  }

  var numbers = Set<Nat>()
  for at, spelling in reverse practice.phrases {
    invariant every run: Phrase {
      if has_distinct_keys(grid) and is_wanted(grid, ending, run) {
        has_number(numbers, number_of(grid, run))
          == any done in at..practice.phrases.size { spells(practice.phrases[done], grid, run) }
      }
    }

    phrase = find_moves(catalog.grid, spelling) else continue
    number = catalog.number(phrase) else continue
    proof every_phrase_is_counted(grid, phrase)
    prove every run: Phrase {
      if grid.is_phrase(run) and number_of(grid, run) == number.value() { run == phrase }
    } by {
      no_two_phrases_share_a_number(grid, run, phrase)
    }

    if ending is none or ending == catalog.ending_of(phrase) { numbers.add(number) }
  }

  proof if has_distinct_keys(grid) { the_rest_are_fresh(grid, ending, practice, numbers) }
  numbers
}

// Draws 64 bits more than the limit has, so that no remainder is measurably likelier than another.
fn random_below(limit: Nat, edit rng: Rng) -> Nat {
  require not limit.is_zero()
  claim result.value() < limit.value()

  drawn = Nat.from_bytes(rng.bytes(limit.bytes().size + 8))
  (drawn.div_rem(limit) else panic("the limit isn't zero")).remainder
}

// Every phrase is equally likely.
fn draw_any(catalog: Catalog, ending: Ending?, edit rng: Rng) -> Nat {
  catalog.first_number(ending).add(random_below(catalog.count(ending), edit rng))
}

// Nearly all phrases are strings of her shortest steps, which would make for dull practice. This
// draw gives a long step as good a chance as a short one.
fn draw_varied(catalog: Catalog, ending: Ending?, edit rng: Rng) -> Nat {
  claim is_counted(catalog.grid, result.value(), ending)

  possible = Ending.all.filter(either => not catalog.count(either).is_zero())
  chosen = ending else rng.choice(possible) else panic("there's a phrase to draw")
  phrase = catalog.wander(chosen, edit rng)
  number = catalog.number(phrase) else panic("every phrase has a number")
  proof every_phrase_is_counted(catalog.grid, phrase)
  number
}

fn counted_phrase(catalog: Catalog, number: Nat) -> Numbered {
  claim result.number == number and result.is_true_to(catalog.grid)

  Numbered { number, phrase: catalog.phrase(number) else panic("the number is within the count") }
}

// `repeats` are the phrases that she has left alone the longest, for when the fresh ones run out.
pub data Hand { fresh: List<Numbered>, repeats: List<Numbered>, fresh_left: Nat }

// Chooses this many different phrases, or all that there are.
fn choose(
  catalog: Catalog,
  ending: Ending?,
  practice: Practice,
  wanted: Natural,
  edit rng: Rng,
) -> Hand {
  spec grid = catalog.grid
  proved require has_distinct_keys(grid)
  claim every dealt in result.fresh {
    is_wanted(grid, ending, dealt.phrase) and not practice.includes(grid, dealt.phrase)
  }

  claim result.fresh.size == min(wanted, fresh_count(grid, ending, practice))
  claim result.fresh_left.value() == fresh_count(grid, ending, practice) - result.fresh.size
  claim every dealt in result.repeats { is_wanted(grid, ending, dealt.phrase) }
  claim every dealt in result.fresh + result.repeats { dealt.is_true_to(grid) }
  claim result.fresh.size + result.repeats.size == min(wanted, phrase_count(grid, ending))
  claim (result.fresh + result.repeats).all_distinct(dealt => dealt.phrase)
  claim every run: Phrase {
    if result.fresh.size < wanted and is_wanted(grid, ending, run) {
      practice.includes(grid, run) or any dealt in result.fresh { dealt.phrase == run }
    }
  }

  count = catalog.count(ending)
  practiced = practiced_numbers(catalog, ending, practice)

  // A varied draw could take ages to find the last fresh phrase. So after a miss the draws are
  // even, and need only about as many tries as the record has phrases.
  var taken = copy practiced, fresh = List<Numbered>(), missed = false
  while fresh.size < wanted and Nat.from_u64(u64(taken.size)).compare(count) < 0 {
    invariant taken.has_all(practiced) and taken.size == practiced.size + fresh.size
    invariant fresh.all_distinct(dealt => dealt.number)
      and every dealt in fresh { taken.has(dealt.number) and not practiced.has(dealt.number) }
    invariant every number in taken { is_counted(grid, number.value(), ending) }
    invariant every dealt in fresh { dealt.is_true_to(grid) }
    invariant every dealt in fresh {
      is_wanted(grid, ending, dealt.phrase) and not practice.includes(grid, dealt.phrase)
    }

    invariant every number in taken {
      practiced.has(number)
        or any dealt in fresh { number_of(grid, dealt.phrase) == number.value() }
    }

    number = if missed {
      draw_any(catalog, ending, edit rng)
    } else {
      draw_varied(catalog, ending, edit rng)
    }

    prove every other in practiced { (other == number) == (other.value() == number.value()) } by {
      other.equals_by_value(number)
    }

    missed = not taken.add(number)
    if not missed { fresh.push(counted_phrase(catalog, number)) }
  }

  prove every run: Phrase {
    if fresh.size < wanted and is_wanted(grid, ending, run) {
      practice.includes(grid, run) or any dealt in fresh { dealt.phrase == run }
    }
  } by {
    all_are_taken(grid, ending, taken, number_of(grid, run))
    prove every dealt in fresh {
      if number_of(grid, dealt.phrase) == number_of(grid, run) { dealt.phrase == run }
    } by {
      no_two_phrases_share_a_number(grid, dealt.phrase, run)
    }
  }

  stalest = practiced.keys().last_items(wanted - fresh.size).reversed()
  repeats = stalest.map(number => counted_phrase(catalog, number))
  prove (fresh + repeats).all_distinct(dealt => dealt.number)
  proof numbers_tell_phrases_apart(grid, fresh + repeats)
  Hand { fresh, repeats, fresh_left: count_left(count, taken) }
}

fn count_left(count: Nat, taken: Set<Nat>) -> Nat {
  count.checked_sub(Nat.from_u64(u64(taken.size))) else panic("each number that's taken is counted")
}

pub fn count_fresh(catalog: Catalog, ending: Ending?, practice: Practice) -> Nat {
  proved require has_distinct_keys(catalog.grid)
  claim result.value() == fresh_count(catalog.grid, ending, practice)

  count_left(catalog.count(ending), practiced_numbers(catalog, ending, practice))
}

// Chooses a hand, and records it as practiced.
pub fn deal(
  catalog: Catalog,
  ending: Ending?,
  edit practice: Practice,
  wanted: Natural,
  seed: Int,
) -> Hand {
  spec grid = catalog.grid
  proved require has_distinct_keys(grid)

  // Every phrase that's dealt is one that she asked for, and is practiced from now on.
  claim every dealt in result.fresh + result.repeats {
    is_wanted(grid, ending, dealt.phrase) and practice.includes(grid, dealt.phrase)
  }

  // She gets just as many as she asked for, or all that there are, and none of them twice.
  claim result.fresh.size + result.repeats.size == min(wanted, phrase_count(grid, ending))
  claim (result.fresh + result.repeats).all_distinct(dealt => dealt.phrase)

  // Each comes with its own number.
  claim every dealt in result.fresh + result.repeats { dealt.is_true_to(grid) }

  // She gets nothing that she has practiced, and no short hand, while a fresh phrase remains.
  claim every dealt in result.fresh { not (old practice).includes(grid, dealt.phrase) }
  claim if result.repeats.size > 0 or result.fresh.size < wanted {
    every run: Phrase {
      if is_wanted(grid, ending, run) { practice.includes(grid, run) }
    }
  }

  // As much of the hand is fresh as can be, and she's told exactly how many fresh ones that leaves.
  claim result.fresh.size == min(wanted, fresh_count(grid, ending, old practice))
  claim result.fresh_left.value() == fresh_count(grid, ending, old practice) - result.fresh.size

  // Nothing is forgotten, and nothing is recorded that wasn't dealt.
  claim every spelling in (old practice).phrases { practice.phrases.has(spelling) }
  claim every spelling in practice.phrases {
    (old practice).phrases.has(spelling)
      or any dealt in result.fresh + result.repeats { spells(spelling, grid, dealt.phrase) }
  }

  // An undo would leave just what she had practiced before.
  claim practice.last_deal is not none
  claim every spelling: Spelling {
    practice.outlasts_undo(spelling) == (old practice).phrases.has(spelling)
  }

  var rng = random.new(seed)
  hand = choose(catalog, ending, practice, wanted, edit rng)
  practice.record((hand.fresh + hand.repeats).map(dealt => spell(catalog.grid, dealt.phrase)))
  hand
}
