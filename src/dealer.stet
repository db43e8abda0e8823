// Chooses the phrases to practice.
import big { Nat }
import random { Rng }
import ./beats { Natural }
import ./catalog { Catalog, Ending, Numbered }
import ./grid { Phrase }
import ./practice { Practice, spell }

// The moves that a spelling names, or none if one of them is no longer in her list.
fn find_moves(keys: [Text], spelling: [Text]) -> Phrase? {
  var phrase = Phrase()
  for key in spelling { phrase.push(try keys.find(key)) }
  phrase
}

// The numbers that her practiced phrases have in this catalog, in the order of the record. One that
// she practiced to other music counts here if it fits this music too.
pub fn practiced_numbers(catalog: Catalog, ending: Ending?, practice: Practice) -> Set<Nat> {
  keys = catalog.grid.moves.map(move => move.step.key())
  var numbers = Set<Nat>()
  for spelling in practice.phrases {
    phrase = find_moves(keys, spelling) else continue
    number = catalog.number(phrase) else continue
    if ending is none or ending == catalog.ending_of(phrase) { numbers.add(number) }
  }

  numbers
}

// Draws 64 bits more than the limit has, so that no remainder is measurably likelier than another.
fn random_below(limit: Nat, edit rng: Rng) -> Nat {
  require not limit.is_zero()

  drawn = Nat.from_bytes(rng.bytes(limit.bytes().size + 8))
  (drawn.div_rem(limit) else panic("the limit isn't zero")).remainder
}

// Every phrase is equally likely.
fn draw_any(catalog: Catalog, ending: Ending?, edit rng: Rng) -> Nat {
  catalog.first_number(ending).add(random_below(catalog.count(ending), edit rng))
}

// Nearly all phrases are strings of her shortest steps, which would make for dull practice. This
// draw gives a long step as good a chance as a short one.
fn draw_varied(catalog: Catalog, ending: Ending?, edit rng: Rng) -> Nat {
  possible = Ending.all.filter(either => not catalog.count(either).is_zero())
  chosen = ending else rng.choice(possible) else panic("there's a phrase to draw")
  catalog.number(catalog.wander(chosen, edit rng)) else panic("every phrase has a number")
}

fn counted_phrase(catalog: Catalog, number: Nat) -> Numbered {
  Numbered { number, phrase: catalog.phrase(number) else panic("the number is within the count") }
}

// `repeats` are the phrases that she has left alone the longest, for when the fresh ones run out.
pub data Hand { fresh: List<Numbered>, repeats: List<Numbered>, fresh_left: Nat }

// Chooses this many different phrases, or all that there are.
fn choose(
  catalog: Catalog,
  ending: Ending?,
  practice: Practice,
  wanted: Natural,
  edit rng: Rng,
) -> Hand {
  count = catalog.count(ending)
  practiced = practiced_numbers(catalog, ending, practice)

  // A varied draw could take ages to find the last fresh phrase. So after a miss the draws are
  // even, and need only about as many tries as the record has phrases.
  var taken = copy practiced, fresh = List<Numbered>(), missed = false
  while fresh.size < wanted and Nat.from_u64(u64(taken.size)).compare(count) < 0 {
    number = if missed {
      draw_any(catalog, ending, edit rng)
    } else {
      draw_varied(catalog, ending, edit rng)
    }

    missed = not taken.add(number)
    if not missed { fresh.push(counted_phrase(catalog, number)) }
  }

  repeats =
    practiced.keys().first_items(wanted - fresh.size).map(number => counted_phrase(catalog, number))
  Hand { fresh, repeats, fresh_left: count_left(count, taken) }
}

fn count_left(count: Nat, taken: Set<Nat>) -> Nat {
  count.checked_sub(Nat.from_u64(u64(taken.size))) else panic("each number that's taken is counted")
}

pub fn count_fresh(catalog: Catalog, ending: Ending?, practice: Practice) -> Nat {
  count_left(catalog.count(ending), practiced_numbers(catalog, ending, practice))
}

// Chooses a hand, and records it as practiced.
pub fn deal(
  catalog: Catalog,
  ending: Ending?,
  edit practice: Practice,
  wanted: Natural,
  seed: Int,
) -> Hand {
  var rng = random.new(seed)
  hand = choose(catalog, ending, practice, wanted, edit rng)
  practice.record((hand.fresh + hand.repeats).map(dealt => spell(catalog.grid, dealt.phrase)))
  hand
}
