import ./changes { Change, Name }
import ./model { Meter, PlainRule, Stress, World, varied_steps }
import ./samples { catalog_of, grid_of, mixed_steps }

type HandSize = Int where 1 <= it <= 12
data Session { ending: Ending?, wanted: HandSize, seed: Int }

fn expect_the_models_deals(world: World, rules: [PlainRule], sessions: [Session]) {
  catalog = catalog_of(world, rules)
  loops = world.phrases(same_foot: true, rules)
  switches = world.phrases(same_foot: false, rules)
  var practice = Practice(), danced = List<Phrase>()
  for session in sessions {
    allowed = Set.of(match session.ending {
      none => loops + switches
      some(:loops) => loops
      some(:switches) => switches
    })

    stale = danced.filter(phrase => allowed.has(phrase))
    fresh_count = allowed.size - stale.size

    hand = deal(catalog, session.ending, edit practice, session.wanted, session.seed)
    expect hand.fresh.size == min(session.wanted, fresh_count)
    expect hand.fresh_left.decimal() == "{fresh_count - hand.fresh.size}"
    expect hand.fresh_left == count_fresh(catalog, session.ending, practice)
    for dealt in hand.fresh {
      expect allowed.has(dealt.phrase) and not danced.has(dealt.phrase)
      danced.push(dealt.phrase)
    }

    repeats = hand.repeats.map(dealt => dealt.phrase)
    expect repeats == stale.first_items(session.wanted - hand.fresh.size)
    danced = danced.filter(phrase => not repeats.has(phrase)) + repeats
  }
}

test "fresh phrases come first, and then the stalest" (world: World, sessions: [Session; 5]) {
  expect_the_models_deals(world, [], sessions)
}

test "only phrases that keep her rules are dealt" (
  meter: Meter,
  rules: [PlainRule?; 4],
  sessions: [Session; 5],
) {
  world = World { choices: varied_steps, meter, stress: Stress.free }
  expect_the_models_deals(world, rules.filter_map(rule => rule), sessions)
}

fn deal_all_fresh(catalog: Catalog, edit practice: Practice) -> List<Text> {
  hand = deal(catalog, none, edit practice, wanted: 99, seed: 1)
  hand.fresh.map(dealt => spell(catalog.grid, dealt.phrase).join(" ")).sorted()
}

test "a phrase stays practiced when the accents or the list change" {
  var practice = Practice()
  expect deal_all_fresh(Catalog(grid_of(mixed_steps, "1", accents: "1")), edit practice)
    == ["hop hop hop", "hop shuffle", "step step"]
  expect deal_all_fresh(Catalog(grid_of(mixed_steps, "1")), edit practice) == ["shuffle hop"]

  edited = """
    HOP     | 1/3 | hop           | stay | standing
    stamp   | 1   | stamp         | shift
    Shuffle | 2/3 | (brush) spank | stay
    """
  expect deal_all_fresh(Catalog(grid_of(edited, "1")), edit practice) == ["stamp"]

  // The step that she dropped comes back with its history.
  expect deal_all_fresh(Catalog(grid_of(mixed_steps, "1")), edit practice).is_empty()
}

test "a phrase that's recorded twice doesn't hide a fresh one" {
  var practice = Practice()
  practice.record([["step", "step"], [], ["step", "step"], ["hop"]])
  expect deal_all_fresh(Catalog(grid_of(mixed_steps, "1")), edit practice).size == 3
}

test "draws cover a huge range evenly" {
  var rng = random.new(7), thirds = [0; 3]
  for _ in 0..900 {
    third =
      random_below(Nat.from_u64(3).shl(198), edit rng).shr(198).to_u64() else panic("it's below 3")
    thirds[Int(third)] += 1
  }

  expect thirds.all(hits => 250 < hits < 350)
}

test "a long step is dealt often, though few phrases have it" {
  // Only 80 of the 337 phrases have one stamp, and one has two.
  steps = "stamp | 1 | stamp | shift\ntoe | 1/4 | toe | stay\nheel | 1/4 | heel | stay"
  catalog = Catalog(grid_of(steps, "2"))
  var with_stamp = 0
  for seed in 0..300 {
    var practice = Practice()
    if deal(catalog, none, edit practice, 1, seed).fresh[0].phrase.has(0) { with_stamp += 1 }
  }

  // Half the deals switch, which takes a stamp. A third of the rest begin with one.
  expect 175 < with_stamp < 225
}

type FewPhrases = Int where 1 <= it <= 3
data Round { ending: Ending?, wanted: FewPhrases, seed: Int, since: [Change; 4], is_undone: Bool }

// A step for each Name, in the same order.
const one_beat_steps = """
  step  | 1 | step  | shift
  stamp | 1 | stamp | shift
  toe   | 1 | toe   | stay
  heel  | 1 | heel  | stay
  hop   | 1 | hop   | stay
  flap  | 1 | flap  | shift
  """

// A diary lists each time that she practiced, in order.
fn diary_after(change: Change, diary: [Name]) -> List<Name> {
  match change {
    :mark(name) => diary + [name]
    :unmark(name) => diary.filter(other => other != name)
    :rename(from, to) => diary.map(name => if name == from { to } else { name })
  }
}

fn oldest_first(diary: [Name]) -> List<Name> {
  Name.all.filter(name => diary.has(name)).sorted_by(name => {
    diary.find_last_where(other => other == name) else panic("it's in the diary")
  })
}

fn names_of(dealt: [Numbered]) -> List<Name> { dealt.map(one => Name.all[one.phrase[0]]) }

test "repeats come in the order in which she last practiced them" (rounds: [Round; 12]) {
  catalog = Catalog(grid_of(one_beat_steps, "1"))
  var practice = Practice(), diary = List<Name>()
  for round in rounds {
    hand = deal(catalog, round.ending, edit practice, round.wanted, round.seed)
    var undealt = copy diary
    diary += names_of(hand.fresh + hand.repeats)
    for change in round.since {
      change.apply(edit practice)
      diary = diary_after(change, diary)
      undealt = diary_after(change, undealt)
    }

    if round.is_undone {
      expect practice.take_back() == oldest_first(diary).size - oldest_first(undealt).size
      diary = undealt
    }

    var rng = random.new(round.seed)
    expect names_of(choose(catalog, none, practice, Name.all.size, edit rng).repeats)
      == oldest_first(diary)
  }
}
