// The command line of `taps`.
import big { Nat }
import cli
import error
import io
import system
import ./beats {
  Accents, Bar, Bars, Beats, Positive, has_too_many_beats, max_beats, max_beats_with_bans,
}
import ./catalog { Catalog, Ending, Numbered, is_counted, number_of }
import ./dealer
import ./dependence
import ./folder
import ./footwork { Foot }
import ./grid { Grid, Music, Phrase }
import ./practice { NoDeal, Practice, Spelling, is_count_made_fresh, spell, spells }
import ./report
import ./rules { Rules }

// No command saves a record that it hasn't read, or that lacks a phrase which she didn't unmark or
// take back.
claim before folder.save_practice(_, now) {
  last folder.read_practice returned was and every spelling in was.phrases {
    now.phrases.has(spelling)
      or Practice.forget(_, spelling) called
      or (Practice.take_back called and not was.outlasts_undo(spelling))
  }
}

claim never uses Practice.forget except [unmark]
claim never uses Practice.take_back except [undo]
claim never uses files except [files.read, io.lock, folder.create, folder.save_practice]

// No command counts a phrase of more than 1,000 bars, or of more than 4,000 beats.
claim before Grid.new(_, music, _) {
  music.bars <= 1000 and music.bars * music.bar.numerator <= 4000 * music.bar.denominator
}

// Nor one of more than 128 beats, if she has a `never` rule.
claim before Grid.new(_, music, kept) {
  kept.bans.is_empty() or music.bars * music.bar.numerator <= 128 * music.bar.denominator
}

// Counts the tap phrases that fill your bars exactly, and deals fresh ones to practice.
data Options {
  folder: cli.File?,  // where your files are, if not in the current folder
  // the beats in a bar, such as 3, 7/2 or 1+3/4
  beats: Bar = Bar { length: Beats { numerator: 4 } },
  bars: Bars = Bars { count: 1 },  // how many bars a phrase fills, up to 1,000
  accents: List<Accents>,  // counts that need a sound, such as 1,2&,3+1/3, or 2:4 for bar 2 alone
  ending: Ending?,  // only phrases that loop, or only those that switch sides
  lead: Foot = :right,  // the foot that is free as a phrase starts
  no_rules: Bool,  // ignore rules.txt
  command: Command,
}
  where not beats.is_time_signature(),
    "--beats isn't a time signature. Give the number of beats, such as 3 for a waltz",
    beats.length.numerator >= 1, "--beats must be above 0",
    not has_too_many_beats(beats, bars, max_beats),
    "a phrase can't have more than 4,000 beats in all its bars"

Options is cli.Cli {
  folder as "--folder DIR",
  beats as "--beats BEATS",
  bars as "--bars N",
  accents as "--accents COUNTS",
  ending as "--ending",
  lead as "--lead FOOT",
  no_rules as "--no-rules",
  command as "COMMAND"
}

type Command =
  | init                          // write a steps.txt for you to edit
  | count                         // count the phrases
  | deal(Deal)                    // deal fresh phrases, and record them as practiced
  | undo                          // take back the last deal
  | list(Page)                    // list the phrases by number
  | show(number: PhraseNumber)    // write out a phrase
  | depends                       // show which step the most phrases depend on
  | mark(number: PhraseNumber)    // record a phrase as practiced
  | unmark(number: PhraseNumber)  // make a phrase fresh again

data Deal {
  phrases: Positive = 1,  // how many phrases to deal
}

Deal is cli.Cli { phrases as "-n" }

data Page {
  start: PhraseNumber?,    // the first number to list
  phrases: Positive = 20,  // how many phrases to list
}

Page is cli.Cli { start as "--from NUMBER", phrases as "-n" }

// A Nat's own reader stops at 5,000 digits, and every number that's printed has to be accepted.
data PhraseNumber { value: Nat }

PhraseNumber is Shown {
  fn text(self) -> Text { @value.decimal() }
}

PhraseNumber is FromText {
  misfit = "must be a phrase's number, in digits alone"

  fn read(text: Str) -> PhraseNumber? {
    PhraseNumber { value: try Nat.parse_decimal(text, system.no_limit) }
  }
}

fn load_catalog(home: Path, options: Options) -> Catalog {
  claim if succeeds { dealer.has_distinct_keys(result.grid) }

  // The phrases keep the rules that were read, unless she said not to read them.
  claim if options.no_rules { folder.read_rules never called }
  claim if succeeds and options.no_rules { result.grid.follows(Rules {}) }
  claim if succeeds and not options.no_rules {
    last folder.read_rules returned hers and result.grid.follows(hers)
  }

  accents = options.accents.flat_map(given => given.items)
  music = Music { bar: options.beats.length, bars: options.bars.count, accents }
  steps = folder.read_steps(home)
  rules = if options.no_rules { Rules {} } else { folder.read_rules(home, steps) }
  is_long = has_too_many_beats(options.beats, options.bars, max_beats_with_bans)
  if is_long and not rules.bans.is_empty() {
    fail error.other(
      "with a never rule in rules.txt, a phrase can't have more than 128 beats in all"
    )
  }

  Catalog(Grid(steps, music, rules))
}

fn deal(home: Path, options: Options, wanted: Positive) -> Text {
  // A hand is only shown once it's saved, and what it calls fresh wasn't in her file.
  claim before report.dealt(source, _, shown, _) {
    last folder.save_practice(_, saved) returned _
      and every dealt in shown.fresh + shown.repeats { saved.includes(source.grid, dealt.phrase) }
  }

  claim before report.dealt(source, _, shown, _) {
    last folder.read_practice returned was
      and every dealt in shown.fresh { not was.includes(source.grid, dealt.phrase) }
  }

  // She's told how many fresh phrases are left, or that none are, of just those that it speaks of.
  claim before report.dealt(source, ending, shown, _) {
    last folder.read_practice returned was
      and shown.fresh_left.value()
        == dealer.fresh_count(source.grid, ending, was) - shown.fresh.size
      and (shown.repeats.is_empty() or shown.fresh_left.value() == 0)
  }

  // What's saved can be taken back, and that would leave just what was in her file.
  claim before folder.save_practice(_, now) {
    last folder.read_practice returned was
      and now.last_deal is not none
      and every spelling: Spelling { now.outlasts_undo(spelling) == was.phrases.has(spelling) }
  }

  catalog = load_catalog(home, options)
  if catalog.count(options.ending).is_zero() {
    fail report.nothing_to_deal(catalog, options.ending)
  }

  seed = Random.below(Int.max_value())
  hand = folder.change_practice(home, (edit practice) => {
    dealer.deal(catalog, options.ending, edit practice, wanted, seed)
  })

  report.dealt(catalog, options.ending, hand, options.lead)
}

fn undo(home: Path) -> Text {
  claim folder.read_steps never called and folder.read_rules never called

  // It's reported only after its one save, with just the number of phrases that her record lost.
  claim folder.save_practice.calls.size <= 1
  claim before report.taken_back(number) {
    last folder.read_practice returned was
      and last folder.save_practice(_, now) returned _
      and is_count_made_fresh(number, was, now)
  }

  // It saves nothing unless there's a deal to take back, and then it leaves no trace of that deal.
  claim before folder.save_practice(_, now) {
    last folder.read_practice returned was
      and was.last_deal is not none
      and now.last_deal is none
      and every spelling: Spelling { now.phrases.has(spelling) == was.outlasts_undo(spelling) }
  }

  if not folder.exists(home) { fail NoDeal {} }
  made_fresh = folder.change_practice(home, (edit practice) => practice.take_back())
  report.taken_back(made_fresh)
}

fn look_up(catalog: Catalog, number: Nat) -> Numbered {
  claim succeeds == is_counted(catalog.grid, number.value(), none)

  catalog.look_up(number) else fail report.no_such_phrase(catalog, number)
}

fn mark(home: Path, catalog: Catalog, number: Nat) -> Text {
  chosen = look_up(catalog, number)
  spelling = spell(catalog.grid, chosen.phrase)
  folder.change_practice(home, (edit practice) => practice.mark(spelling))
  report.marked(catalog.grid, chosen)
}

fn unmark(home: Path, catalog: Catalog, number: Nat) -> Text {
  // It forgets no phrase but the one with this number.
  claim before Practice.forget(_, skipped) {
    any phrase: Phrase {
      spells(skipped, catalog.grid, phrase)
        and catalog.grid.is_phrase(phrase)
        and number_of(catalog.grid, phrase) == number.value()
    }
  }

  chosen = look_up(catalog, number)
  spelling = spell(catalog.grid, chosen.phrase)
  was_practiced = folder.change_practice(home, (edit practice) => practice.forget(spelling))
  report.unmarked(catalog.grid, chosen, was_practiced)
}

// Carries out the command, and returns what to print.
fn run(options: Options) -> Text {
  home: Path = options.folder?.path() else "."
  if options.folder is not none { folder.explain_if_denied(home) }
  match options.command {
    :init => {
      folder.create(home)
      report.wrote_steps
    }
    :count => report.counts(load_catalog(home, options), options.ending, folder.read_practice(home))
    :deal(wanted) => deal(home, options, wanted.phrases)
    :undo => undo(home)
    :list(page) => {
      catalog = load_catalog(home, options)
      start = page.start?.value else catalog.first_number()
      report.listing(catalog, options.ending, folder.read_practice(home), start, page.phrases)
    }
    :show(number) => {
      catalog = load_catalog(home, options)
      report.chart(catalog, look_up(catalog, number.value), options.lead)
    }
    :depends => {
      catalog = load_catalog(home, options)
      ranking = dependence.rank(catalog, options.ending)
      report.most_needed(ranking, options.ending, catalog.count(options.ending))
    }
    :mark(number) => mark(home, load_catalog(home, options), number.value)
    :unmark(number) => unmark(home, load_catalog(home, options), number.value)
  }
}

fn main() -> u8 {
  options = cli.read<Options>("taps") catch e { return cli.report(e) }
  output = run(options) catch e { return io.report(1, "taps: {e}") }
  io.with_stdout(add => add(output)) catch e { return io.report(1, "taps: {e}") }
  0
}
