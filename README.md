# taps

taps is a command for a tap dancer who wants to practice combinations that she would never think of. You
list the steps that you know. It counts the ways to string them together so that they fill your bars
exactly, and deals you ones that you haven't practiced.

A *phrase* is a run of steps that fills one or more bars exactly. Your weight is always on one foot, and
the other foot is *free*. A phrase *loops* if it ends with the same foot free as when it began, so that
you can dance it again just as it was. Otherwise it *repeats on the other side*, with the feet swapped.
Every phrase has a number.

A phrase is *fresh* until taps deals it to you or you mark it, and then it's *practiced*. taps keeps the
practiced phrases in your *record*, which is the file practiced.json. The phrases of one deal are a *hand*.

## A first session

Build it with `stet build -o tmp/taps`, and put tmp/taps on your PATH. Then, in an empty folder, write a
starter list of steps:

    $ taps init
    Wrote steps.txt. Put your own steps in it, and then try `taps count`.

Leave that list as it is for now. Count the phrases of one four-beat bar that have *accents*, or sounds
that you can stress, on beat 1, on the "and" of 2, and on beat 4:

    $ taps count --accents '1,2&,4'
                              phrases    fresh
    loop                      181,935  181,935
    repeat on the other side  181,935  181,935
    in all                    363,870  363,870

Deal one of them. Its chart has a row for each step, with a `>` on each accent:

    $ taps deal --accents '1,2&,4'
    Phrase 222099 leaves the left foot free, so it repeats on the other side.
    bar  count  foot   step         sounds
      1  1      right  ball change  >ball step
         2      right  paradiddle   dig (spank) >ball heel
         3      left   step         step
         3&     right  step         step
         4      left   toe          >toe
         4+1/3  left   shuffle      (brush) spank

    Fresh phrases left: 363,869

The phrase is chosen by chance, so yours will have another number and chart, and it may loop. Everything
else here will be just as shown. To see this very phrase, run `taps show 222099 --accents '1,2&,4'`.

Your phrase is now practiced, and won't be dealt again while fresh ones remain. If you didn't dance it
after all, take the deal back:

    $ taps undo
    Took back the last deal. Phrases made fresh: 1

## Commands and options

| Command | What it does |
|-|-|
| `taps count` | Counts the phrases, and how many are fresh |
| `taps deal -n 3` | Writes out three fresh phrases with their numbers, and records them as practiced |
| `taps undo` | Takes back your last deal, whatever its size |
| `taps list --from 100 -n 10` | Lists phrases by number, a line each |
| `taps show 42` | Writes out a phrase, without recording it |
| `taps depends` | Shows which step the most phrases depend on: how many you'd lose without each |
| `taps mark 42`, `taps unmark 42` | Records a phrase as practiced, or makes it fresh again |

| Option | What it chooses | Without it |
|-|-|-|
| `--beats 3`, `--beats 7/2`, `--beats 1+3/4` | The length of a bar, in beats | 4 |
| `--bars 2` | How many bars a phrase fills, up to 1,000, and up to 4,000 beats in all | 1 |
| `--accents '1,2&,3+1/3'` | Counts that need a sound in every bar. `2:4` is beat 4 of bar 2 alone. Keep the quotes around an `&` | none |
| `--ending loops`, `--ending switches` | Only phrases that loop, or that repeat on the other side | both |
| `--lead left` | The foot that's free at the start | right |
| `--folder DIR` | Where steps.txt, rules.txt and the record, practiced.json, are kept | the current folder |
| `--no-rules` | Ignores rules.txt, even a broken one | your rules hold |

`--beats` isn't a time signature, so a waltz is `3`. A bare fraction with 4, 8 or 16 at the bottom, as
you wrote it, is refused, and so is `2/2`. If you do mean such a length, write a whole number plus a
fraction below 1: `1+3/4` is seven quarters of a beat, and `0+3/4` is three. Other fractions, such as
`7/2` and `3/2`, are just fractions of a beat, and so are all those in step lengths and accents.

A phrase's number depends on your steps, your rules, `--beats`, `--bars` and `--accents`. The record
keeps the steps' names instead, so a phrase stays practiced when its number changes.

## Your steps

steps.txt has a line for each step:

    # name     | length | sounds         | weight | foot
    shuffle    | 2/3    | (brush) spank  | stay
    swung flap | 1      | (brush) - step | shift
    hop        | 1/3    | hop            | stay   | standing

The sounds share the length evenly. A `-` is a silence, and a sound in parentheses is too soft to
carry an accent. `shift` ends with your weight on the other foot. A step begins on your free foot,
unless it says `standing`. A line that begins with `#` is skipped.

Only `-` is a silence, and only plain parentheses make a sound soft. So `rest` and `[brush]` are both
sounds that can carry an accent.

A name is the same whatever its case, spacing, invisible characters and Unicode form. Any other spelling
is another step, even if the only change is that your editor curled an apostrophe. That step's phrases
are fresh, unless you rename it in the record too.

## Your rules

To say what you can dance, put a rules.txt beside your steps. These are for the starter's:

    starts | 0, 1/3, &, 2/3
    starts | 0, & | paradiddle | stamp
    never  | toe | shuffle
    never  | hop | hop | hop

`starts` lists the only places within a beat where the named steps may start, or every step if it
names none. A place is `0` (on the beat), `&`, or a fraction below 1. It goes by the count on the chart,
so each bar begins on the beat. A step's later sounds may fall anywhere.

`never` names two or three steps that may not come straight after one another in that order, on either
foot. You dance a phrase round and round, so this holds from its end into its beginning too: the last
rule shuts out `hop, toe, hop, hop`, and a single hop. With a `never` rule, a phrase can have at most
128 beats in all.

A phrase has to keep every line, and blank lines and `#` lines are skipped. Every command counts and
numbers just the phrases that are left, so these rules take the 363,870 above down to 50,664. To look
up a number that you noted before you had rules, add `--no-rules`. A practiced phrase that a rule shuts
out isn't dealt, and is still practiced when the rule goes.

## Taking back a deal

`taps undo` needs no option but `--folder`, and reads neither your steps nor your rules. It goes back one
deal only, however long ago that was. A deal that you stop before it's saved isn't the last deal, so
`undo` then takes back the one before it.

A phrase that you had practiced before the deal stays practiced, and so does one that you've marked since.
So to keep part of a hand, `mark` those phrases first. Give `mark` the options that you dealt with, since
with others the same number can stand for another phrase.

## Editing your record

You can edit practiced.json, for instance to keep the history of a step that you've renamed. Until you
deal again or take it back, the file lists your last hand a second time, under `last_deal`, along with
what you've marked since. Rename the step there too, or `undo` will leave its phrases practiced.

Wait until no command is running. Editing the record, or swapping its folder for another, while a command
runs can lose phrases.

## Links

taps can't reach any file beyond your folder and the current one. So `--folder` can't go through a link
in the current folder that points out of it. If ~/tap is a link to another disk, then from ~:

    $ taps count --folder tap
    taps: a link takes --folder out of the current folder, so give its real path: /media/usb/tap

The same link works from ~/Music, or from inside it. A link to a folder that holds the link works if that
folder is the current one or is inside it, and is refused otherwise.

Two folders can share a record, if one's practiced.json is a link to the other's. Use the link from a
folder that holds them both. Their commands take turns, and `undo` takes back the last deal of either.

## Time and memory

Four things make a command slow or large:
- Each unrelated fraction among your steps' lengths multiplies the work.
- Memory grows with the square of the beats in a phrase.
- `never` rules multiply the time and the memory, by up to about the square of their number, since each
  way to begin a phrase is counted with each way to end it. Rules of three names cost the most. `starts`
  rules cost next to nothing.
- `depends` counts again for each step, so it takes up to that many times as long as `count`, and twice
  the memory.

These were measured in bars of four beats. The 60 steps are in thirds, quarters and fifths of a beat.

| Steps | `never` rules | Command | Bars | Time | Memory |
|-|-|-|-|-|-|
| The starter's | None | `count` | 1,000 | 0.2 s | 80 MB |
| The starter's | 12, of three names | `count` or `deal` | 8 | 0.1 s | 15 MB |
| The starter's | 12, of three names | `count` or `deal` | 32 | 0.4 s | 80 MB |
| The starter's | 30, of three names | `count` or `deal` | 8 | 0.2 s | 40 MB |
| The starter's | 30, of three names | `count` or `deal` | 32 | 1 s | 230 MB |
| The starter's | 81, as costly as any can be | `count` or `deal` | 8 | 1 s | 230 MB |
| The starter's | 81, as costly as any can be | `count` or `deal` | 32 | 5 s | 1.2 GB |
| 60 | None | `depends`, without accents | 32 | 2.6 s | 15 MB |
| 60 | 12, of three names | `count` or `deal` | 8 | 3 s | 190 MB |
| 60 | 12, of three names | `count` or `deal` | 32 | 16 s | 1.5 GB |
| 60 | One for each step | `depends` | 1 | 41 s | 110 MB |
| Each length from 1/2 to 1/9, 1/11 and 1/13 | None | `count` | 4 | 12 s | 850 MB |

Dozens of rules on a long list of steps can need more memory than you have. Then try fewer bars.

## What's proved, and what's tested

A proof covers every input, and a test covers only those that it tries. The following is proved of every
answer that's worked out, starting from your steps, rules and options as they were read:
- No step, sound, bar or accent is rounded, and every phrase fills its bars exactly.
- Every accent has a sound that isn't soft exactly on its count, in each bar that you asked for. An
  accent outside the bars is refused, and no other is said to be outside them.
- No phrase of more than 1,000 bars, or more than 4,000 beats, is ever counted, nor one of more than
  128 beats under a `never` rule.
- Every step of a phrase starts on a place that each of its `starts` lines lists. However many times
  you dance a phrase round, the steps of a `never` rule don't come one after another.
- Each number in the count stands for a different phrase, and no run of steps that fills the bars,
  sounds the accents and keeps your rules is left out. A phrase is counted as a loop just when it
  leaves your starting foot free.
- Whether a phrase is practiced doesn't depend on your rules. With `--no-rules`, they aren't read.
- A step gets the foot that you're standing on only if it's defined that way.
- `deal` and `show` pair each phrase with its own number. Every number in the count leads to its
  phrase, and `unmark` forgets no phrase but the one with that number.
- A deal has as many phrases as you asked for, or all that there are, and none twice. It has none from
  your record unless no fresh one of the kind you asked for remains.
- The count of fresh phrases is exact, in `count` and after a deal, for the ending that you asked for.
  A deal has repeats only when that count is 0.
- `depends` counts exactly the phrases that use each step, puts the most needed first, and picks out
  all that tie for the most.
- A deal is saved before it's shown. A command keeps every phrase that it finds in your record, unless
  you unmark that phrase or take back its deal. No command saves over a record that it couldn't read.
  A command that needs your record goes on without it only if the system says that there's no
  practiced.json, not even a link.
- A deal notes in your record which phrases it added. An undo makes fresh just the phrases that are
  noted there, and clears the note. With no note, it saves nothing.
- An undo is saved in one go, before it's reported. Its number is exactly how many phrases it made fresh.

The proofs stop there. It's only tested that:
- Your steps and options are read correctly, and the right command runs with the right options and folder.
  That includes refusing a time signature, reading a bar such as `1+3/4`, and allowing every length up to
  the limits.
- Each line of rules.txt gets the right meaning and the right steps, and a bad line or a file that can't
  be read is refused.
- The right spellings count as the same name, and a name that's saved in the record still matches its
  step when it's read back. It's proved only that your list and your record are read by one rule.
- Answers are turned into the right text. That includes the `>` on accents, the percentages, the rows of
  `list`, and the words in which a deal says what's left, or points to rules.txt, and in which a command
  says that no phrase fits.
- The right links are followed, and you're given the real path for a `--folder` that's refused.
- `mark` and `unmark` do change the record, repeats come in the right order (after an undo too), as do
  steps that tie, and the deals are varied.
- `undo` still takes back your last deal whatever you've run since, keeps what you've marked and
  unmarked, and works without reading your steps or rules.
- A save survives a kill, a power cut or a failing disk, and commands take turns with the record, even
  from folders that share it through a link.
- Ordinary lengths aren't refused as too finely divided, and commands finish without crashing. A few
  facts that this rests on, such as that the table of counts has every point that can be reached, are
  checked as it runs.

Counts, numbers, charts, deals, `depends` and the record are also compared with a model that tries
every run of steps. All but the charts are compared under generated rules too.
