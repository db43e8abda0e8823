# taps

Counts and numbers the tap phrases that fill your bars exactly and leave the correct foot free, and
deals fresh ones to practice.

Build it with `stet build -o tmp/taps`, and put tmp/taps on your PATH. Then, in a folder of its own:

    $ taps init
    Wrote steps.txt. Put your own steps in it, and then try `taps count`.

    $ taps count --accents '1,2&,4'
                              phrases    fresh
    loop                      181,935  181,935
    repeat on the other side  181,935  181,935
    in all                    363,870  363,870

    $ taps show 222099 --accents '1,2&,4'
    Phrase 222099 leaves the left foot free, so it repeats on the other side.
    bar  count  foot   step         sounds
      1  1      right  ball change  >ball step
         2      right  paradiddle   dig (spank) >ball heel
         3      left   step         step
         3&     right  step         step
         4      left   toe          >toe
         4+1/3  left   shuffle      (brush) spank

| Command | What it does |
|-|-|
| `taps count` | Counts the phrases, and how many are fresh |
| `taps deal -n 3` | Writes out three fresh phrases with their numbers, and records them as practiced |
| `taps list --from 100 -n 10` | Lists phrases by number, a line each |
| `taps show 42` | Writes out a phrase, without recording it |
| `taps depends` | Shows which step the most phrases depend on: how many you'd lose without each |
| `taps mark 42`, `taps unmark 42` | Records a phrase as practiced, or makes it fresh again |

| Option | What it chooses | Without it |
|-|-|-|
| `--beats 7/2` | The length of a bar | 4 |
| `--bars 2` | How many bars a phrase fills | 1 |
| `--accents '1,2&,3+1/3'` | Counts that need a sound in every bar. `2:4` is beat 4 of bar 2 alone. Keep the quotes around an `&` | none |
| `--ending loops`, `--ending switches` | Only phrases that loop, or that repeat on the other side | both |
| `--lead left` | The foot that's free at the start | right |
| `--folder DIR` | Where steps.txt and the record, practiced.json, are kept | the current folder |

A phrase's number depends on your steps, `--beats`, `--bars` and `--accents`. The record keeps the
steps' names instead, so a phrase stays practiced when its number changes.

## Your steps

steps.txt has a line for each step:

    # name     | length | sounds         | weight | foot
    shuffle    | 2/3    | (brush) spank  | stay
    swung flap | 1      | (brush) - step | shift
    hop        | 1/3    | hop            | stay   | standing

The sounds share the length evenly. A `-` is a silence, and a sound in parentheses is too soft to
carry an accent. `shift` ends with your weight on the other foot. A step begins on your free foot,
unless it says `standing`.

## What's proved, and what's tested

Proved, of every answer that's worked out:
- No step's length and no bar's is rounded, and every phrase fills its bars exactly.
- Each number in the count stands for a different phrase, and no phrase that fits is left out. A
  phrase is counted as a loop just when it leaves your starting foot free.
- Every accent gets a sound, given the times of the accents and the sounds. Working out those times
  is only tested.
- A step gets the foot that you're standing on only if it's defined that way.
- A deal has no phrase from your record unless no fresh one of the kind you asked for remains. It adds
  what it deals to the record, and drops nothing.

Only tested: reading your steps and options, all that's printed, `depends`, the count of fresh
phrases, that a deal never has the same phrase twice, the order of repeats, and that commands finish
without crashing. Counts, numbers, deals and `depends` are compared with a model that tries every run
of steps. Saving is tested with simulated kills, power cuts, failing disks and two commands at once.

With 60 steps and 32 bars, the slowest command takes about a second. Memory grows with the square of
the bars: the starter's steps need about 120 MB for 1,000.
