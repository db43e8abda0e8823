# Notes

## Rules that must always hold
1. Every phrase fills my bars exactly, even when triplets mix with halves.
2. A bar is exactly as long as I wrote it, or the command is refused and my record is untouched.
3. Every accent that I ask for has a sound on it.
4. No step asks for the foot that I'm standing on, unless I defined it that way.
5. A phrase that loops leaves my starting foot free, and one that changes sides leaves the other.
6. No phrase breaks one of my rules, even where its end runs into its beginning.
7. The count is exact: each phrase that I could dance, and that keeps my rules, has one number, and
   each number one phrase.
8. While fresh phrases of the kind that I asked for remain, I'm never dealt one that I've practiced. Nor
   does a deal tell me that none are left while some of those that it speaks of are fresh.
9. Repeats come in the order in which I last practiced them.
10. What I've practiced is never forgotten, unless I ask for that. Changing my rules makes no phrase
    fresh. Commands that overlap never lose each other's phrases, by whatever path they reach my record.
    A record that's there but can't be read is never taken for an empty one.
11. An undo is saved whole or not at all, and before it's reported. The number that it prints is exact.

## Other rules

### Phrases and their numbers
- Any sound that isn't soft meets an accent if it lands exactly on its count, even in the middle of a
  step. Sounds may land on other counts too.
- A step may cross a bar line inside a phrase.
- A half may follow an unfinished triplet, so a step may start on a sixth of a beat, such as 2+5/6,
  unless a `starts` rule forbids it.
- Phrases that loop have the lowest numbers. Each kind is in dictionary order, by her list of steps.
  A number may have any length, though an error message may cut a very long one short.
- A phrase and its mirror image are one phrase. The same steps begun at another point are another.
- `--ending` narrows `count`, `deal`, `list` and `depends`. The other commands take any number.
- `list`, `mark` and `unmark` put double quotes around a name that has a comma. Charts and `depends`
  don't. A name's own double quotes stay as she typed them.

### Her steps and rules
- In steps.txt and rules.txt, any kind of space or line break counts as a plain one. Invisible characters
  are ignored, except for marks that set the direction of text. Those are refused, as control characters
  are, unless they're in a comment.
- A loud sound's name needs a letter or a digit. A stray mark, such as a long dash, is refused.
- A name matches by the same rule in steps.txt, rules.txt and the record, and two steps can't share one.
- A step that's dropped and put back keeps its history, and so does one that's redefined under its name.
- A rules.txt with only blank lines and `#` lines is the same as none.
- A bad line in rules.txt is refused with the number of the first. It's bad if it has another keyword,
  an empty cell (even after a last `|`), no places or a bad one, a `never` with too few or too many
  names, or a name that isn't among her steps. A place whose numbers overflow 64 bits is a bad one.
- `init` never replaces a list of steps, and doesn't read rules.txt. No command writes rules.txt.

### Dealing
- A deal chooses among the steps that could come next, and not evenly among all phrases, so that long
  steps come up too.
- A hand has no largest size. All of it becomes practiced, even if its output is lost.
- Once nothing is fresh, a deal says so and gives what she has left alone the longest.
- With `--ending`, a deal repeats a phrase even if those of the other ending are fresh. Its line about
  what's left then speaks of phrases "that loop", or "that repeat on the other side".

### The record and undo
- A record that can't be read, or is a link to nothing, stops any command that needs it.
- A practiced phrase that a rule shuts out keeps its place in the record. To unmark it, she needs
  `--no-rules`. One that's beyond the limits stays there too, though no command can name it.
- A phrase that the record lists more than once goes by its last place. If `undo` takes back one of
  those copies, the phrase stays practiced, and goes by the last of the others.
- `undo` leaves the record as if the last deal had never been made, and every `mark` and `unmark` since
  still stands. So the deal's repeats go back to their old places in the order.
- `undo` doesn't count a phrase that she had already unmarked. A deal is still the last, and is taken
  back, if that makes 0 phrases fresh.
- If she edits the record, `undo` brings back nothing that she deleted, and forgets nothing that she
  added, even a second copy of a dealt phrase. But if she typed that copy after the deal's, it's the one
  whose place goes.
- A folder that doesn't exist has no deal to take back.

### Links
- A steps.txt, a rules.txt or a record that's a link out of its folder is refused, unless both
  its ends are inside the current folder. A rules.txt that's a link to nothing is refused too.
- A hard link doesn't share a record. It's a copy, which the next save parts from the other.
- A link in the current folder that points out of it is refused in `--folder` even if a second link, out
  there, leads back in. If the way to it is by such a link, a line about package.stet comes before the
  advice to give the real path. So it does for a link elsewhere that's refused because it points to a
  folder that holds it.

### Refusals
- When no phrase fits, `deal`, `show`, `mark` and `unmark` mention rules.txt if she has rules, whether or
  not they're the cause, unless she said `--no-rules`.
- With `--ending`, `deal`, `list` and `depends` name that ending when they have no phrase, even if none
  of the other ending fits either, or `--from` is past the last.
- Lengths are refused if their common unit overflows 64 bits, going by the fractions as she wrote them,
  unreduced.
- A phrase that's over both limits is refused for its bars. But a `--beats` whose numbers overflow 64
  bits is refused first, as unreadable, in a message that gives the limit of 4,000.
- A bad line in rules.txt is reported before a phrase that's too long for a `never` rule.
- The exit code is 2 for a command line that can't be read, a time signature or a phrase beyond the
  limits, whatever the command, and then no file is touched. It's 1 for any other refusal, including a
  deal when no phrase fits, and more than 128 beats with a `never` rule.
