# Reviews

## 2027-01-08, of fca83fc (after `undo`)

Tried, on the built program:
- About 23,000 random commands against a separate model, with the steps, rules, bars and accents changing
  between deals, marks, unmarks and undos. Counts, numbers, charts, `depends`, undo's number and the order
  of the record all agreed.
- Odd options, odd lines in steps.txt, and about 48,000 Unicode names through a deal and its undo.
- Records that were cut short, edited by hand or reached through links. An undo killed at 41 moments, six
  undos at once, a save that fails, and output to a full disk.
- A deal of all 2,981,913 of the starter's one-bar phrases (78 s, 4.1 GB), and its undo (15 s, 5.3 GB).

### Bugs

**1. When two folders share a record through a link, commands that overlap lose practiced phrases, with no
warning.** NOTES.md allows this link, since both its ends are inside the current folder.

    taps init --folder A; taps init --folder B
    echo '{"phrases":[]}' > A/practiced.json
    ln -s ../A/practiced.json B/practiced.json
    taps deal -n 3 --folder A & taps deal -n 3 --folder B; wait

- Right: the record has all six phrases, as it would in one folder, or one deal is refused. What she has
  practiced is never forgotten unless she asks (rule 7).
- Seen, in 20 runs of 20: both deals print their hands and exit 0, and the record has three phrases. The
  other three count as fresh again.
- The two needn't start together. While `taps deal -n 200000 --folder A` ran,
  `taps mark 1 --beats 1 --folder B` said "Phrase 1 is practiced". Afterwards `list --beats 1` showed it
  as fresh. In one folder, it stays practiced.

### For the owner to decide

Each was seen, and could be what you want.

1. **An undo after an interrupted deal takes back the good deal before it.** Run `deal -n 10`, then
   `deal -n 1000000` and press Ctrl-C after a second, then `undo`. The large deal was never saved, so undo
   makes the ten fresh. Nothing said that the large one hadn't been saved, and an undo can't be reversed.
2. **A record that's a link to nothing counts as empty.** Deal all 23 phrases of `--beats 1`, link
   practiced.json to that record under another name in the folder, and then move it. `deal --beats 1`
   repeats a phrase as fresh, says that 22 are left, and starts a new record. The old one is unharmed.
   Such a link is refused for rules.txt.
3. **A step that's renamed in the record, but not under `last_deal`, misleads `undo`.** README.md warns
   that its phrases stay practiced. Undo then reports 0, and the deal can't be taken back again. It can
   also forget an older phrase: mark `toe`, deal `heel`, and rename `heel` to `dig` and `toe` to `heel`.
   Undo makes the marked phrase fresh, and leaves the dealt one practiced.
4. **A hand edit of practiced.json is lost if it's saved while a deal runs.** That's a couple of seconds
   for `deal -n 200000`.
5. **One plain wish makes `depends` slow on a long list.** With the 60 steps of test/large.sh, and
   `never | X | X` for each (no step twice in a row), it takes 53 s for one bar. `count --bars 4` takes
   17 s, and README.md says that `depends` can take 60 times that. With 30 of those steps and no fifths,
   `depends` takes 2 s for one bar and 13 s for four.
6. **A dealt phrase that she has marked since stays practiced after an undo.** This is the open question
   in NOTES.md, and the program does as that says.
