# Reviews

## 2027-01-08, of fca83fc (after `undo`)

Tried, on the built program:
- About 23,000 random commands against a separate model, with the steps, rules, bars and accents changing
  between deals, marks, unmarks and undos. Counts, numbers, charts, `depends`, undo's number and the order
  of the record all agreed.
- Odd options, odd lines in steps.txt, and about 48,000 Unicode names through a deal and its undo.
- Records that were cut short, edited by hand or reached through links. An undo killed at 41 moments, six
  undos at once, a save that fails, and output to a full disk.
- A deal of all 2,981,913 of the starter's one-bar phrases (78 s, 4.1 GB), and its undo (15 s, 5.3 GB).

### Bugs

**1. When two folders share a record through a link, commands that overlap lose practiced phrases, with no
warning.** NOTES.md allows this link, since both its ends are inside the current folder.

    taps init --folder A; taps init --folder B
    echo '{"phrases":[]}' > A/practiced.json
    ln -s ../A/practiced.json B/practiced.json
    taps deal -n 3 --folder A & taps deal -n 3 --folder B; wait

- Right: the record has all six phrases, as it would in one folder, or one deal is refused. What she has
  practiced is never forgotten unless she asks (rule 7).
- Seen, in 20 runs of 20: both deals print their hands and exit 0, and the record has three phrases. The
  other three count as fresh again.
- The two needn't start together. While `taps deal -n 200000 --folder A` ran,
  `taps mark 1 --beats 1 --folder B` said "Phrase 1 is practiced". Afterwards `list --beats 1` showed it
  as fresh. In one folder, it stays practiced.

### For the owner to decide

Each was seen, and could be what you want.

1. **An undo after an interrupted deal takes back the good deal before it.** Run `deal -n 10`, then
   `deal -n 1000000` and press Ctrl-C after a second, then `undo`. The large deal was never saved, so undo
   makes the ten fresh. Nothing said that the large one hadn't been saved, and an undo can't be reversed.
2. **A record that's a link to nothing counts as empty.** Deal all 23 phrases of `--beats 1`, link
   practiced.json to that record under another name in the folder, and then move it. `deal --beats 1`
   repeats a phrase as fresh, says that 22 are left, and starts a new record. The old one is unharmed.
   Such a link is refused for rules.txt.
3. **A step that's renamed in the record, but not under `last_deal`, misleads `undo`.** README.md warns
   that its phrases stay practiced. Undo then reports 0, and the deal can't be taken back again. It can
   also forget an older phrase: mark `toe`, deal `heel`, and rename `heel` to `dig` and `toe` to `heel`.
   Undo makes the marked phrase fresh, and leaves the dealt one practiced.
4. **A hand edit of practiced.json is lost if it's saved while a deal runs.** That's a couple of seconds
   for `deal -n 200000`.
5. **One plain wish makes `depends` slow on a long list.** With the 60 steps of test/large.sh, and
   `never | X | X` for each (no step twice in a row), it takes 53 s for one bar. `count --bars 4` takes
   17 s, and README.md says that `depends` can take 60 times that. With 30 of those steps and no fifths,
   `depends` takes 2 s for one bar and 13 s for four.
6. **A dealt phrase that she has marked since stays practiced after an undo.** This is the open question
   in NOTES.md, and the program does as that says.

## 2027-01-08, of 991a721 (a second look at the same code)

Tried, on the built program, where the review above didn't look:
- `--folder` as a link, a file, a hidden folder, an odd name and a folder inside another, from several
  current folders. A folder swapped during a deal, a deal suspended, and closed standard streams.
- 262 records written by three older builds (80fd849, 1c313d3, 9598b5a). Every number and fresh count held.
- 6,000 commands with lengths, accents and places near the 64-bit limit. None panicked.
- 60,000 names that mix combining marks, special capitals and invisible characters, through a deal, an
  undo and a record typed in another Unicode form. Files in other encodings, and look-alike notation.
- README.md's figures for 4,000 beats, and for 60 steps with 12 rules, which are about right. Also 200
  steps, 4,000 accents, and dealing the very last of 363,870 phrases.

### Bugs

Neither loses data or gives a wrong count. The bug in the review above is worse, and is still open.

**1. A `--folder` that's reached through a link is refused or not, depending on where she runs the
command.** Say her practice folder is on another disk, with a link to it in her home folder.

    taps init --folder usb/tap
    mkdir -p home/Music; ln -s ../usb/tap home/tap
    cd home/Music; taps deal --folder ../tap      # deals
    cd ..;         taps undo --folder tap         # refused

- Right: it takes back the deal. `--folder` says where her files are, and she named this folder herself.
  NOTES.md refuses only a steps.txt, rules.txt or record that's a link out of its folder, and these are
  plain files.
- Seen: exit 1 and `"tap/": access is denied`, after a line that tells her to edit package.stet. Every
  other command that reads the folder is refused too, and so is `init` below such a link. An absolute
  path doesn't help: `--folder ~/tap` works from ~/Music, and fails from ~. It fails when the current
  folder holds the link but not its target. Giving the target's own path works.

**2. When a rename leaves a phrase in the record twice, a deal can call her newest phrase the one that
she has left alone the longest.** She renames a step, deals, and only then renames it in the record.

    printf 'toe | 1 | toe | stay\nstep | 1 | step | shift\n' > steps.txt
    taps mark 1 --beats 1; taps mark 2 --beats 1      # toe, and then step
    sed -i 's/^toe/tip/' steps.txt
    taps deal --beats 1                               # tip
    sed -i 's/"toe"/"tip"/g' practiced.json           # the record is now tip, step, tip
    taps deal --beats 1

- Right: `step`. NOTES.md allows the rename, and says that once nothing is fresh, a deal gives what she
  has left alone the longest.
- Seen: "here is what you've left alone the longest", and then `tip`, which the deal just before gave her.
  It's a small fault, since that deal leaves the phrase in the record only once.

### For the owner to decide

Each was seen, and could be what you want.

1. **README.md's way to keep part of a hand fails if she leaves out the deal's options.** `undo` needs
   none, but `mark` does. After `deal -n 3 --accents '1,2&,4'`, a plain `mark` of a dealt number succeeds,
   and records a phrase that she never danced. `undo` then makes fresh the one that she meant to keep.
   `unmark` can likewise forget the wrong phrase. The only sign is the steps that they print.
2. **An editor that curls an apostrophe renames the step.** `Shirley's step` and `Shirley’s step` are
   different names, so all of its phrases become fresh. Nothing says that the record has names which
   aren't among her steps.
3. **Some natural ways to write a step are misread, with no warning.** A step called `#1 time step` is
   skipped as a comment. The sounds `rest`, `[brush]` and `（brush）` (in full-width parentheses) are all
   loud, so an accent can land on one.
4. **A folder that's swapped in while a deal runs loses its record.** During `deal -n 200000 --folder A`,
   run `mv A old; mv B A`, as when restoring a backup. The deal saves over B's record and exits 0. This is
   like the fourth point in the review above.
