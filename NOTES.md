# Notes

## Open questions
- **Does dealing a phrase make it practiced?** Here it does, so that she types one command and
  dances. `unmark` takes back one that she skipped, and `mark` adds one that she chose herself.
- **What meets an accent?** Here, a sound that lands exactly on its count, even in the middle of a
  step, unless she has marked that sound as too soft. Sounds may land on other counts too.
- **May a step cross a bar line inside a phrase?** Here it may. None runs past the last bar.
- **Can her weight be on both feet?** Here it's always on one, since the spec's steps either shift it
  or don't. So every phrase either loops or repeats on the other side, and she may ask for one kind.

## Rules that must always hold
1. Every phrase fills my bars exactly, even when triplets mix with halves.
2. Every accent that I ask for has a sound on it.
3. No step asks for the foot that I'm standing on, unless I defined it that way.
4. A phrase that loops leaves my starting foot free, and one that changes sides leaves the other.
5. The count is exact: each phrase that I could dance has one number, and each number one phrase.
6. I'm never dealt a phrase that I've practiced while fresh ones remain.
7. What I've practiced is never forgotten, unless I ask for that.

## Other rules
