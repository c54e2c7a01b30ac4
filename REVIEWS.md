# Reviews

## 2027-01-09, at 7b638e2
One bug, which needs two games on a disk with no locks. None was found in the puzzle, or in taking
back a deal.

### What was tried
All of it was on the built program, in a terminal.
- The ticket's seven cases, and 36,000 random keys against a separate model, over all twelve levels,
  with 334 quits, signals and kills along the way.
- A separate search for the shortest solution of 40 deals of each level, and a game played to 36/36.
- Saves behind links, under odd names and in missing folders. Saves that were cut short, weren't
  saves, or were removed or replaced during a game. A second game under each name of a save.
- 60 kills in the middle of saving, a closed terminal, a full or failing disk, and one with no locks.
- Pasted text, the mouse, unusual keys, and windows from 1 by 1 to 500 by 200.
- A million moves on level 12, up to the limit of 4 MB. No key took over 0.3 s, in 900 MB.

### Bugs
**1. On a disk with no locks, a second game overwrites the first one's progress, and can lose its
stars without warning.** To stand in for such a disk, start games A and B, in that order, with:

    strace -f -o /dev/null -e inject=flock:error=ENOLCK tmp/main --save s

The right answer is that A's progress stays. NOTES.md says that there a second game "can't overwrite
the first one's progress", and rule 11 says that a save opens again "with every star that it had
saved".
- Start both on a new save. Press `k k k` in A, and then `s` in A and `n` in B at the same moment.
  A shows ★ 3/36, neither says "Not saved", and both quit with no message. **The save opens with
  ★ 0/36.** That happened in 2 of 20 tries. With a slow disk for B (add
  `-e inject=fsync:delay_enter=500000`) and B's key 0.1 s before A's, it happened in 2 of 2.
- With no timing at all: press `s k s k s` in A, start B, and press `x` there. B saves over A's three
  moves, and the save opens with Moves 0. From then on it's A that says "Not saved", and nothing that
  it does is kept.

### For the owner to decide
- **A backup that's copied over the save during a game is overwritten without warning.** Run
  `cp backup s` while the game is open, and make a move: the backup's stars are gone from `s`. One
  that's put there by `mv` is left alone, and the game says "Not saved". README.md doesn't say to quit
  before restoring a save.
- **A save that's deleted during a game comes back only at the next change.** Press `k k k s`, delete
  the save and press `q`. There's no message, and the next game has ★ 0/36.
- **A hinted stack can earn three stars under a later deal's number,** as NOTES.md allows. On level 1,
  `h d d d d d` gives deal 6, which is deal 1's stack, and `k k k s` then earns three.
- **Backspace does nothing on a terminal that sends Ctrl-H for it.** `u` still works.
