# Reviews

## 2027-01-09, at 7b638e2
One bug, which needs two games on a disk with no locks. None was found in the puzzle, or in taking
back a deal.

### What was tried
All of it was on the built program, in a terminal.
- The ticket's seven cases, and 36,000 random keys against a separate model, over all twelve levels,
  with 334 quits, signals and kills along the way.
- A separate search for the shortest solution of 40 deals of each level, and a game played to 36/36.
- Saves behind links, under odd names and in missing folders. Saves that were cut short, weren't
  saves, or were removed or replaced during a game. A second game under each name of a save.
- 60 kills in the middle of saving, a closed terminal, a full or failing disk, and one with no locks.
- Pasted text, the mouse, unusual keys, and windows from 1 by 1 to 500 by 200.
- A million moves on level 12, up to the limit of 4 MB. No key took over 0.3 s, in 900 MB.

### Bugs
**1. On a disk with no locks, a second game overwrites the first one's progress, and can lose its
stars without warning.** To stand in for such a disk, start games A and B, in that order, with:

    strace -f -o /dev/null -e inject=flock:error=ENOLCK tmp/main --save s

The right answer is that A's progress stays. NOTES.md says that there a second game "can't overwrite
the first one's progress", and rule 11 says that a save opens again "with every star that it had
saved".
- Start both on a new save. Press `k k k` in A, and then `s` in A and `n` in B at the same moment.
  A shows ★ 3/36, neither says "Not saved", and both quit with no message. **The save opens with
  ★ 0/36.** That happened in 2 of 20 tries. With a slow disk for B (add
  `-e inject=fsync:delay_enter=500000`) and B's key 0.1 s before A's, it happened in 2 of 2.
- With no timing at all: press `s k s k s` in A, start B, and press `x` there. B saves over A's three
  moves, and the save opens with Moves 0. From then on it's A that says "Not saved", and nothing that
  it does is kept.

### For the owner to decide
- **A backup that's copied over the save during a game is overwritten without warning.** Run
  `cp backup s` while the game is open, and make a move: the backup's stars are gone from `s`. One
  that's put there by `mv` is left alone, and the game says "Not saved". README.md doesn't say to quit
  before restoring a save.
- **A save that's deleted during a game comes back only at the next change.** Press `k k k s`, delete
  the save and press `q`. There's no message, and the next game has ★ 0/36.
- **A hinted stack can earn three stars under a later deal's number,** as NOTES.md allows. On level 1,
  `h d d d d d` gives deal 6, which is deal 1's stack, and `k k k s` then earns three.
- **Backspace does nothing on a terminal that sends Ctrl-H for it.** `u` still works.

## 2027-01-09, a second look, at 3ef5f27
No new bug was found. The code hasn't changed since the review above, so its bug is still open.

### What was tried
All of it was on the built program, in a terminal, and was chosen because that review left it out.
- 356 hints, followed to the letter after random moves in 14 deals of each level. Each came one move
  nearer. The bonds, marks and verdict were checked after each, in windows of five sizes.
- Real permission failures: a save or a folder that can't be read or written, or is someone else's,
  and permissions that change during a game. Limits on open files and on a file's size.
- Saves made by the builds of 353ed9b and e65987d, which open as they were on all twelve levels. Those
  builds refuse today's save, and leave it alone.
- Four games started at once on a missing save, 100 times: just one got in each time. Two games on a
  save that can't be created yet, and a link that's pointed at another player's save during a game.
- Ctrl-Z, `bg`, `fg` and `kill` with a run in hand. Closed or piped input and output. Quitting, Ctrl-C
  and SIGTERM while each sync takes up to 4 s.
- Odd options, paths and values of `$HOME` and `$XDG_STATE_HOME`. Some paths went through a release too.
- Other terminals' key codes and replies, and keys and pastes that arrive in pieces.
- 30,000 saves in one game, which stayed at about 4 MB of memory and 11 open files.

Not tried: a real network disk, or a real power cut.

### For the owner to decide
- **A slip onto `x` loses an attempt for good,** as one onto `d` used to, and `x` is just below `s` and
  `d`. After `n s k Space k k k f x`, `u` says "There's no move to take back." The ticket leaves `x` as
  it was.
- **A slip onto `h`, which is next to `j`, can't be taken back either.** It holds the deal to one star,
  and after a `d` it also loses the dropped attempt (`s d h u`), as the ticket asks.
- **A relative `$XDG_STATE_HOME` gives each working folder its own save,** so progress seems to vanish.
  With `XDG_STATE_HOME=rel`, press `k k k s q` in one folder and start in another: ★ 0/36. The XDG
  standard says to ignore a relative path. Likewise `--save=~/x`, whose `~` bash doesn't expand, makes
  a folder named `~` in the working folder.
- **Two lines of NOTES.md say slightly more than the game does.** Neither case loses anything unseen.
  - Missing folders aren't made if `..` follows one (`--save a/../s` with no `a`), or if a link leads
    to one. The game says "Not saved", and on quitting it may blame "access is denied".
  - Alt-`[` and Alt-Shift-`O` don't count as Esc, so they don't let go of a run.
