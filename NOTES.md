# Notes

## Open questions about the spec
None.

## Rules that must always hold
1. Two touching layers never share a position.
2. When I move layers, everything above goes along in one piece, nothing below moves, and no layer
   is gained or lost.
3. I can take back any move, and get exactly the stack that I had.
4. I win exactly when my stack is the target, wherever its repeat starts and whatever its letters
   are called.
5. Every deal starts with a fault, and can be solved in its par.
6. A layer is marked exactly when its two neighbors match.
7. My move count is the number of moves that led to the stack that I see.
8. A level and a deal number always give the same puzzle, whatever I did before.
9. A new deal is never one of the four before it, or the mirror image of one, which is the same
   stack with B and C exchanged.
10. Leaving a level or the game, and coming back, never changes my stack, my count, what I can undo
    or the stars that I can earn.
11. However the game ends, its save opens again, with every star that it had saved, and a killed game
    locks nobody out.
12. Taking back a `d` gives me exactly the attempt that it dropped.
13. Taking back a `d` never gives a star or takes one away, and a deal that was hinted still earns
    only one.
14. The game never saves over what something else has put in its save, unless that arrives in the
    instant of saving.
15. If I quit and see no warning, the save holds the progress that I last saw.

## Other rules
- A slide depends only on the run's lowest layer, which has just one other place to go.
- Each layer leans left or right of the one below it. A flip keeps the leans at both ends of the
  run, and a reinserted run keeps all of its own.
- The bottom layer is a fixed seed at A. It counts when the stack is compared with the target.
- Every level is open from the start, and the first follows the last.
- A move that leaves the stack as it was isn't counted, and nor is one that's been undone.
- A carried run is only a preview. It can't win until it's dropped, and undo, restart or a change of
  puzzle puts it back.
- A solved stack takes no more moves until the player undoes one or restarts.
- A hint or a notice is shown until the next key that the game takes, but a look at the list of
  levels leaves it there. There's no hint while a run is carried.
- Each level remembers its deal, its moves and whether that deal was hinted. On a return, the cursor
  is on layer 1 with nothing in hand. `d` drops only that level's attempt.
- `u` or Backspace takes back a `d` until a move is counted or a hint is taken in the new deal. That
  ends the chance for good, even if the move is undone, and nothing else does. So by rule 10, each
  level keeps its own chance through a visit to another, and in the save.
- Several `d`s with no counted move or hint between them are taken back as one. After each, a notice
  names the deal that `u` returns to. There, the cursor is on layer 1 with nothing in hand.
- After it's taken back, `d` goes on from the deal that was returned to, so the deals that were passed
  over come again. The "four before it" in rule 9 go by the deals' numbers.
- Neither `x` nor `h` can be taken back.
- A level keeps the best stars from any of its deals.
- `d` never runs out. It, opening a level and starting the game are as quick at a late deal as at an
  early one. A stack may come back five or more deals later, and a hint counts only against the deal
  in which it was asked for.
- A deal that finds no good scramble in 200 tries takes one of five puzzles that its level keeps in
  reserve. So a level needs at least five different stacks.
- Every deal of a level has the same par, and the same length of shortest solution.
- From the third level on, slides alone can't meet par.
- The top layer and the seed have only one neighbor, so they're never marked.
- Alt and a key count as Esc and then that key, since a terminal sends the same for both. Alt-`[` and
  Alt-Shift-`O` don't, since they're how the code for a key such as an arrow begins.
- Ctrl-H is Backspace on every screen, and never a hint.
- The game takes the mouse, and ignores it.
- A window that's too small for the whole stack, the help or the list shows the size that it needs
  instead. Only the keys that lead to another screen work there: `q`, opening or closing the help or
  the list, and `n` and `p` from a puzzle. Enter closes a hidden list, as it does the help.
- In the list, ↑ ↓, `k` `j`, Home and End move and stop at the ends, Enter opens a level, and `q`
  quits. Esc, `l` or Enter on the current level go back to the puzzle exactly as it was. Other keys
  do nothing there, and `l` does nothing in the help.
- A change is saved before the screen shows it. A save that fails is tried again at each change and
  on quitting, and the puzzle says "Not saved" until one works.
- A save that's changed during a game, however that's done and whatever it then holds, is left alone,
  so saving fails. It works again once the file is missing, empty or just as this game last saved it.
- A missing or empty save starts a new game. One that can't be read, is damaged, isn't a save or is
  in use by another game is refused with one line and exit status 1, and is left as it was.
- Missing folders are made for `--save` too, but not one that `..` follows or that a link leads to.
  There the game says "Not saved".
- With no `--save`, `$XDG_STATE_HOME` or `$HOME`, the game is played without saving.
- An `$XDG_STATE_HOME` that doesn't begin with `/` counts as unset. A relative `--save` or `$HOME`
  starts from the working folder. The game doesn't expand `~`.
- While the save can't be created, a second game isn't refused, and both say "Not saved". Once it can
  be, the first to save there keeps it, and the other doesn't overwrite that progress.
- On a disk that has no locks, a second game isn't refused. Once both are running, the first to save a
  change keeps the file, whichever started first. The other leaves it alone, and says "Not saved" once
  it tries to save. If both save at so nearly the same instant that one still replaces the other's
  progress, the game that lost says so at its next change, or on quitting.
- Games go by what the file holds. So if the one that kept it goes back to exactly the progress that
  the other last saved, whichever saves the next change keeps it.
- Quitting, by `q` or Ctrl-C, writes a missing or emptied save again. If it can't, or the file holds
  something else, or the last try at saving fails, a line on standard error says that the progress
  wasn't saved, and why. The exit status is as usual.
- So that no file can crash the game, a save has at most 4 MB, which is several hundred thousand
  moves. A larger one is neither read nor written. One whose deal is past 10^15 counts as damaged.
