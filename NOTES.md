# Notes

## Open questions about the spec
None.

## Rules that must always hold
1. Two touching layers never share a position.
2. When I move layers, everything above goes along in one piece, nothing below moves, and no layer
   is gained or lost.
3. I can take back any move, and get exactly the stack that I had.
4. I win exactly when my stack is the target, wherever its repeat starts and whatever its letters
   are called.
5. Every deal starts with a fault, and can be solved in its par.
6. A layer is marked exactly when its two neighbors match.
7. My move count is the number of moves that led to the stack that I see.
8. A level and a deal number always give the same puzzle, whatever I did before.
9. A new deal is never one of the four that are numbered before it, or the mirror image of one,
   which is the same stack with B and C exchanged.
10. Leaving a level or the game, and coming back, never changes my stack, my count, what I can undo
    or the stars that I can earn.
11. However the game ends, its save opens again, with every star that it had saved, and a killed game
    locks nobody out.
12. Taking back a `d` gives me exactly the attempt that it dropped. It never gives a star or takes one
    away, and a deal that was hinted still earns only one.
13. The game never saves over what something else has put in its save, unless that arrives in the
    instant of saving.
14. If I quit and see no warning, the save holds the progress that I last saw.

## Other rules
These are the ones that neither SPEC.md nor README.md gives.

**Moves**
- The seed counts when the stack is compared with the target. It and the top layer have only one
  neighbor, so they're never marked.
- A flip keeps the leans at both ends of the run, and a reinserted run keeps all of its own.
- A move that leaves the stack as it was isn't counted, and nor is one that's been undone.
- A carried run is only a preview. It can't win until it's dropped, there's no hint meanwhile, and
  undo, restart or a change of puzzle puts it back.
- A solved stack takes no more moves until the player undoes one or restarts.

**Levels and deals**
- The first level follows the last.
- Every deal of a level has the same par, and the same length of shortest solution. From the third
  level on, slides alone can't meet par.
- `d` never runs out. It, opening a level and starting the game are as quick at a late deal as at an
  early one. A deal that finds no good scramble in 200 tries takes one of five puzzles that its level
  keeps in reserve, so a level needs at least five different stacks.
- A stack may come back five or more deals later, and a hint counts only against the deal in which it
  was asked for.
- After each `d`, a notice names the deal that `u` returns to. Only a counted move or a hint ends that
  chance, and it ends for good, even if the move is undone. After going back, `d` goes on from that
  deal, so the deals that were passed over come again.
- On a return to a level or to a deal, the cursor is on layer 1 with nothing in hand.

**Keys and the screen**
- A hint or a notice is shown until the next key that the game takes, but a look at the list of
  levels leaves it there.
- In the list, ↑ ↓, `k` `j`, Home and End move and stop at the ends, and `q` quits. Esc, `l` or Enter
  on the current level go back to the puzzle exactly as it was. Other keys do nothing there, and `l`
  does nothing in the help.
- A window that's too small for the whole stack, the help or the list shows the size that it needs
  instead. Only the keys that lead to another screen work there: `q`, opening or closing the help or
  the list, and `n` and `p` from a puzzle. Enter closes a hidden list, as it does the help.
- Alt and a key count as Esc and then that key, since a terminal sends the same for both. Alt-`[` and
  Alt-Shift-`O` don't, since they're how the code for a key such as an arrow begins.
- Ctrl-H is Backspace on every screen, and never a hint.
- The game takes the mouse, and ignores it.

**Saving**
- A change is saved before the screen shows it. A save that fails is tried again at each change, and
  on quitting by `q` or Ctrl-C. The warning on quitting says why, and the exit status is as usual.
- An empty save starts a new game. One that's refused gets one line and exit status 1. A save of over
  4 MB is neither read nor written, and one whose deal is past 10^15 counts as damaged, so that no
  file can crash the game.
- A relative `--save` or `$HOME` starts from the working folder, and the game doesn't expand `~`. With
  no `--save`, `$XDG_STATE_HOME` or `$HOME`, it's played without saving.
- Missing folders are made, but not one that `..` follows or that a link leads to. There the game says
  "Not saved".
- A second game isn't refused while the save can't be created, or on a disk that has no locks. The
  first to save a change then keeps the file, whichever started first, and the other says "Not saved"
  when it tries. Games go by what the file holds, so if the one that kept it goes back to exactly what
  the other last saved, either may save next. With no locks, if both save in the same instant, the one
  that lost says so at its next change, or on quitting.
