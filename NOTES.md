# Notes

## Open questions about the spec
- **Should `n` and `p` work in a window that's too small?** They do, and the message offers them, so
  that a player whose terminal can't grow can leave a tall level and keep their stars. They abandon
  the hidden attempt, as they would any other. The alternative is to take only `q` there.
- **Should the game take the mouse?** It does, by the library's default, and ignores it. So the wheel
  does nothing, and most terminals select text only with Shift held. If it left the mouse alone, text
  could be selected as usual, but many terminals would send the wheel as ↑ and ↓.

## Rules that must always hold
1. Two touching layers never share a position.
2. When I move layers, everything above goes along in one piece, nothing below moves, and no layer
   is gained or lost.
3. I can take back any move, and get exactly the stack that I had.
4. I win exactly when my stack is the target, wherever its repeat starts and whatever its letters
   are called.
5. Every deal starts with a fault, and can be solved in its par.
6. A layer is marked exactly when its two neighbors match.
7. My move count is the number of moves that led to the stack that I see.
8. A level and a deal number always give the same puzzle, whatever I did before.
9. A new deal is never one of the four before it, or the mirror image of one, which is the same
   stack with B and C exchanged.

## Other rules
- A slide depends only on the run's lowest layer, which has just one other place to go.
- Each layer leans left or right of the one below it. A flip keeps the leans at both ends of the
  run, and a reinserted run keeps all of its own.
- The bottom layer is a fixed seed at A. It counts when the stack is compared with the target.
- Nothing is saved between runs, and every level is open from the start.
- A move that leaves the stack as it was isn't counted, and nor is one that's been undone.
- A carried run is only a preview. It can't win until it's dropped, and undo, restart or a change of
  puzzle puts it back.
- A solved stack takes no more moves until the player undoes one or restarts.
- A hint or a notice is shown until the next key that the game takes. There's no hint while a run is
  carried.
- Changing level abandons the attempt and goes back to deal 1, and the first level follows the last.
- A level keeps the best stars from any of its deals. A hinted deal stays hinted until the program
  ends.
- `d` never runs out, and is as quick at a late deal as at an early one. A stack may come back five
  or more deals later, and a hint counts only against the deal in which it was asked for.
- A deal that finds no good scramble in 200 tries takes one of five puzzles that its level keeps in
  reserve. So a level needs at least five different stacks.
- Every deal of a level has the same par, and the same length of shortest solution.
- From the third level on, slides alone can't meet par.
- The top layer and the seed have only one neighbor, so they're never marked.
- Alt and a key count as Esc and then that key, since a terminal sends the same for both.
- A window that's too small for the whole stack or the help shows the size that it needs instead.
  Only the keys that lead to another screen work there: `n`, `p`, `q`, and opening or closing the
  help.
