# Stacking Faults

A crystal puzzle for the terminal. Layers of atoms sit at A, B or C, and the order in which those
repeat makes the crystal. You get a faulty stack and a target. Slide, flip and reinsert runs of
layers until they match, in as few moves as you can. Whatever you move carries everything above it
along.

    stet build
    tmp/main

It needs a UTF-8 terminal of 80 by 24, and saves nothing. To solve the first puzzle, press ↑ three
times and then `s`.

## Playing
The side view joins one atom of each layer into a zigzag. A ◆ marks each layer whose two neighbors
match, which is where the zigzag turns. Your repeat may start anywhere and its letters may be
renamed, so a mirror image of the target counts.

| Key | What it does |
|-|-|
| ↑ ↓, or `k` `j` | Point at a layer. Home and End go to the top and bottom |
| Space | Start selecting a run. Esc lets it go |
| `s`, or ← → | Slide the layer, or the run's lowest, so that it leans the other way |
| `f` | Flip the run upside down |
| `r` | Lift the run. Carry it with ↑ ↓, and reinsert it with Enter |
| `u`, `x` | Undo a move, or restart |
| `h` | Get a hint. That deal can then earn only one star |
| `n`, `p`, `d` | Go to the next or previous level, or deal this one anew |
| `?`, `q` | Help, and quit |

Twelve levels lead from one fault in 8 layers to a 21-layer repeat. Par is the number of moves that
scrambled the stack, and in five of the later levels it can be beaten. You get one star for solving
a puzzle, two for meeting par, and three if there's no shorter way.

## What's proved
These hold for stacks of any size.
- Two touching layers never share a position.
- A move keeps the number of layers, leaves those below it alone, and shifts all those above it
  together with the top layer that it works on.
- Every move has a reverse that gives back exactly the same stack, and undo returns to the stack
  before the last move.
- A stack matches its target exactly when it spells the repeat, from some starting point and under
  some renaming of the letters.
- Every puzzle has a solution of exactly par legal moves. This rests on its scramble starting from a
  perfect stack and ending at a faulty one, which is checked each time a puzzle is dealt.
- On a level, any five deals in a row start from five different stacks, and none is the mirror image
  of another. Dealing checks each scramble for that, and tries again until one passes.
- A layer is marked exactly when its two neighbors match.
- The moves that are counted lead from the puzzle's stack to yours.

## What's only tested
- What each move does to the layers inside its run, against a plain model.
- The shortest solutions behind hints and stars: at every stack for four small sizes, and at a
  sample of the largest.
- That dealing finds a new scramble as hard as its level asks, for 30 deals of each level, and still
  finds one at deal 500 of the smallest and of the largest.
- That a level and a deal number always give the same puzzle, whatever you did before.
- The keys, the drawing and the stars, and so that the screen shows what the proved rules say. The
  tests play every level to its end, and press keys in random orders.

## The files in src/
| File | What it has |
|-|-|
| stack, moves | A stack, its marks and the three moves |
| crystal | A target, and what matches it |
| trail, puzzle, game | A series of moves, a puzzle with its solution, and an attempt at one |
| solver, levels, campaign | Shortest solutions, the levels and their scrambles, and the latest deals and stars |
| app, keys | The state of the interface, and what each key does to it |
| view, side_view, glide, help | The screen |
| main | Taking over the terminal |
