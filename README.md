# Stacking Faults

Stacking Faults is a puzzle game for the terminal, about mending crystals. A crystal is a stack of
layers of atoms, each of which sits at position A, B or C, and the order in which those repeat
decides which crystal it is. You get a faulty stack and a target. You slide, flip and reinsert runs
of layers until they match, in as few moves as you can. Whatever you move carries everything above
it along.

## Your first puzzle
You need Stet to build the game, and a UTF-8 terminal of at least 80 by 24 to play it. In this
folder, run:

    stet build
    tmp/main

A new game opens on this puzzle:

     1/12  One fault (3C)  ☆☆☆                               Moves 0  Par 1  ★ 0/36
    ╭ Your stack ──────────────────────────────────╮╭ Target ABC ──────────────────╮
    │   7       ·     ·     ·     C     ·     ·    ││   7       ·     ·     B      │
    │                            ╱                 ││                      ╱       │
    │   6     ·     ·     ·     B     ·     ·      ││   6     ·     ·     A        │
    │                          ╱                   ││                    ╱         │
    │   5   ·     ·     ·     A     ·     ·        ││   5   ·     ·     C     ·    │
    │                        ╱                     ││                  ╱           │
    │   4       ·     ·     C     ·     ·     ·  ◆ ││   4       ·     B     ·      │
    │                        ╲                     ││                ╱             │
    │   3   ·     ·     ·     A     ·     ·      ◆ ││   3     ·     A     ·        │
    │                        ╱                     ││              ╱               │
    │   2       ·     ·     C     ·     ·     ·    ││   2   ·     C     ·     ·    │
    │                      ╱                       ││            ╱                 │
    │▶  1     ·     ·     B     ·     ·     ·      ││   1       B     ·     ·      │
    │                    ╱                         ││          ╱                   │
    │seed   ·     ·     A     ·     ·     ·        ││seed     A     ·     ·        │
    ╰──────────────────────────────────────────────╯╰──────────────────────────────╯
     One layer leans the wrong way. Point at it with ↑ and ↓, and slide it with s.
     ↑↓ layer  Space select  s slide  f flip  r reinsert  u undo  ? help  q quit

Your stack is on the left, and ▶ points at one of its layers. The bottom layer is the seed, which
stays at A. Each of the others leans left or right of the one below, so the stack makes a zigzag. A
◆ marks each layer whose two neighbors match, which is where the zigzag turns.

Here layer 4 leans the wrong way. Press ↑ three times to point at it, and then `s` to slide it. The
layers above go with it, and the game says:

    ★★★ Solved in 1 move, on par. There's no shorter way!

Press Enter for the next puzzle, or `q` to quit.

## Playing
Your repeat may start anywhere and its letters may be renamed, so a mirror image of the target
counts.

| Key | What it does |
|-|-|
| ↑ ↓, or `k` `j` | Point at a layer. Home and End go to the top and bottom |
| Space | Start selecting a run. Esc lets it go |
| `s`, or ← → | Slide the layer, or the run's lowest, so that it leans the other way |
| `f` | Flip the run upside down |
| `r` | Lift the run. Carry it with ↑ ↓, and reinsert it with Enter |
| `u` or Backspace | Undo a move, or take back a new deal |
| `x` | Restart this deal. That can't be undone |
| `h` | Get a hint. That can't be undone, and the deal can then earn only one star |
| `n`, `p`, `d` | Go to the next or previous level, or deal this one anew |
| `l` | List the levels, with their stars and where each stands. Enter opens one |
| `?`, `q` | Show the help, or quit |

Twelve levels lead from one fault in 8 layers to a 21-layer repeat, and all are open from the start.
A *deal* is one scramble of a level, and *par* is the number of moves that scrambled it. In five of
the later levels, par can be beaten. You get one star for solving a deal, two for meeting par, and
three if there's no shorter way. A level keeps the best stars from any of its deals.

If you press `d` by mistake, `u` returns to the attempt that it dropped, however many times you
pressed it. That works until you make a move or take a hint in the new deal.

## Your progress
The game saves as you play, and opens where you left off. It keeps your stars, and for each level
its deal, your moves, whether you took a hint and any attempt that `u` can still return to.

The save is `stacking-faults/progress` under `$XDG_STATE_HOME`, or under `~/.local/state` if that's
unset or doesn't begin with `/`. `--save FILE` uses another file, so that two people can share a
computer. **To start afresh, or to restore a backup, quit first,** and then delete or replace the
file.

The game won't start on a save that's damaged or can't be read, or that another game is using, and
leaves that file as it is. If something else changes the save during a game, the game leaves it
alone until it's missing, empty or just as that game last saved it. Whenever the game can't save,
you can still play, but the screen says "Not saved". Quitting writes a missing or emptied save
again, and warns on standard error if your progress isn't in the file.

A save is limited to 4 MB, which is several hundred thousand moves. On a disk that has no locks, run
only one game at a time, since a second isn't refused and one can replace the other's progress.

## What's proved
`stet prove` shows that these rules hold for stacks of any size, and for every deal of every level.
They're proved of the game's actions, such as a slide or an undo, and not of the keys, the screen or
the disk. They take the solver's word for the fewest moves. The rules on dealing and on the third
star may not hold if a save has been carefully forged.

- **Stacks.** Touching layers never share a position, and a layer is marked exactly when its
  neighbors match. A stack is solved exactly when it spells the target's repeat, from some starting
  point and under some renaming of the letters.
- **Moves.** A slide takes its layer to the only other free position, a flip turns its run upside
  down, and a reinserted run keeps its shape. Each is made on the run in hand and can't crash. It
  keeps the number of layers, leaves those below alone, carries those above along, and has an exact
  reverse.
- **The count.** A move is counted exactly when it changes the stack, and the counted moves lead
  from the puzzle's stack to yours. Undoing a move gives the stack before it, and restarting gives
  the puzzle's own.
- **Stars.** Solving a deal earns the stars that are described above. They're only given for a
  solved stack, and never taken away. A hint counts against its own deal and no other, however you
  deal again and go back.
- **Dealing.** A level and a deal number always give the same puzzle, which has a fault and can be
  solved in par. Any five deals that are numbered in a row differ, and none mirrors another. Dealing
  checks each scramble for a fault and for a repeat, and passes over those that fail. It never hangs
  or runs out, as long as the level can set up its solver and five spare puzzles.
- **Coming back.** Returning to a level, or taking back a deal, gives the same puzzle, stack, count,
  moves to undo and stars to earn. Playing on one level changes no other.
- **A save's bytes.** A save gives back exactly the progress that it was made from, up to deal
  10^15. With any one byte changed it's refused, and no contents can crash the code that decodes it.

`stet prove --list-claims` prints all the claims in full.

## What's only tested
`stet test --scripts` runs these tests.

- **The keys and the screen** are compared with a plain model after every key of a long game on each
  level. That covers which layers are in hand, where a carried run is previewed, and that a key does
  nothing more than its own action. Other tests cover the help, the list and small windows.
- **The disk** is tested on a simulated machine, with kills, power cuts, failures, second games,
  other programs that change the save, and no locks. The scripts in test/ try some of that on the
  built program. Saves that are cut short, forged or from the first version are only tested too.
- **The solver,** which is behind the hints and the third star, is checked on every stack of four
  small sizes, and on a sample of each level. `stet run slow/distances.stet` checks every stack of
  every level, in about five minutes.
- **The levels** are tested to set up their solvers and spare puzzles, and to have the crystals that
  their names and tips describe. The spare puzzles and 30 deals of each level are checked to use the
  level's kinds of move, and from the third level on, to need more than slides to meet par.

## The files in src/
| File | What it has |
|-|-|
| stack, moves, crystal | A stack, the three moves, and a target with what matches it |
| trail, puzzle, game | A series of moves, a puzzle with its solution, and the puzzle as it's being played |
| solver, levels | Shortest solutions, and the levels with their scrambles |
| attempt, campaign, progress | What one level remembers, the rules on deals and stars, and all that's saved |
| save_place, save_format | Which file is the save, and its bytes |
| save_file, saver | The save's lock and when it may be replaced, and when it's loaded and written |
| app, app_actions, app_proofs | The state of the interface, the player's actions, and the proofs about them |
| keys | Which action each key does |
| view, side_view, glide, help, level_list, hint_text, star_text | The screen and its words |
| main | The command line, and running on the terminal |

Each .tests file is named for the module or the subject that it tests, and model.tests has the plain
model. Four hold only helpers: helpers.tests for stacks, typing.tests to press keys, screen.tests to
read a screen, and machine.tests to play on the simulated machine. saved/ is `stet accept`'s record
of the types in a save, so that a later change can't lose old ones. NOTES.md has the finer rules.
