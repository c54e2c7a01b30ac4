# Stacking Faults

A crystal puzzle for the terminal. Layers of atoms sit at A, B or C, and the order in which those
repeat makes the crystal. You get a faulty stack and a target. Slide, flip and reinsert runs of
layers until they match, in as few moves as you can. Whatever you move carries everything above it
along.

    stet build
    tmp/main

It needs a UTF-8 terminal of 80 by 24. To solve the first puzzle, press ↑ three times and then `s`.

## Playing
The side view joins one atom of each layer into a zigzag. A ◆ marks each layer whose two neighbors
match, which is where the zigzag turns. Your repeat may start anywhere and its letters may be
renamed, so a mirror image of the target counts.

| Key | What it does |
|-|-|
| ↑ ↓, or `k` `j` | Point at a layer. Home and End go to the top and bottom |
| Space | Start selecting a run. Esc lets it go |
| `s`, or ← → | Slide the layer, or the run's lowest, so that it leans the other way |
| `f` | Flip the run upside down |
| `r` | Lift the run. Carry it with ↑ ↓, and reinsert it with Enter |
| `u` or Backspace | Undo a move, or take back a new deal |
| `x` | Restart this deal |
| `h` | Get a hint. That deal can then earn only one star |
| `n`, `p`, `d` | Go to the next or previous level, or deal this one anew |
| `l` | List the levels, with their stars and where each stands. Enter opens one |
| `?`, `q` | Help, and quit |

If you press `d` by mistake, `u` returns to the attempt that it dropped, however many times you
pressed it. That works until you make a move or take a hint in the new deal.

Twelve levels lead from one fault in 8 layers to a 21-layer repeat. Par is the number of moves that
scrambled the stack, and in five of the later levels it can be beaten. You get one star for solving
a puzzle, two for meeting par, and three if there's no shorter way.

## Your progress
Each level remembers its deal, your moves, whether you took a hint, and any attempt that `u` can still
return to. The game saves all that as you play, with your stars and the level that you're on, and
opens there next time.

The save is `stacking-faults/progress` under `$XDG_STATE_HOME`, or under `~/.local/state` if that's
unset or doesn't begin with `/`. `--save FILE` uses another file, so that two people can share a
computer. **To start afresh,** quit the game and delete the file:

    case "$XDG_STATE_HOME" in
      /*) rm "$XDG_STATE_HOME/stacking-faults/progress" ;;
      *) rm "$HOME/.local/state/stacking-faults/progress" ;;
    esac

**Quit before you restore a backup,** too. If the file is changed during a game, the game leaves it
alone and can't save, until the file is missing, empty or just as that game last saved it. A save
that's deleted or emptied is written again at the next change, or on quitting. If you quit and your
progress isn't in the file, a line on standard error says so.

The game won't start on a save that's damaged or can't be read, or that another game is using, and
leaves that file as it is. If it can't write the save, you can still play, and the screen says "Not
saved" until it can. A save is limited to 4 MB, which is several hundred thousand moves.

On a disk that has no locks, a second game isn't refused. Once both are running, the first to save a
change keeps the file, and the other says "Not saved" when it tries to save. If both save at nearly
the same instant, one can still replace the other's progress. The game that lost then says so at its
next change, or on quitting. So run only one at a time there.

## What's proved
These rules hold for stacks of any size, and for every deal of every level, with three gaps:
- They're proved of the game's actions, such as a slide, an undo or a new deal. That a key does its
  own action and nothing more is only tested, and so are the screen and the disk.
- The fewest moves that solve a stack are counted by a solver, which is only tested.
- The rules on dealing and on the third star may not hold if a save has been carefully forged.

**Stacks and moves**
- Two touching layers never share a position.
- A move keeps the number of layers, leaves those below it alone, and shifts all those above it
  together with the top layer that it works on.
- A slide takes its layer to the only other free position, a flip turns its run upside down, and a
  reinserted run keeps its shape.
- Every move has a reverse that gives back exactly the same stack.
- A layer is marked exactly when its two neighbors match.
- A stack is solved exactly when it spells the target's repeat, from some starting point and under
  some renaming of the letters.

**Dealing**
- Every deal has its level's target, size and par. It starts with a fault, and has a solution of
  exactly par legal moves.
- On a level, any five deals that are numbered in a row start from five different stacks, and none is
  the mirror image of another. Dealing checks each scramble for that and for a fault, and passes over
  those that fail.
- Dealing never hangs or runs out, as long as the level can set up its solver and five spare puzzles.
  That all twelve levels can is only tested.
- A level and a deal number always give the same puzzle, whatever you did before.

**Playing**
- The moves that are counted lead from the puzzle's stack to yours, and a move is counted exactly
  when it changes the stack. Pointing, selecting, carrying and hints change neither.
- A slide or a flip is made on the run in hand, and a drop gives the stack that was previewed. None
  of them can crash or make a second move, and one that solves the puzzle gives its stars. Which
  layers are in hand, and where the preview puts them, are only tested.
- Unless it takes back a deal, undo returns to the stack before the last move. Restart returns to the
  puzzle's own. Both put back a carried run, as does a new puzzle. The cursor and the hand never leave
  the stack.
- Stars are only given for a solved stack, and are never taken away. A hinted deal earns one. Any
  other earns one for going over par, two for meeting it, and three for the fewest moves.
- A hint counts against its own deal and no other, even if the same stack comes up in a later one.
  No other action counts as a hint.

**Taking back a deal**
- After one new deal or several, undo returns to the attempt that the first of them dropped. It has
  the same deal, stack, count and hint, the same moves to undo, and the same stars to earn. The cursor
  is on layer 1, with nothing in hand, and dealing goes on from there.
- A counted move or a hint ends the chance to go back, for good. No other action takes it away.
- Neither dealing nor taking it back gives a star or takes one away. However you go back and deal
  again, a deal that was hinted still earns only one.

**Coming back**
- A level that you come back to has the same puzzle, stack and count, the same moves to undo or deal
  to take back, and the same stars to earn. The cursor is on layer 1, with nothing in hand.
- Playing or dealing on one level changes no other, and nor does going to another level. Opening
  the list, moving through it and closing it leave the puzzle exactly as it was.
- A save gives back exactly the progress that it was made from, up to deal 10^15. With any one byte
  changed, it's refused.
- No contents can crash the code that decodes a save. It checks that each puzzle has its level's
  target, size and par, and that the moves fit it.

## What's only tested
- What each key does, and that it does nothing more, such as adding a move or a hint, or ending the
  chance to take back a deal.
- That the screen shows what the proved rules say. The tests read the letters, marks, bonds, count,
  par and stars back from the screen, and compare them with a plain model after every key of a long
  game on each level, which is often left and reopened. They also play every level to its end, and
  read the list's rows and the deal that `d` offers to go back to.
- That a puzzle which is hidden, by the help, the list or a window that's too small, changes only by
  a key that the screen offers.
- All that happens on the disk: that a change is saved before it's shown, that a kill, a power cut or
  a failing disk leaves a whole save, that a second game is refused, and when "Not saved" shows.
  These run on a simulated machine. test/run.stet also kills the built program, starts others while
  it's saving, deletes its save's folder, and times reopening it at deal 3,000.
- That what something else puts in the save is left alone, that quitting leaves your progress there
  or warns you, and which of two games keeps the file on a disk with no locks. The save is changed in
  16 ways on that simulated machine: between changes, before quitting and during each slow sync.
- That a save which is cut short is refused, that a forged one which is accepted can be played, and
  that one from before a deal could be taken back still opens.
- That the solver's counts, behind hints and the third star, are the shortest. The gate checks every
  stack of four small sizes, and a sample of each level. `stet run slow/distances.stet` checks every
  stack of every level, in about five minutes.
- That a deal is scrambled by the kinds of move that its level asks for, and that from the third
  level on, slides alone can't meet par: for 30 deals of each level, and for its spare puzzles.
- That each target's repeat is the crystal that it's named for, and the one that its tip describes.

## The files in src/
| File | What it has |
|-|-|
| stack, moves | A stack, its marks and the three moves |
| crystal | A target, and what matches it |
| trail, puzzle, game | A series of moves, a puzzle with its solution, and an attempt at one |
| solver, levels, campaign | Shortest solutions, the levels and their scrambles, and the latest deals and stars |
| attempt, progress | What one level remembers, and all that's saved |
| save_format, save_file, saver | A save's bytes, its file and lock, and when it's written |
| app, keys | The state of the interface, and what each key does to it |
| view, side_view, glide, help, level_list | The screen |
| main | Opening the save, and taking over the terminal |

Tests share helpers.tests for stacks, typing.tests to press keys and screen.tests to read a screen.
saved/ is `stet accept`'s record of the types in a save, so that a later change can't lose old ones.
