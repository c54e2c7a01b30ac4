// Checks the solver's distance for every stack of every level, by the game's own moves and match.
// Run it with `stet run slow/distances.stet` after a change to the solver, the moves or the levels.
import /src/levels { Level, levels }
import /src/solver { Solver }
import /src/stack { Lean, Stack }

fn numbered_stack(number: Int, size: Size) -> Stack {
  Stack(List.filled_by(size - 1, at => if ((number >> at) & 1) == 1 {
    Lean.right
  } else {
    Lean.left
  }))
}

// Only the true distances are 0 at each solved stack, and elsewhere one more than the best
// neighbor's.
fn check(level: Level) {
  solver = Solver(level.target, level.size)
  moves = stack.all_moves(level.size)
  for number in 0..1 << (level.size - 1) {
    from = numbered_stack(number, level.size)
    nearest =
      moves.map(move => solver.fewest_moves(from.after(move))).min() else panic("there's no move")
    expected = if level.target.matches(from) { 0 } else { nearest + 1 }
    if solver.fewest_moves(from) != expected { panic("{level.title} is wrong at stack {number}") }
  }
}

fn main() {
  for level in levels {
    check(level)
    Console.print("{level.title}: every distance is right")
  }
}
