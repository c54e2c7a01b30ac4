// The puzzle on the screen, with each stack that the player's moves have led through. An Attempt
// remembers only the moves, and a Game is made from it by playing them again.
import ./puzzle { Puzzle }
import ./stack { Move, Stack }
import ./trail { Trail }

pub type Game { pub readonly puzzle: Puzzle, pub readonly played: Trail }
  // So the moves that are counted lead from the puzzle's stack to the player's.
  claim @played.first() == @puzzle.start()

pub fn Game.new(take puzzle: Puzzle) -> Game { Game { puzzle, played: Trail(puzzle.start()) } }

pub fn Game.replayed(take puzzle: Puzzle, moves: [Move]) -> Game {
  require every move in moves { move.fits(puzzle.start().size()) }

  claim never panics
  claim result.puzzle == old puzzle and result.played.moves == moves

  var played = Trail(puzzle.start())
  for move in moves { played.push(move) }
  Game { puzzle, played }
}

pub fn Game.stack(self) -> read Stack { @played.last() }

pub fn Game.move_count(self) -> Size {
  claim result == @played.stacks.size - 1

  @played.moves.size
}

pub fn Game.is_solved(self) -> Bool {
  claim result == @puzzle.target.matches(@played.stacks[@played.stacks.size - 1])

  @puzzle.target.matches(@stack())
}

// Returns false for a move that changes nothing, which isn't counted.
pub fn Game.play(edit self, move: Move) -> Bool {
  require move.fits(@stack().size())

  claim @stack() == (old self).stack().after(move)
  claim result == (@stack() != (old self).stack())
  claim @played.stacks == if result { old @played.stacks + [@stack()] } else { old @played.stacks }

  if @stack().after(move) == @stack() { return false }
  @played.push(move)
  true
}

// Returns false if there's no move to take back.
pub fn Game.undo(edit self) -> Bool {
  claim result == ((old self).move_count() > 0)
  claim @played.stacks == (old @played.stacks)[..max((old self).move_count(), 1)]

  @played.pop() is not none
}
