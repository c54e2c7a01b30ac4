// A faulty stack, its target and the move count to beat.
import bytes { Bytes }
import ./crystal { Crystal }
import ./stack { Stack }
import ./trail { Trail }

// The stack and the count are both read from a solution, so they can't disagree with it.
pub type Puzzle { pub readonly target: Crystal, pub readonly solution: Trail }
  claim @target.matches(@solution.last())
  claim not @target.matches(@solution.first())

pub Puzzle is Bytes

pub fn Puzzle.new(target: Crystal, scramble: Trail) -> Puzzle {
  require target.matches(scramble.first()) and not target.matches(scramble.last())

  claim never panics
  claim result.target == target
  claim result.start() == scramble.last() and result.par() == scramble.moves.size

  Puzzle { target, solution: scramble.reversed() }
}

pub fn Puzzle.start(self) -> read Stack { @solution.first() }

pub fn Puzzle.par(self) -> Size { @solution.moves.size }
