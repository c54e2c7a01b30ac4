// A series of moves, with each stack along the way. A scramble, a solution and the player's own
// moves are all trails.
import bytes { Bytes }
import ./stack { Move, Stack }

pub type Trail { pub readonly stacks: List<Stack>, pub readonly moves: List<Move> }
  // Each stack is one legal move from the one before it.
  claim @stacks.size == @moves.size + 1
  claim every at in 0..@moves.size { leads_to(@stacks[at], @moves[at], @stacks[at + 1]) }
  claim every stack in @stacks { stack.size() == @stacks[0].size() }

pub Trail is Bytes

spec fn leads_to(from: Stack, move: Move, to: Stack) -> Bool {
  move.fits(from.size()) and from.after(move) == to
}

pub fn Trail.new(first: Stack) -> Trail { Trail { stacks: [first], moves: [] } }

pub fn Trail.first(self) -> read Stack { @stacks[0] }

pub fn Trail.last(self) -> read Stack { @stacks[@moves.size] }

pub fn Trail.push(edit self, move: Move) {
  require move.fits(@last().size())

  claim @moves == old @moves + [move]
  claim @stacks == old @stacks + [(old self).last().after(move)]

  @stacks.push(@last().after(move))
  @moves.push(move)
}

// Takes back the last move, if there is one.
pub fn Trail.pop(edit self) -> Move? {
  claim result == (old @moves).last()
  claim @moves == (old @moves)[..max(old @moves.size - 1, 0)]
  claim @stacks == (old @stacks)[..@moves.size + 1]

  move = try @moves.pop()
  _ = @stacks.pop()
  move
}

// The way back from the last stack to the first.
pub fn Trail.reversed(self) -> Trail {
  claim result.first() == @last() and result.last() == @first()
  claim result.moves.size == @moves.size

  var back = Trail(@last())
  for at, move in reverse @moves {
    invariant back.first() == @last() and back.last() == @stacks[at]

    proof stack.every_move_can_be_reversed(@stacks[at], move)
    back.push(move.reversed())
  }

  back
}

// So a trail's moves are all that has to be remembered to take each of them back.
pub proof fn moves_decide_the_stacks(one: Trail, other: Trail) {
  require one.first() == other.first() and one.moves == other.moves

  claim one == other

  prove every at in 0..one.stacks.size { one.stacks[at] == other.stacks[at] }
}
