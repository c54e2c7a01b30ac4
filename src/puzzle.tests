import ./helpers { letters }
import ./stack { Run }

test "a puzzle's solution is its scramble, backward" {
  target = Crystal("4H", "ABCB")
  var scramble = Trail(target.grow(9))
  scramble.push(:slide(2))
  scramble.push(:reinsert(Run { low: 1, high: 3 }, 5))
  puzzle = Puzzle(target, scramble)
  expect puzzle.par() == 2
  expect puzzle.solution.moves == [:reinsert(Run { low: 5, high: 7 }, 1), :slide(2)]
  expect puzzle.solution.stacks.map(letters) == ["ACABABACB", "ABACBCACB", "ABCBABCBA"]
}
