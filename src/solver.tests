import ./helpers { stack_of }
import ./levels { levels }
import ./stack { Lean }

fn unpack(bits: Int, size: StackSize) -> Stack {
  Stack(List.filled_by(size - 1, at => if ((bits >> at) & 1) == 1 {
    Lean.right
  } else {
    Lean.left
  }))
}

// Only the true distances have this property at every stack. It uses the game's own moves and
// match.
fn expect_one_more_than_best_neighbor(solver: Solver, target: Crystal, from: Stack) {
  nearest = stack.all_moves(from.size()).map(move => solver.fewest_moves(from.after(move))).min()
  expected = if target.matches(from) { 0 } else { (nearest else panic("there's no move")) + 1 }
  expect solver.fewest_moves(from) == expected
}

test "it counts the moves of a few stacks that are easy to check by hand" {
  solver = Solver(Crystal("3C", "ABC"), 8)
  expect solver.fewest_moves(stack_of("ACBACBAC")) == 0
  expect solver.fewest_moves(stack_of("ABCACABC")) == 1
  expect solver.fewest_moves(stack_of("ABCABACB")) == 1
  expect solver.fewest_moves(stack_of("ABCBCABA")) == 2
}

test "every distance is right for small stacks" {
  target = Crystal("test", each("AB", "ABC", "ABCB", "ABCACB", "ABABCBCAC"))
  size = each(2, 3, 6, 9)
  solver = Solver(target, size)
  for bits in 0..1 << (size - 1) {
    expect_one_more_than_best_neighbor(solver, target, unpack(bits, size))
  }
}

// slow/distances.stet checks all of them.
test "a sample of the distances is right on every level" {
  set_time_limit(120s)
  level = levels[each(0..levels.size)]
  solver = Solver(level.target, level.size)
  stack_count = 1 << (level.size - 1)
  for bits in 0..stack_count by (stack_count / 100) | 1 {
    expect_one_more_than_best_neighbor(solver, level.target, unpack(bits, level.size))
  }
}

test "packed moves agree with the game's" (bits: u32, size: StackSize) {
  from = unpack(bits, size)
  for move in stack.all_moves(size) {
    expect packed_after(pack(from), move) == pack(from.after(move))
  }
}

test "the best move is the simplest that gets closer" {
  solver = Solver(Crystal("3C", "ABC"), 8)
  expect solver.best_move(stack_of("ABCACABC")) == :slide(4)
  expect solver.best_move(stack_of("ABCABCAB")) is none
}

test "slides are counted to the nearest perfect stack, which may be a mirror image" {
  solver = Solver(Crystal("3C", "ABC"), 8)
  expect solver.fewest_slides(stack_of("ABCABCAB")) == 0
  expect solver.fewest_slides(stack_of("ABCABACB")) == 3
  expect solver.fewest_slides(stack_of("ABCBACBA")) == 2
}
