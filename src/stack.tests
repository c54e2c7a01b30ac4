import ./helpers { leans_after, letters, stack_of }

fn marks(word: Str) -> Text {
  stack = stack_of(word)
  List.filled_by(stack.size(), layer => if stack.is_marked(layer) { "*" } else { "." }).join("")
}

test "leaning right runs through the letters forward, and leaning left backward" {
  expect letters(Stack([])) == "A"
  expect letters(Stack([:right, :right, :right, :right])) == "ABCAB"
  expect letters(Stack([:left, :left, :left, :left])) == "ACBAC"
  expect letters(Stack([:right, :left, :left, :right])) == "ABACA"
}

test "a layer is marked if its neighbors match, so never at either end" {
  expect marks("A") == "."
  expect marks("ABCABC") == "......"
  expect marks("ABABAB") == ".****."
  expect marks("ABCBABC") == "..*.*.."
}

fn after(word: Str, move: Move) -> Text { letters(stack_of(word).after(move)) }

test "a slide carries everything above it along" {
  expect after("ABCABC", :slide(3)) == "ABCBCA"
  expect after("ABCABC", :slide(1)) == "ACABCA"
  expect after("ABCABC", :slide(5)) == "ABCABA"
}

test "a flip turns a run over, and what's above rides on its new top" {
  expect after("ABCABC", :flip(Run { low: 1, high: 3 })) == "ABACAB"
  expect after("ABCABA", :flip(Run { low: 2, high: 5 })) == "ABCACB"
  expect after("ABCABC", :flip(Run { low: 2, high: 2 })) == "ABCABC"
}

test "a reinserted run keeps its leans" {
  expect after("ABCBAB", :reinsert(Run { low: 3, high: 4 }, 1)) == "ACBCAB"
  expect after("ABCBAB", :reinsert(Run { low: 1, high: 1 }, 4)) == "ABACAB"
  expect after("ABCBAB", :reinsert(Run { low: 2, high: 3 }, 2)) == "ABCBAB"
}

test "no move takes the seed or reaches past the top" {
  run = Run { low: 2, high: 3 }
  expect not Move.slide(0).fits(4) and not Move.slide(4).fits(4)
  expect not Move.flip(run).fits(3)
  expect not Move.reinsert(run, 0).fits(4) and not Move.reinsert(run, 3).fits(4)
}

test "four layers have three slides, three flips and eight ways to reinsert" {
  moves = all_moves(4)
  expect moves.size == 14 and Set.of(moves).size == 14 and moves.all(move => move.fits(4))
}

// The solver and its tests both search this list, so neither would notice a move that's left out.
test "the list has every move that a player can make, for every size of level" {
  size = each(2..=19)
  var possible = Set<Move>()
  for low in 1..size {
    possible.add(:slide(low))
    for high in low + 1..size { possible.add(:flip(Run { low, high })) }
    for high in low..size {
      for to in 0..=size {
        move = Move.reinsert(Run { low, high }, to)
        if to != low and move.fits(size) { possible.add(move) }
      }
    }
  }

  expect Set.of(all_moves(size)) == possible
}

type Leans = List<Lean> where it.size <= 12

test "every move agrees with the model" (leans: Leans) {
  stack = Stack(leans)
  for move in all_moves(stack.size()) {
    expect stack.after(move) == Stack(leans_after(leans, move))
  }
}
