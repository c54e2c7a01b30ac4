import ./helpers { letters, stack_of }

fn marks(word: Str) -> Text {
  stack = stack_of(word)
  List.filled_by(stack.size(), layer => if stack.is_marked(layer) { "*" } else { "." }).join("")
}

test "leaning right runs through the letters forward, and leaning left backward" {
  expect letters(Stack([])) == "A"
  expect letters(Stack([:right, :right, :right, :right])) == "ABCAB"
  expect letters(Stack([:left, :left, :left, :left])) == "ACBAC"
  expect letters(Stack([:right, :left, :left, :right])) == "ABACA"
}

test "a layer is marked if its neighbors match, so never at either end" {
  expect marks("A") == "."
  expect marks("ABCABC") == "......"
  expect marks("ABABAB") == ".****."
  expect marks("ABCBABC") == "..*.*.."
}
