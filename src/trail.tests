import ./helpers { letters, stack_of }

test "taking back moves returns to the first stack, and no further" {
  var trail = Trail(stack_of("ABCA"))
  trail.push(:slide(1))
  trail.push(:slide(3))
  expect trail.stacks.map(letters) == ["ABCA", "ACAB", "ACAC"]
  expect trail.pop() == :slide(3) and trail.pop() == :slide(1) and trail.pop() is none
  expect letters(trail.last()) == "ABCA"
}
