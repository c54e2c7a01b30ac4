import ./helpers { letters, stack_of }

fn is_match(repeat: Str, word: Str) -> Bool { Crystal("test", repeat).matches(stack_of(word)) }

test "a stack may end partway through a repeat" {
  expect is_match("ABCB", "ABCBABCB")
  expect is_match("ABCB", "ABCBAB")
}

test "the repeat may start elsewhere" { expect is_match("ABCACB", "ACBABCACBA") }

test "the letters may be renamed" {
  expect is_match("AB", "ACACAC")
  expect is_match("ABC", "ACBACBA")
  expect is_match("ABCB", "ABACABAC")
}

test "one fault is enough to spoil a match, even at either end" {
  expect not is_match("ABC", "ABCBCAB")
  expect not is_match("ABC", "ABCABA")
  expect not is_match("ABC", "ACABCA")
  expect not is_match("AB", "ABABCBC")
}

test "one crystal isn't another" {
  expect not is_match("ABCB", "ABABABAB")
  expect not is_match("ABCACB", "ABCBABCB")
}

test "a crystal grows from any point of its repeat, with the seed at A" {
  crystal = Crystal("6H", "ABCACB")
  expect crystal.letters() == "ABCACB"
  expect letters(crystal.grow(8)) == "ABCACBAB"
  expect letters(crystal.grow(8, start: 1)) == "ABCBACAB"
  expect crystal.matches(crystal.grow(each(1..15), start: each(0..6)))
}
