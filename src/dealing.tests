// Dealing a level again, and leaving it for another.
import ./app { App }
import ./helpers { letters, stack_of, with_mirror_image }
import ./screen as seen
import ./typing { escape, home, screen_after, stack_after, type_keys, up }

test "d deals the same level again" {
  expect screen_after("nnnnsd").contains(each("(4H), deal 2", "Moves 0"))
  expect stack_after("nnnnd") != stack_after("nnnn")
}

test "the deal after a hinted one is neither the same stack nor its mirror image" {
  expect screen_after("hsd").contains(each("(3C), deal 2", "Moves 0  Par 1"))
  expect stack_after("hsd") != each("ABCACABC", "ACBABACB")
}

test "the first five deals have their wrong lean at five layers, and one slide solves each" {
  var faulty_layers = Set<Int>()
  for presses in 0..5 {
    typed = "d".repeat(presses)
    start = stack_of(stack_after(typed))
    leans = List.filled_by(start.size() - 1, below => start.lean(below + 1))
    below = leans.find_where(lean => leans.count(other => other == lean) == 1)
      else panic("no layer leans against all the others")
    expect screen_after(typed + up.repeat(below) + "s").contains("★★★ Solved in 1 move")
    faulty_layers.add(below + 1)
  }

  expect faulty_layers.size == 5
}

test "deal 500 is none of the four before it" {
  var app = App.new(), earlier = List<Text>()
  var screen = type_keys(edit app, "d".repeat(495))
  for _ in 496..500 {
    earlier += with_mirror_image(letters(app.shown_stack()))
    screen = type_keys(edit app, "d")
  }

  expect screen.contains("(3C), deal 500") and screen.contains("Moves 0  Par 1")
  expect not earlier.has(letters(app.shown_stack()))
}

test "a deal is the same after a move and a visit to another level" {
  expect screen_after("ddsnpdd").contains("(3C), deal 5")
  expect stack_after("ddsnpdd") == stack_after("dddd")
}

test "d drops only its own level's attempt and hint" {
  expect screen_after("sndp") == screen_after("s")
  expect screen_after("hndpkkks").contains("★☆☆ Solved")
  expect screen_after("hnpd" + home + "s").contains("★★★ Solved")
}

test "n and p go round the levels, and Enter goes on only from a solved one" {
  expect screen_after(each("n", "kkks\r", "nnp")).contains("2/12  Zinc (2H)")
  expect screen_after(each("\r", "np", "pn")) == screen_after("")
  expect screen_after("dnp") == screen_after("d" + escape)
  expect screen_after("p").contains("12/12")
}

test "a level keeps its stack and its count, and every move can still be undone" {
  var app = App.new()
  for (typed, stack, count) in [
    ("nsk kkkf" + each("np", "pn", "ndshnpp"), "ABACBACAC", 2),
    ("u", "ABABCACAC", 1),
    ("u", "ACBCABABA", 0),
  ] {
    screen = type_keys(edit app, typed)
    expect seen.stack_panel(screen).letters == stack and seen.stack_panel(screen).cursor == 1
    expect screen.contains("Moves {count}")
  }
}

test "a solved level is still solved on a return" {
  expect screen_after("kkks\rp") == screen_after("kkks")
  expect stack_after("kkks\rpu") == "ABCACABC"
}

test "a run that was in hand has been put back on a return" {
  expect screen_after("s" + each("kkk k", "kkk krk") + "np") == screen_after("s")
}

test "a hinted deal earns one star, even after a visit to another level" {
  expect screen_after(each("hs", "hxs", "hnpkkks")).contains("★☆☆ Solved in 1 move, on par.")
  expect screen_after("nhpkkks").contains("★★★ Solved")
}

test "a hinted stack that comes back in a later deal can earn three stars" {
  expect screen_after("hddddd").contains("(3C), deal 6") and stack_after("hddddd") == "ABCACABC"
  expect screen_after("hdddddkkks").contains("★★★ Solved")
}
