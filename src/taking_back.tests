// Taking back a new deal, to return to the attempt that it dropped.
import ./app { App }
import ./levels { levels }
import ./screen as seen
import ./typing { backspace, ctrl_h, home, right, screen_after, type_keys }

const no_move = "There's no move to take back."

// Types these keys, and then reads back the stack, the heading and the line under the stack.
fn expect_after(edit app: App, typed: Str, stack: Str, heading: Str, message: Str) {
  screen = type_keys(edit app, typed)
  expect seen.stack_panel(screen).letters == stack and seen.heading(screen).ends_with(heading)
  expect seen.message(screen) == message
}

test "u takes back a new deal, and then the moves of the deal that it dropped" {
  var app = App.new()
  tip = levels[1].tip
  expect_after(edit app, "nsk kkkf", "ABACBACAC", "(2H) ☆☆☆ Moves 2 Par 2 ★ 0/36", tip)
  expect_after(
    edit app,
    "d",
    "ACABCBCBA",
    "deal 2 ☆☆☆ Moves 0 Par 2 ★ 0/36",
    "Press u to go back to deal 1.",
  )
  expect_after(edit app, "u", "ABACBACAC", "(2H) ☆☆☆ Moves 2 Par 2 ★ 0/36", tip)
  expect seen.stack_panel(type_keys(edit app, "")).cursor == 1
  expect_after(edit app, "u", "ABABCACAC", "(2H) ☆☆☆ Moves 1 Par 2 ★ 0/36", tip)
  expect_after(edit app, "u", "ACBCABABA", "(2H) ☆☆☆ Moves 0 Par 2 ★ 0/36", tip)
  expect_after(edit app, "u", "ACBCABABA", "(2H) ☆☆☆ Moves 0 Par 2 ★ 0/36", no_move)
}

test "several new deals are taken back as one, and d goes on from there" {
  var app = App.new()
  notice = "Press u to go back to deal 1."
  expect_after(edit app, "sddd", "ACABCABC", "deal 4 ☆☆☆ Moves 0 Par 1 ★ 0/36", notice)
  expect_after(edit app, "u", "ACABABCA", "(3C) ☆☆☆ Moves 1 Par 1 ★ 0/36", levels[0].tip)
  expect_after(edit app, "d", "ABCABCAC", "deal 2 ☆☆☆ Moves 0 Par 1 ★ 0/36", notice)
}

test "only the latest deal that was played can be returned to" {
  var app = App.new()
  tip = levels[0].tip
  expect_after(
    edit app,
    "sdsd",
    "ABCABCBC",
    "deal 3 ☆☆☆ Moves 0 Par 1 ★ 0/36",
    "Press u to go back to deal 2.",
  )
  expect_after(edit app, "u", "ACABCABA", "deal 2 ☆☆☆ Moves 1 Par 1 ★ 0/36", tip)
  expect_after(edit app, "u", "ABCABCAC", "deal 2 ☆☆☆ Moves 0 Par 1 ★ 0/36", tip)
  expect_after(edit app, "u", "ABCABCAC", "deal 2 ☆☆☆ Moves 0 Par 1 ★ 0/36", no_move)
}

test "the way back is shown until the next key, like any notice" {
  expect seen.message(screen_after("dll")) == "Press u to go back to deal 1."
  expect seen.message(screen_after("d" + each("k", "x", "??", "np"))) == levels[0].tip
}

test "Ctrl-H undoes a move and takes back a deal, and isn't a hint" {
  var app = App.new()
  (tip, heading) = (levels[0].tip, "(3C) ☆☆☆ Moves 0 Par 1 ★ 0/36")
  expect_after(edit app, "s" + ctrl_h, "ABCACABC", heading, tip)
  expect_after(edit app, "sd" + ctrl_h, "ACABABCA", "(3C) ☆☆☆ Moves 1 Par 1 ★ 0/36", tip)
  expect_after(edit app, ctrl_h, "ABCACABC", heading, tip)
  expect type_keys(edit app, "kkks").contains("★★★ Solved")
}

test "a counted move or a hint ends the chance to take back a deal" {
  var app = App.new()
  typed = each("sdsuu", "sdhu", "sdsxu", "sdhxu", "sdsunpu")
  expect_after(edit app, typed, "ABCABCAC", "deal 2 ☆☆☆ Moves 0 Par 1 ★ 0/36", no_move)
}

test "a deal can be taken back after a restart, a move that isn't counted or a carried run" {
  var app = App.new()
  expect type_keys(edit app, "sdxrk\r").contains("isn't counted")
  expect type_keys(edit app, " krk").contains("Enter drop it here")
  expect_after(edit app, backspace, "ACABABCA", "(3C) ☆☆☆ Moves 1 Par 1 ★ 0/36", levels[0].tip)
  panel = seen.stack_panel(type_keys(edit app, ""))
  expect panel.cursor == 1 and panel.held.is_empty()
}

test "a deal can be taken back after a refused key, the help, the list or a visit to another level" {
  between = each("f", right, "rh", "??", "ll", "np", "ndsp", "nhp", "ndup", "lj\rlk\r")
  expect screen_after("sd" + between + "u") == screen_after("s")
}

test "a hinted deal that's returned to still earns one star" {
  var app = App.new()
  verdict = "★☆☆ Solved in 1 move, on par. Try a new deal without hints."
  expect_after(edit app, "hdukkks", "ABCABCAB", "(3C) ★☆☆ Moves 1 Par 1 ★ 1/36", verdict)
}

test "going back neither sheds a hint nor lends it to another deal" {
  expect screen_after(each("dhduu", "dhudu", "dhddnpuu") + home + "s").contains("★☆☆ Solved")
  expect screen_after("hdud" + home + "s").contains("★★★ Solved")
}

test "a solved deal that's returned to is still solved, and no star comes or goes" {
  var app = App.new()
  verdict = "★★★ Solved in 1 move, on par. There's no shorter way!"
  expect_after(edit app, "kkksdu", "ABCABCAB", "(3C) ★★★ Moves 1 Par 1 ★ 3/36", verdict)
  expect_after(edit app, "u", "ABCACABC", "(3C) ★★★ Moves 0 Par 1 ★ 3/36", levels[0].tip)
}
