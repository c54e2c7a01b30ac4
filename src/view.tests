import ./helpers { letters, pars, stack_of, with_mirror_image }
import ./screen as seen
import ./stack { Move }
import ./typing {
  backspace, ctrl_h, down, end, escape, home, keys_for_hint, left, page_down, page_up, render,
  right, screen_after, stack_after, type_keys, up,
}

test "the screen shows the target, the count to beat and the keys" {
  expect screen_after("").contains(each("Target ABC", "Moves 0  Par 1", "s slide", "▶  1"))
}

test "sliding the faulty layer solves the puzzle" {
  expect screen_after(up.repeat(3) + each("s", right)).contains("Solved in 1 move, on par.")
  expect not screen_after(up.repeat(2) + "s").contains("Solved")
}

test "a layer can't slide further the way that it leans" {
  screen = screen_after(up.repeat(3) + left)
  expect screen.contains("Layer 4 already leans left") and screen.contains("Moves 0")
  expect not screen_after(up.repeat(3) + left + up).contains("already leans")
}

test "the cursor stops above the seed and at the top" {
  expect screen_after(down).contains("▶  1")
  expect screen_after(up.repeat(20)).contains("▶  7")
}

test "Space selects a run upward or downward, and Space or Escape lets it go" {
  expect screen_after(each("k kk", "kkk jj")).lines().count(line => line.contains("●")) == 3
  expect screen_after("k kk" + each(" ", escape)) == screen_after("kkk")
}

test "a run slides from its lowest layer" {
  expect stack_after("") == "ABCACABC"
  expect stack_after("k kks") == "ABABABCA"
}

test "f flips the run" {
  expect stack_after(" kkf") == "ABACBCAB"
  expect screen_after("f").contains("two layers or more")
}

test "a carried run is shown in place, and counts as one move when it's dropped" {
  expect stack_after("kkkrkk") == "ABCABCBC" and screen_after("kkkrkk").contains("Moves 0")
  expect stack_after("kkkrkk\r") == "ABCABCBC" and screen_after("kkkrkk\r").contains("Moves 1")
  expect screen_after("kkkrkk" + escape) == screen_after("kkk")
}

test "the marks and the held layers follow a carried run" {
  expect seen.stack_panel(screen_after("kkk kr"))
    == seen.Panel { letters: "ABCACABC", marked: [3, 4], held: [4, 5], cursor: 4 }
  expect seen.stack_panel(screen_after("kkk krk"))
    == seen.Panel { letters: "ABCABABC", marked: [4, 5], held: [5, 6], cursor: 5 }
}

test "a carried run stops at both ends, and can't be slid or flipped" {
  expect stack_after("kkk kr" + home) == "ABCABCBC"
  expect stack_after("kkk kr" + end) == "ACABCABC"
  expect screen_after("kkk krsf") == screen_after("kkk kr")
}

test "a move that changes nothing isn't counted" {
  screen = screen_after(each("r\r", "rk\r", "kk kkf"))
  expect screen.contains("isn't counted") and screen.contains("Moves 0")
}

test "undo and restart take moves off the count" {
  expect screen_after("sks").contains("Moves 2")
  expect screen_after("sksu") == screen_after("sk")
  expect screen_after("sksx") == screen_after("k")
  expect screen_after("u").contains("no move to take back")
}

test "undo and restart put back a carried run, and let go of a selected one" {
  expect screen_after(each("skkk krk", "skkkk j") + each("u", "x")) == screen_after("kkk")
}

test "Backspace, Page Up and Page Down do the same as u, Home and End" {
  expect screen_after("s" + backspace) == screen_after("su")
  expect screen_after(page_up) == screen_after(home)
  expect screen_after("kk" + page_down) == screen_after("kk" + end)
}

test "the last line lists the keys that work now" {
  expect screen_after("").contains("Space select")
  expect screen_after(" ").contains("Esc let go")
  expect screen_after("r").contains("Enter drop it here")
  expect screen_after("kkks").contains("Enter next puzzle")
}

test "a solved stack stays solved until a move is taken back" {
  expect screen_after("kkkss").contains("Solved in 1 move, on par.")
  expect screen_after("kkksu").replace("★★★", "☆☆☆").replace("★ 3", "★ 0") == screen_after("kkk")
}

test "the verdict compares the count with par, and with the shortest solution" {
  expect screen_after("kkks").contains("★★★ Solved in 1 move, on par. There's no shorter way!")
  expect screen_after("sskkks").contains("★☆☆ Solved in 3 moves, 2 over par. It can be done in 1.")
}

test "n and p go round the levels, and Enter goes on only from a solved one" {
  expect screen_after(each("n", "kkks\r", "nnp")).contains("2/12  Zinc (2H)")
  expect screen_after(each("\r", "np", "pn")) == screen_after("")
  expect screen_after("dnp") == screen_after("d" + escape)
  expect screen_after("p").contains("12/12")
}

test "d deals the same level again" {
  expect screen_after("nnnnsd").contains(each("(4H), deal 2", "Moves 0"))
  expect stack_after("nnnnd") != stack_after("nnnn")
}

test "the deal after a hinted one is neither the same stack nor its mirror image" {
  expect screen_after("hsd").contains(each("(3C), deal 2", "Moves 0  Par 1"))
  expect stack_after("hsd") != each("ABCACABC", "ACBABACB")
}

test "the first five deals have their wrong lean at five layers, and one slide solves each" {
  var faulty_layers = Set<Int>()
  for presses in 0..5 {
    typed = "d".repeat(presses)
    start = stack_of(stack_after(typed))
    leans = List.filled_by(start.size() - 1, below => start.lean(below + 1))
    below = leans.find_where(lean => leans.count(other => other == lean) == 1)
      else panic("no layer leans against all the others")
    expect screen_after(typed + up.repeat(below) + "s").contains("★★★ Solved in 1 move")
    faulty_layers.add(below + 1)
  }

  expect faulty_layers.size == 5
}

test "deal 500 is none of the four before it" {
  var app = App.new(), earlier = List<Text>()
  var screen = type_keys(edit app, "d".repeat(495))
  for _ in 496..500 {
    earlier += with_mirror_image(letters(app.shown_stack()))
    screen = type_keys(edit app, "d")
  }

  expect screen.contains("(3C), deal 500") and screen.contains("Moves 0  Par 1")
  expect not earlier.has(letters(app.shown_stack()))
}

test "a deal is the same after a move and a visit to another level" {
  expect screen_after("ddsnpdd").contains("(3C), deal 5")
  expect stack_after("ddsnpdd") == stack_after("dddd")
}

test "a carried run doesn't win until it's dropped, and is left behind by a new puzzle" {
  expect not screen_after("nnnkkkkk kkrjj").contains("Solved")
  expect screen_after("nnnkkkkk kkrjj\r").contains("Solved")
  expect screen_after("nnnkkkkk kkrjjppp") == screen_after("")
}

test "a hint points at a move without making it, even after a wrong turn" {
  expect screen_after("h").contains(each("▶  4", "1 move to go. Slide this layer", "Moves 0"))
  expect screen_after("ksh").contains("2 moves to go.")
}

test "a hinted deal earns one star, even after a visit to another level" {
  expect screen_after(each("hs", "hxs", "hnpkkks")).contains("★☆☆ Solved in 1 move, on par.")
  expect screen_after("nhpkkks").contains("★★★ Solved")
}

test "following the hints solves every level in the fewest moves" {
  set_time_limit(120s)
  var app = App.new()
  for level in levels {
    var screen = ""
    for _ in 0..level.fewest_moves() {
      hint = type_keys(edit app, "h")
      expect_all_in_view(hint, app)
      screen = type_keys(edit app, keys_for_hint(hint))
    }

    expect_all_in_view(screen, app)
    expect screen.contains(if level.spare_moves == 0 { "on par" } else { "1 under par" })
    _ = type_keys(edit app, "\r")
  }
}

fn keys_for(move: Move) -> Text {
  match move {
    :slide(layer) => end + up.repeat(layer - 1) + "s"
    :flip(run) => end + up.repeat(run.low - 1) + " " + up.repeat(run.size() - 1) + "f"
    :reinsert(run, to) => end
      + up.repeat(run.low - 1)
      + " "
      + up.repeat(run.size() - 1)
      + "r"
      + end
      + up.repeat(to - 1)
      + "\r"
  }
}

// Nothing is cut short, no layer's letter is outside its panel, and each panel has its own stack.
fn expect_all_in_view(screen: Str, app: App) {
  expect not screen.contains("…")
  bonds = screen.count("\u{2571}") + screen.count("\u{2572}")
  lettered = screen.lines()
    .filter(line => line.contains("│"))
    .sum(line => line.count("A") + line.count("B") + line.count("C"))
  expect bonds == 2 * (app.game.stack().size() - 1) and lettered == 2 * app.game.stack().size()
  seen.expect_true_side_views(screen)
  expect seen.stack_panel(screen).letters == letters(app.shown_stack())
  repeat = app.campaign.level().target.letters()
  expect repeat.repeat(10).starts_with(seen.target_panel(screen).letters)
  expect screen.contains("Target {repeat} ")
}

test "every level can be played to its end in par, at 80 by 24" {
  set_time_limit(120s)
  earned = [3, 3, 3, 3, 3, 3, 2, 3, 2, 2, 2, 2]
  var app = App.new()
  for index, par in pars {
    var screen = type_keys(edit app, "")
    expect screen.contains(levels[index].tip)
    for done, move in copy app.game.puzzle.solution.moves {
      expect_all_in_view(screen, app)
      expect seen.heading(screen)
        .ends_with("☆☆☆ Moves {done} Par {par} ★ {earned[..index].sum()}/36")
      screen = type_keys(edit app, keys_for(move))
    }

    expect_all_in_view(screen, app)
    (shown, comment) = if earned[index] == 3 {
      ("★★★", "There's no shorter way!")
    } else {
      ("★★☆", "It can be done in {par - 1}.")
    }

    expect screen.contains("{shown} Solved in {par.with_noun("move", "moves")}, on par. {comment}")
    total = earned[..index + 1].sum()
    expect seen.heading(screen).ends_with("{shown} Moves {par} Par {par} ★ {total}/36")
    _ = type_keys(edit app, "\r")
  }

  expect app.campaign.stars == earned
}

test "the heading shows par, and not the shortest solution, where par can be beaten" {
  expect seen.heading(screen_after("p")) == "12/12 The long repeat (21R) ☆☆☆ Moves 0 Par 5 ★ 0/36"
}

test "the count turns red only once it's over par" {
  var app = App.new(), session = ui.Session.new((80, 24))
  app.change_level(6)
  for count in 1..=4 {
    session.send_keys("s")
    frame = session.render((edit provider) => with ui.View = edit provider { show(edit app) })
    red = frame.runs().join([]).filter(run => run.style.color == :red)
    expect frame.text().contains("Moves {count}  Par 3")
    expect red.any(run => run.text.contains("Moves")) == (count == 4)
  }
}

test "the widest zigzag fits in the tallest stack's panel" {
  var app = App.new()
  screen = type_keys(edit app, "p" + (each(left, right) + up).repeat(18))
  expect app.game.stack().offsets[18].abs() == 18
  expect_all_in_view(screen, app)
}

test "every layer of the tallest stack can be marked, whether or not bonds have their own rows" {
  var app = App.new()
  typed = "p" + (left + up + right + up).repeat(9)
  screen = type_keys(edit app, typed, (80, each(24, 42)))
  expect seen.stack_panel(screen).letters == "ACACACACACACACACACA"
  expect seen.stack_panel(screen).marked == List.filled_by(17, below => below + 1)
  expect seen.target_panel(screen).marked == [3, 7, 10, 14, 17]
  expect_all_in_view(screen, app)
}

test "the help fits the window, and keys don't reach the puzzle behind it" {
  expect screen_after("?")
    .contains(each("two neighbors", "in the fewest moves", "back to the puzzle"))
  var app = App.new()
  expect type_keys(edit app, "?", (80, help.rows - 1)).contains("at least 80 by 22")
  screen = type_keys(edit app, "", (80, help.rows))
  expect screen.contains("back to the puzzle") and not screen.contains("…")
  expect screen_after("k k?skn" + each("?", "\r", escape)) == screen_after("k k")
}

test "the help says that u takes back a new deal" {
  expect screen_after("?").contains("u, x        Undo a move or an unplayed new deal, or restart")
}

// Small levels are enough here, and a large one takes a moment to deal.
test "no keys break the stack, the count or the screen" (level: u8, choices: List<u8>) {
  set_time_limit(120s)
  keys = [
    up,
    up,
    down,
    left,
    right,
    home,
    end,
    " ",
    " ",
    "s",
    "f",
    "r",
    "r",
    "\r",
    escape,
    "u",
    "x",
    "h",
    "d",
    "?",
  ]
  var app = App.new()
  app.change_level(level % 7)
  for choice in choices.first_items(60) {
    (before, count) = (copy app.game.stack(), app.game.move_count())
    key = keys[choice % keys.size]
    was_solved = app.game.is_solved()
    screen = type_keys(edit app, key)
    word = letters(app.shown_stack())
    expect not ["AA", "BB", "CC"].any(pair => word.contains(pair))
    expect 1 <= app.run().low and app.run().high < word.size
    if app.page is :puzzle { expect_all_in_view(screen, app) }
    if not ["u", "x", "d"].has(key) and not was_solved {
      expect app.game.move_count() == count + if app.game.stack() == before { 0 } else { 1 }
    }
  }
}

test "the layers above a slide glide together, and those below stay still" {
  var app = App.new(), session = ui.Session.new((80, 24))
  session.send_keys("kkks")
  var seen = Set<(Int, Int, Int)>()
  for _ in 0..10 {
    screen = render(edit session, edit app)
    seen.add((letter_column(screen, 3), letter_column(screen, 4), letter_column(screen, 7)))
    session.advance(glide.frame_time)
  }

  expect seen.size == 4 and app.glide is none
  expect seen.all(((third, fourth, top)) => third == seen.keys()[0].0 and top == fourth + 6)
}

fn letter_column(screen: Str, layer: Int) -> Int {
  line =
    screen.lines().first_where(line => line.contains("││   {layer} ")) else panic("no such layer")
  line.char_list().find_where(char => char is 'A'..='C') else panic("it has no letter")
}

test "a new puzzle ends a glide" { expect screen_after("sn") == screen_after("n") }

test "a window that would hide part of the stack asks to be larger" {
  var app = App.new()
  expect type_keys(edit app, "", each((79, 24), (80, 12))).contains("at least 80 by 13")
  expect type_keys(edit app, "", (80, 13)).contains("seed")
}

test "a window of any size can be drawn" (columns: u8, rows: u8) {
  var app = App.new()
  _ = type_keys(edit app, "s", (Int(columns), Int(rows)))
}

test "behind the request for a larger window, a key neither moves a layer nor takes a hint" {
  var app = App.new()
  _ = type_keys(edit app, each("s", "h"), each((79, 24), (80, 12)))
  expect type_keys(edit app, "") == screen_after("")
  expect type_keys(edit app, "kkks").contains("★★★ Solved in 1 move")
}

test "a level or the help that doesn't fit can be left by the keys that it offers" {
  var app = App.new()
  size = (80, 20)
  first = type_keys(edit app, "", size)
  expect type_keys(edit app, "p", size).contains("80 by 24. Or press n or p for another puzzle")
  expect type_keys(edit app, "n", size) == first
  expect type_keys(edit app, "?", size).contains("80 by 22. Or press Esc to go back")
  expect type_keys(edit app, escape, size) == first
}

test "q quits from any screen, whether or not it fits" {
  var app = App.new(), session = ui.Session.new(each((80, 24), (20, 5)))
  session.send_keys(each("", "?", "l", "r", "kkks") + "q")
  _ = render(edit session, edit app)
  expect session.has_quit()
}

test "keys stop when the window shrinks, and work again when it grows" {
  var app = App.new(), session = ui.Session.new((80, 24))
  for (size, typed) in [((80, 24), "kkk"), ((80, 12), "ks"), ((80, 24), "s")] {
    session.resize(size)
    session.send_keys(typed)
    _ = render(edit session, edit app)
  }

  expect app.game.is_solved() and app.game.move_count() == 1
}

test "a key that's typed ahead doesn't reach a level that turns out not to fit" {
  var app = App.new()
  _ = type_keys(edit app, "psh", (80, 20))
  expect type_keys(edit app, "") == screen_after("p") and not app.campaign.is_hinted
}

test "the key that closes the help does nothing else" {
  before = each("kkkrk", "kkks")
  expect screen_after(before + "?" + each("?", "\r", escape)) == screen_after(before)
}

test "no key but h costs a deal its stars" {
  typed = each("x", "sx", "su", "u", "r\r", "f", "??", "np", "ndp", "kkksx", " " + escape)
  expect screen_after(typed + end + "kkks").contains("★★★ Solved in 1 move")
  expect screen_after("dnp" + home + "s").contains("★★★ Solved in 1 move")
}

test "a level keeps its stack and its count, and every move can still be undone" {
  var app = App.new()
  for (typed, stack, count) in [
    ("nsk kkkf" + each("np", "pn", "ndshnpp"), "ABACBACAC", 2),
    ("u", "ABABCACAC", 1),
    ("u", "ACBCABABA", 0),
  ] {
    screen = type_keys(edit app, typed)
    expect seen.stack_panel(screen).letters == stack and seen.stack_panel(screen).cursor == 1
    expect screen.contains("Moves {count}")
  }
}

test "a solved level is still solved on a return" {
  expect screen_after("kkks\rp") == screen_after("kkks")
  expect stack_after("kkks\rpu") == "ABCACABC"
}

test "a run that was in hand has been put back on a return" {
  expect screen_after("s" + each("kkk k", "kkk krk") + "np") == screen_after("s")
}

test "d drops only its own level's attempt and hint" {
  expect screen_after("sndp") == screen_after("s")
  expect screen_after("hndpkkks").contains("★☆☆ Solved")
  expect screen_after("hnpd" + home + "s").contains("★★★ Solved")
}

test "Not saved hides nothing else, even beside the tallest stack" {
  var app = App.new(), session = ui.Session.new((80, 24))
  usual = type_keys(edit app, each("h", "kkks", "pdh"))
  unsaved = session
    .render((edit provider) => with ui.View = edit provider { show(edit app, is_saved: false) })
    .text()
  expect unsaved.contains("Not saved") and not usual.contains("Not saved")
  expect unsaved.lines().filter(line => not line.contains("Your stack"))
    == usual.lines().filter(line => not line.contains("Your stack"))
}

// Types these keys, and then reads back the stack, the heading and the line under the stack.
fn expect_after(edit app: App, typed: Str, stack: Str, heading: Str, message: Str) {
  screen = type_keys(edit app, typed)
  expect seen.stack_panel(screen).letters == stack and seen.heading(screen).ends_with(heading)
  expect seen.message(screen) == message
}

const no_move = "There's no move to take back."

test "u takes back a new deal, and then the moves of the deal that it dropped" {
  var app = App.new()
  tip = levels[1].tip
  expect_after(edit app, "nsk kkkf", "ABACBACAC", "(2H) ☆☆☆ Moves 2 Par 2 ★ 0/36", tip)
  expect_after(
    edit app,
    "d",
    "ACABCBCBA",
    "deal 2 ☆☆☆ Moves 0 Par 2 ★ 0/36",
    "Press u to go back to deal 1.",
  )
  expect_after(edit app, "u", "ABACBACAC", "(2H) ☆☆☆ Moves 2 Par 2 ★ 0/36", tip)
  expect seen.stack_panel(type_keys(edit app, "")).cursor == 1
  expect_after(edit app, "u", "ABABCACAC", "(2H) ☆☆☆ Moves 1 Par 2 ★ 0/36", tip)
  expect_after(edit app, "u", "ACBCABABA", "(2H) ☆☆☆ Moves 0 Par 2 ★ 0/36", tip)
  expect_after(edit app, "u", "ACBCABABA", "(2H) ☆☆☆ Moves 0 Par 2 ★ 0/36", no_move)
}

test "several new deals are taken back as one, and d goes on from there" {
  var app = App.new()
  notice = "Press u to go back to deal 1."
  expect_after(edit app, "sddd", "ACABCABC", "deal 4 ☆☆☆ Moves 0 Par 1 ★ 0/36", notice)
  expect_after(edit app, "u", "ACABABCA", "(3C) ☆☆☆ Moves 1 Par 1 ★ 0/36", levels[0].tip)
  expect_after(edit app, "d", "ABCABCAC", "deal 2 ☆☆☆ Moves 0 Par 1 ★ 0/36", notice)
}

test "a counted move or a hint ends the chance to take back a deal" {
  var app = App.new()
  typed = each("sdsuu", "sdhu", "sdsxu", "sdhxu", "sdsunpu")
  expect_after(edit app, typed, "ABCABCAC", "deal 2 ☆☆☆ Moves 0 Par 1 ★ 0/36", no_move)
}

test "a restart, a move that isn't counted and a carried run don't end that chance" {
  var app = App.new()
  expect type_keys(edit app, "sdxrk\r").contains("isn't counted")
  expect type_keys(edit app, " krk").contains("Enter drop it here")
  expect_after(edit app, backspace, "ACABABCA", "(3C) ☆☆☆ Moves 1 Par 1 ★ 0/36", levels[0].tip)
  panel = seen.stack_panel(type_keys(edit app, ""))
  expect panel.cursor == 1 and panel.held.is_empty()
}

test "nor does a key that's refused, the help, the list or a visit to another level" {
  between = each("f", right, "rh", "??", "ll", "np", "ndsp", "nhp", "ndup", "lj\rlk\r")
  expect screen_after("sd" + between + "u") == screen_after("s")
}

test "Ctrl-H undoes a move and takes back a deal, and isn't a hint" {
  var app = App.new()
  (tip, heading) = (levels[0].tip, "(3C) ☆☆☆ Moves 0 Par 1 ★ 0/36")
  expect_after(edit app, "s" + ctrl_h, "ABCACABC", heading, tip)
  expect_after(edit app, "sd" + ctrl_h, "ACABABCA", "(3C) ☆☆☆ Moves 1 Par 1 ★ 0/36", tip)
  expect_after(edit app, ctrl_h, "ABCACABC", heading, tip)
  expect type_keys(edit app, "kkks").contains("★★★ Solved")
}

test "a hinted deal that's returned to still earns one star" {
  var app = App.new()
  verdict = "★☆☆ Solved in 1 move, on par. Try a new deal without hints."
  expect_after(edit app, "hdukkks", "ABCABCAB", "(3C) ★☆☆ Moves 1 Par 1 ★ 1/36", verdict)
}

test "going back neither sheds a hint nor lends it to another deal" {
  expect screen_after(each("dhduu", "dhudu", "dhddnpuu") + home + "s").contains("★☆☆ Solved")
  expect screen_after("hdud" + home + "s").contains("★★★ Solved")
}

test "a solved deal that's returned to is still solved, and no star comes or goes" {
  var app = App.new()
  verdict = "★★★ Solved in 1 move, on par. There's no shorter way!"
  expect_after(edit app, "kkksdu", "ABCABCAB", "(3C) ★★★ Moves 1 Par 1 ★ 3/36", verdict)
  expect_after(edit app, "u", "ABCACABC", "(3C) ★★★ Moves 0 Par 1 ★ 3/36", levels[0].tip)
}

test "only the latest deal that was played can be returned to" {
  var app = App.new()
  tip = levels[0].tip
  expect_after(
    edit app,
    "sdsd",
    "ABCABCBC",
    "deal 3 ☆☆☆ Moves 0 Par 1 ★ 0/36",
    "Press u to go back to deal 2.",
  )
  expect_after(edit app, "u", "ACABCABA", "deal 2 ☆☆☆ Moves 1 Par 1 ★ 0/36", tip)
  expect_after(edit app, "u", "ABCABCAC", "deal 2 ☆☆☆ Moves 0 Par 1 ★ 0/36", tip)
  expect_after(edit app, "u", "ABCABCAC", "deal 2 ☆☆☆ Moves 0 Par 1 ★ 0/36", no_move)
}

test "the way back is shown until the next key, like any notice" {
  expect seen.message(screen_after("dll")) == "Press u to go back to deal 1."
  expect seen.message(screen_after("d" + each("k", "x", "??", "np"))) == levels[0].tip
}
