// What the screen shows.
import ./helpers { letters, pars }
import ./screen as seen
import ./stack { Move }
import ./typing {
  down, end, escape, home, keys_for_hint, left, render, right, screen_after, type_keys, up,
}

fn keys_for(move: Move) -> Text {
  match move {
    :slide(layer) => end + up.repeat(layer - 1) + "s"
    :flip(run) => end + up.repeat(run.low - 1) + " " + up.repeat(run.size() - 1) + "f"
    :reinsert(run, to) => end
      + up.repeat(run.low - 1)
      + " "
      + up.repeat(run.size() - 1)
      + "r"
      + end
      + up.repeat(to - 1)
      + "\r"
  }
}

// Nothing is cut short, no layer's letter is outside its panel, and each panel has its own stack.
fn expect_all_in_view(screen: Str, app: App) {
  expect not screen.contains("…")
  bonds = screen.count("\u{2571}") + screen.count("\u{2572}")
  lettered = screen.lines()
    .filter(line => line.contains("│"))
    .sum(line => line.count("A") + line.count("B") + line.count("C"))
  expect bonds == 2 * (app.game.stack().size() - 1) and lettered == 2 * app.game.stack().size()
  seen.expect_true_side_views(screen)
  expect seen.stack_panel(screen).letters == letters(app.shown_stack())
  repeat = app.campaign.level().target.letters()
  expect repeat.repeat(10).starts_with(seen.target_panel(screen).letters)
  expect screen.contains("Target {repeat} ")
}

fn letter_column(screen: Str, layer: Int) -> Int {
  line =
    screen.lines().first_where(line => line.contains("││   {layer} ")) else panic("no such layer")
  line.char_list().find_where(char => char is 'A'..='C') else panic("it has no letter")
}

test "the screen shows the target, the count to beat and the keys" {
  expect screen_after("").contains(each("Target ABC", "Moves 0  Par 1", "s slide", "▶  1"))
}

test "the heading shows par, and not the shortest solution, where par can be beaten" {
  expect seen.heading(screen_after("p")) == "12/12 The long repeat (21R) ☆☆☆ Moves 0 Par 5 ★ 0/36"
}

test "the count turns red only once it's over par" {
  var app = App.new(), session = ui.Session.new((80, 24))
  app.change_level(6)
  for count in 1..=4 {
    session.send_keys("s")
    frame = session.render((edit provider) => with ui.View = edit provider {
      show_and_handle_keys(edit app, is_saved: true)
    })

    red = frame.runs().join([]).filter(run => run.style.color == :red)
    expect frame.text().contains("Moves {count}  Par 3")
    expect red.any(run => run.text.contains("Moves")) == (count == 4)
  }
}

test "the marks and the held layers follow a carried run" {
  expect seen.stack_panel(screen_after("kkk kr"))
    == seen.Panel { letters: "ABCACABC", marked: [3, 4], held: [4, 5], cursor: 4 }
  expect seen.stack_panel(screen_after("kkk krk"))
    == seen.Panel { letters: "ABCABABC", marked: [4, 5], held: [5, 6], cursor: 5 }
}

test "the verdict compares the count with par, and with the shortest solution" {
  expect screen_after("kkks").contains("★★★ Solved in 1 move, on par. There's no shorter way!")
  expect screen_after("sskkks").contains("★☆☆ Solved in 3 moves, 2 over par. It can be done in 1.")
}

test "a solution that beats par earns three stars" {
  var app = App.new()
  expect seen.stack_panel(type_keys(edit app, "nnnnnn")).letters == "ABCBCBCBABACBC"
  expect seen.stack_panel(type_keys(edit app, "kkks")).letters == "ABCBACACBCBACA"
  screen = type_keys(edit app, "j kkkkkkkkf")
  expect seen.stack_panel(screen).letters == "ABCBCACABABCBC"
  expect seen.heading(screen).ends_with("★ 3/36")
  expect seen.message(screen) == "★★★ Solved in 2 moves, 1 under par. There's no shorter way!"
}

test "the last line lists the keys that work now" {
  expect screen_after("").contains("Space select")
  expect screen_after(" ").contains("Esc let go")
  expect screen_after("r").contains("Enter drop it here")
  expect screen_after("kkks").contains("Enter next puzzle")
}

test "Not saved hides nothing else, even beside the tallest stack" {
  var app = App.new(), session = ui.Session.new((80, 24))
  usual = type_keys(edit app, each("h", "kkks", "pdh"))
  unsaved = session
    .render((edit provider) => with ui.View = edit provider {
      show_and_handle_keys(edit app, is_saved: false)
    })
    .text()
  expect unsaved.contains("Not saved") and not usual.contains("Not saved")
  expect unsaved.lines().filter(line => not line.contains("Your stack"))
    == usual.lines().filter(line => not line.contains("Your stack"))
}

test "the help fits the window, and keys don't reach the puzzle behind it" {
  expect screen_after("?")
    .contains(each("two neighbors", "in the fewest moves", "back to the puzzle"))
  var app = App.new()
  expect type_keys(edit app, "?", (80, help.rows - 1)).contains("at least 80 by 22")
  screen = type_keys(edit app, "", (80, help.rows))
  expect screen.contains("back to the puzzle") and not screen.contains("…")
  expect screen_after("k k?skn" + each("?", "\r", escape)) == screen_after("k k")
}

test "the help says that u takes back a new deal" {
  expect screen_after("?").contains("u, x        Undo a move or an unplayed new deal, or restart")
}

test "the layers above a slide glide together, and those below stay still" {
  var app = App.new(), session = ui.Session.new((80, 24))
  session.send_keys("kkks")
  var seen = Set<(Int, Int, Int)>()
  for _ in 0..10 {
    screen = render(edit session, edit app)
    seen.add((letter_column(screen, 3), letter_column(screen, 4), letter_column(screen, 7)))
    session.advance(glide.frame_time)
  }

  expect seen.size == 4 and app.glide is none
  expect seen.all(((third, fourth, top)) => third == seen.keys()[0].0 and top == fourth + 6)
}

test "a new puzzle ends a glide" { expect screen_after("sn") == screen_after("n") }

test "the widest zigzag fits in the tallest stack's panel" {
  var app = App.new()
  screen = type_keys(edit app, "p" + (each(left, right) + up).repeat(18))
  expect app.game.stack().offsets[18].abs() == 18
  expect_all_in_view(screen, app)
}

test "every layer of the tallest stack can be marked, whether or not bonds have their own rows" {
  var app = App.new()
  typed = "p" + (left + up + right + up).repeat(9)
  screen = type_keys(edit app, typed, (80, each(24, 42)))
  expect seen.stack_panel(screen).letters == "ACACACACACACACACACA"
  expect seen.stack_panel(screen).marked == List.filled_by(17, below => below + 1)
  expect seen.target_panel(screen).marked == [3, 7, 10, 14, 17]
  expect_all_in_view(screen, app)
}

test "following the hints solves every level in the fewest moves" {
  set_time_limit(120s)
  var app = App.new()
  for level in levels {
    var screen = ""
    for _ in 0..level.fewest_moves() {
      hint = type_keys(edit app, "h")
      expect_all_in_view(hint, app)
      screen = type_keys(edit app, keys_for_hint(hint))
    }

    expect_all_in_view(screen, app)
    expect screen.contains(if level.spare_moves == 0 { "on par" } else { "1 under par" })
    _ = type_keys(edit app, "\r")
  }
}

test "every level can be played to its end in par, at 80 by 24" {
  set_time_limit(120s)
  earned = [3, 3, 3, 3, 3, 3, 2, 3, 2, 2, 2, 2]
  var app = App.new()
  for index, par in pars {
    var screen = type_keys(edit app, "")
    expect screen.contains(levels[index].tip)
    for done, move in copy app.game.puzzle.solution.moves {
      expect_all_in_view(screen, app)
      expect seen.heading(screen)
        .ends_with("☆☆☆ Moves {done} Par {par} ★ {earned[..index].sum()}/36")
      screen = type_keys(edit app, keys_for(move))
    }

    expect_all_in_view(screen, app)
    (shown, comment) = if earned[index] == 3 {
      ("★★★", "There's no shorter way!")
    } else {
      ("★★☆", "It can be done in {par - 1}.")
    }

    expect screen.contains("{shown} Solved in {par.with_noun("move", "moves")}, on par. {comment}")
    total = earned[..index + 1].sum()
    expect seen.heading(screen).ends_with("{shown} Moves {par} Par {par} ★ {total}/36")
    _ = type_keys(edit app, "\r")
  }

  expect app.campaign.stars == earned
}

// Small levels are enough here, and a large one takes a moment to deal.
test "no keys break the stack, the count or the screen" (level: u8, choices: List<u8>) {
  set_time_limit(120s)
  keys = [
    up,
    up,
    down,
    left,
    right,
    home,
    end,
    " ",
    " ",
    "s",
    "f",
    "r",
    "r",
    "\r",
    escape,
    "u",
    "x",
    "h",
    "d",
    "?",
  ]
  var app = App.new()
  app.change_level(level % 7)
  for choice in choices.first_items(60) {
    (before, count) = (copy app.game.stack(), app.game.move_count())
    key = keys[choice % keys.size]
    was_solved = app.game.is_solved()
    screen = type_keys(edit app, key)
    word = letters(app.shown_stack())
    expect not ["AA", "BB", "CC"].any(pair => word.contains(pair))
    expect 1 <= app.run().low and app.run().high < word.size
    if app.page is :puzzle { expect_all_in_view(screen, app) }
    if not ["u", "x", "d"].has(key) and not was_solved {
      expect app.game.move_count() == count + if app.game.stack() == before { 0 } else { 1 }
    }
  }
}
