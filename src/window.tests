// A puzzle that's out of sight, in a window that's too small or behind another page.
import extra/term_ui as ui
import ./app { App }
import ./helpers { SmallLevel }
import ./typing {
  Columns, Cover, Presses, Rows, app_after, escape, render, screen_after, type_keys,
}

fn shows_puzzle(screen: Str) -> Bool { screen.contains("Your stack") }

// Tries every key that the view listens for, so a key that's added later is covered too.
fn expect_hidden_puzzle_is_safe(app: App, size: (Int, Int)) {
  var session = ui.Session.new(size), before = copy app
  screen = render(edit session, edit before)
  if shows_puzzle(screen) { return }

  for event in session.active_events() {
    var after = copy app, trial = ui.Session.new(size)
    trial.send_event(event)
    _ = render(edit trial, edit after)
    if event is :key(:char('n' | 'p'), _) and screen.contains("n or p") {
      expect after.game.puzzle != app.game.puzzle and after.campaign.stars == app.campaign.stars
    } else if event is :key(:enter, _) and screen.contains("Enter open it") {
      level = app.campaign.level_index
      expect after.progress().attempts[level] == app.progress().attempts[level]
      expect after.campaign.stars == app.campaign.stars
    } else {
      expect after.game == app.game and after.campaign == app.campaign
      expect after.cursor == app.cursor and after.hand == app.hand
    }
  }
}

test "a window that would hide part of the stack asks to be larger" {
  var app = App.new()
  expect type_keys(edit app, "", each((79, 24), (80, 12))).contains("at least 80 by 13")
  expect type_keys(edit app, "", (80, 13)).contains("seed")
}

test "a window of any size can be drawn" (columns: u8, rows: u8) {
  var app = App.new()
  _ = type_keys(edit app, "s", (Int(columns), Int(rows)))
}

test "behind the request for a larger window, a key neither moves a layer nor takes a hint" {
  var app = App.new()
  _ = type_keys(edit app, each("s", "h"), each((79, 24), (80, 12)))
  expect type_keys(edit app, "") == screen_after("")
  expect type_keys(edit app, "kkks").contains("★★★ Solved in 1 move")
}

test "a level or the help that doesn't fit can be left by the keys that it offers" {
  var app = App.new()
  size = (80, 20)
  first = type_keys(edit app, "", size)
  expect type_keys(edit app, "p", size).contains("80 by 24. Or press n or p for another puzzle")
  expect type_keys(edit app, "n", size) == first
  expect type_keys(edit app, "?", size).contains("80 by 22. Or press Esc to go back")
  expect type_keys(edit app, escape, size) == first
}

test "keys stop when the window shrinks, and work again when it grows" {
  var app = App.new(), session = ui.Session.new((80, 24))
  for (size, typed) in [((80, 24), "kkk"), ((80, 12), "ks"), ((80, 24), "s")] {
    session.resize(size)
    session.send_keys(typed)
    _ = render(edit session, edit app)
  }

  expect app.game.is_solved() and app.game.move_count() == 1
}

test "a key that's typed ahead doesn't reach a level that turns out not to fit" {
  var app = App.new()
  _ = type_keys(edit app, "psh", (80, 20))
  expect type_keys(edit app, "") == screen_after("p") and not app.campaign.current.is_hinted
}

test "q quits from any screen, whether or not it fits" {
  var app = App.new(), session = ui.Session.new(each((80, 24), (20, 5)))
  session.send_keys(each("", "?", "l", "r", "kkks") + "q")
  _ = render(edit session, edit app)
  expect session.has_quit()
}

test "a puzzle that's out of sight changes only by a key that the screen offers" (
  level: SmallLevel,
  presses: Presses,
  cover: Cover,
  columns: Columns,
  rows: Rows,
) {
  set_time_limit(120s)
  expect_hidden_puzzle_is_safe(app_after(level, presses, cover), (columns, rows))
}
