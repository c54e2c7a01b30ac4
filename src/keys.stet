// What each key does.
import extra/term_ui as ui
import extra/tui { Key }
import ./app { App }

// No key uses Alt, so Esc and a key that's right behind it are read as two keys.
pub const options = ui.Options { uses_alt: false }

// The keys to list at the bottom of the screen, with what they do.
pub fn summary(app: App) -> List<(Str, Str)> {
  if app.is_help_open { return [("Esc", "back to the puzzle"), ("q", "quit")] }
  if app.game.is_solved() {
    return [("Enter", "next puzzle"), ("x", "try again"), ("d", "new deal"), ("q", "quit")]
  }

  moves: List<(Str, Str)> = [("s", "slide"), ("f", "flip"), ("r", "reinsert")]
  match app.hand {
    :empty =>
      [("↑↓", "layer"), ("Space", "select")] + moves + [("u", "undo"), ("?", "help"), ("q", "quit")]
    :selecting(_) => [("↑↓", "extend the run")] + moves + [("Esc", "let go")]
    :carrying(_) => [("↑↓", "carry the run"), ("Enter", "drop it here"), ("Esc", "put it back")]
  }
}

// What to offer in a window that's too small.
pub fn ways_out(app: App) -> Str {
  if app.is_help_open {
    "Or press Esc to go back, or q to quit."
  } else {
    "Or press n or p for another puzzle, or q to quit."
  }
}

// These keys lead to another screen, so they work even if this one doesn't fit the window.
pub fn handle_ways_out(edit app: App) {
  if ui.is_pressed(:char('q')) { ui.quit() }
  on([:char('?')], edit app, App.toggle_help)
  if app.is_help_open { return on([:escape, :enter], edit app, App.toggle_help) }
  on([:char('n')], edit app, (edit it) => it.change_level(1))
  on([:char('p')], edit app, (edit it) => it.change_level(-1))
}

pub fn handle(edit app: App) {
  handle_ways_out(edit app)
  if app.is_help_open { return }

  if app.game.is_solved() {
    on([:enter], edit app, (edit it) => it.change_level(1))
  } else {
    handle_cursor(edit app)
    if app.hand is :carrying(_) {
      on([:enter, :char('r'), :char(' ')], edit app, App.drop)
    } else {
      handle_moves(edit app)
    }
  }

  on([:escape], edit app, App.let_go)
  on([:char('u'), :backspace], edit app, App.undo)
  on([:char('x')], edit app, App.restart)
  on([:char('d')], edit app, App.deal_again)
}

fn handle_cursor(edit app: App) {
  size = app.game.stack().size()
  on([:up, :char('k')], edit app, (edit it) => it.move_cursor(1))
  on([:down, :char('j')], edit app, (edit it) => it.move_cursor(-1))
  on([:home, :page_up], edit app, (edit it) => it.move_cursor(size))
  on([:end, :page_down], edit app, (edit it) => it.move_cursor(-size))
}

fn handle_moves(edit app: App) {
  on([:char(' ')], edit app, App.toggle_selection)
  on([:char('s')], edit app, App.slide)
  on([:left], edit app, (edit it) => it.slide_toward(:left))
  on([:right], edit app, (edit it) => it.slide_toward(:right))
  on([:char('f')], edit app, App.flip)
  on([:char('r')], edit app, App.lift)
  on([:char('h')], edit app, App.hint)
}

fn on(keys: [Key], edit app: App, action: fn(edit App)) {
  for key in keys {
    if ui.is_pressed(key) { app.act(action) }
  }
}
