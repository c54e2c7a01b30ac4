// What each key does.
import extra/term_ui as ui
import extra/tui { Key }
import ./app { App }

// The keys to list at the bottom of the screen, with what they do.
pub fn summary(app: App) -> List<(Str, Str)> {
  if app.game.is_solved() { return [("u", "undo"), ("x", "restart"), ("q", "quit")] }
  [("↑↓", "layer"), ("s", "slide"), ("u", "undo"), ("x", "restart"), ("q", "quit")]
}

pub fn handle(edit app: App) {
  if not app.game.is_solved() { handle_moves(edit app) }
  on([:char('u'), :backspace], edit app, App.undo)
  on([:char('x')], edit app, App.restart)
  if ui.is_pressed(:char('q')) { ui.quit() }
}

fn handle_moves(edit app: App) {
  on([:up, :char('k')], edit app, (edit it) => it.move_cursor(1))
  on([:down, :char('j')], edit app, (edit it) => it.move_cursor(-1))
  on([:char('s')], edit app, App.slide)
  on([:left], edit app, (edit it) => it.slide_toward(:left))
  on([:right], edit app, (edit it) => it.slide_toward(:right))
}

// A notice lasts until the next key that means something.
fn on(keys: [Key], edit app: App, action: fn(edit App)) {
  for key in keys {
    if ui.is_pressed(key) {
      app.clear_notice()
      action(edit app)
    }
  }
}
