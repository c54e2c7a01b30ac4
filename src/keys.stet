// What each key does.
import extra/term_ui as ui
import extra/tui { Key }
import ./app { App }
import ./levels { levels }

// No key uses Alt, so Esc and a key that's right behind it are read as two keys.
pub const options = ui.Options { uses_alt: false }

// The keys to list at the bottom of the screen, with what they do.
pub fn summary(app: App) -> List<(Str, Str)> {
  back: List<(Str, Str)> = [("Esc", "back to the puzzle"), ("q", "quit")]
  match app.page {
    :puzzle => puzzle_summary(app)
    :help => back
    :list(_) => [("↑↓", "level"), ("Enter", "open it")] + back
  }
}

fn puzzle_summary(app: App) -> List<(Str, Str)> {
  if app.game.is_solved() {
    return [
      ("Enter", "next puzzle"),
      ("x", "try again"),
      ("d", "new deal"),
      ("l", "levels"),
      ("q", "quit"),
    ]
  }

  moves: List<(Str, Str)> = [("s", "slide"), ("f", "flip"), ("r", "reinsert")]
  match app.hand {
    :empty =>
      [("↑↓", "layer"), ("Space", "select")] + moves + [("u", "undo"), ("?", "help"), ("q", "quit")]
    :selecting(_) => [("↑↓", "extend the run")] + moves + [("Esc", "let go")]
    :carrying(_) => [("↑↓", "carry the run"), ("Enter", "drop it here"), ("Esc", "put it back")]
  }
}

// What to offer in a window that's too small.
pub fn ways_out(app: App) -> Str {
  match app.page {
    :puzzle => "Or press n or p for another puzzle, or q to quit."
    :help | :list(_) => "Or press Esc to go back, or q to quit."
  }
}

// These keys lead to another screen, so they work even if this one doesn't fit the window.
pub fn handle_ways_out(edit app: App) {
  if ui.is_pressed(:char('q')) { ui.quit() }
  match app.page {
    :puzzle => {
      on([:char('?')], edit app, App.open_help)
      if ui.is_pressed(:char('l')) { app.open_list() }
      on([:char('n')], edit app, (edit it) => it.change_level(1))
      on([:char('p')], edit app, (edit it) => it.change_level(-1))
    }
    :help => on([:char('?'), :escape, :enter], edit app, App.close_page)
    :list(_) => if is_any_pressed([:char('l'), :escape, :enter]) { app.close_page() }
  }
}

pub fn handle(edit app: App) {
  match app.page {
    :puzzle => handle_puzzle(edit app)
    :help => {}
    :list(selected) => handle_list(edit app, selected)
  }

  handle_ways_out(edit app)
}

// The list's keys don't go through App.act, so that a hint is still there afterward.
fn handle_list(edit app: App, selected: Size) {
  if is_any_pressed([:up, :char('k')]) { app.move_in_list(-1) }
  if is_any_pressed([:down, :char('j')]) { app.move_in_list(1) }
  if ui.is_pressed(:home) { app.move_in_list(-levels.size) }
  if ui.is_pressed(:end) { app.move_in_list(levels.size) }

  // On the player's own level, Enter is just a way out.
  if selected != app.campaign.level_index and ui.is_pressed(:enter) { app.open_level(selected) }
}

fn handle_puzzle(edit app: App) {
  if app.game.is_solved() {
    on([:enter], edit app, (edit it) => it.change_level(1))
  } else {
    handle_cursor(edit app)
    if app.hand is :carrying(_) {
      on([:enter, :char('r'), :char(' ')], edit app, App.drop)
    } else {
      handle_moves(edit app)
    }
  }

  on([:escape], edit app, App.let_go)
  on([:char('u'), :backspace], edit app, App.undo)
  on([:char('x')], edit app, App.restart)
  on([:char('d')], edit app, App.deal_again)
}

fn handle_cursor(edit app: App) {
  size = app.game.stack().size()
  on([:up, :char('k')], edit app, (edit it) => it.move_cursor(1))
  on([:down, :char('j')], edit app, (edit it) => it.move_cursor(-1))
  on([:home, :page_up], edit app, (edit it) => it.move_cursor(size))
  on([:end, :page_down], edit app, (edit it) => it.move_cursor(-size))
}

fn handle_moves(edit app: App) {
  on([:char(' ')], edit app, App.toggle_selection)
  on([:char('s')], edit app, App.slide)
  on([:left], edit app, (edit it) => it.slide_toward(:left))
  on([:right], edit app, (edit it) => it.slide_toward(:right))
  on([:char('f')], edit app, App.flip)
  on([:char('r')], edit app, App.lift)
  on([:char('h')], edit app, App.hint)
}

fn on(keys: [Key], edit app: App, action: fn(edit App)) {
  if is_any_pressed(keys) { app.act(action) }
}

fn is_any_pressed(keys: [Key]) -> Bool {
  keys.any(key => ui.is_pressed(key))
    // Some terminals send Ctrl-H for Backspace.
    or (keys.has(:backspace) and ui.is_pressed(:char('h'), mods: :ctrl))
}
