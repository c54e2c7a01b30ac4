// What each key does.
import extra/term_ui as ui
import extra/tui { Key, Mods }
import ./app { App }
import ./levels { levels }

// No key uses Alt, so Esc and a key that's right behind it are read as two keys.
pub const options = ui.Options { uses_alt: false }

// The keys to list at the bottom of the screen, with what they do.
pub fn summary(app: App) -> List<(Str, Str)> {
  back: List<(Str, Str)> = [("Esc", "back to the puzzle"), ("q", "quit")]
  match app.page {
    :puzzle => puzzle_summary(app)
    :help => back
    :list(_) => [("↑↓", "level"), ("Enter", "open it")] + back
  }
}

fn puzzle_summary(app: App) -> List<(Str, Str)> {
  if app.game.is_solved() {
    return [
      ("Enter", "next puzzle"),
      ("x", "try again"),
      ("d", "new deal"),
      ("l", "levels"),
      ("q", "quit"),
    ]
  }

  moves: List<(Str, Str)> = [("s", "slide"), ("f", "flip"), ("r", "reinsert")]
  match app.hand {
    :empty =>
      [("↑↓", "layer"), ("Space", "select")] + moves + [("u", "undo"), ("?", "help"), ("q", "quit")]
    :selecting(_) => [("↑↓", "extend the run")] + moves + [("Esc", "let go")]
    :carrying(_) => [("↑↓", "carry the run"), ("Enter", "drop it here"), ("Esc", "put it back")]
  }
}

// What to offer in a window that's too small.
pub fn ways_out(app: App) -> Str {
  match app.page {
    :puzzle => "Or press n or p for another puzzle, or q to quit."
    :help | :list(_) => "Or press Esc to go back, or q to quit."
  }
}

// If the page doesn't fit the window, only the keys that lead to another screen work.
pub fn handle(edit app: App, page_fits: Bool) {
  on([:char('q')], edit app, (edit _) => ui.quit(), keeps_notice: true)
  match app.page {
    :puzzle => {
      if page_fits { handle_puzzle(edit app) }
      handle_leaving_puzzle(edit app)
    }
    :help => on([:char('?'), :escape, :enter], edit app, App.close_page)
    :list(selected) => handle_list(edit app, selected, page_fits)
  }
}

fn handle_leaving_puzzle(edit app: App) {
  on([:char('n')], edit app, (edit it) => it.change_level(1))
  on([:char('p')], edit app, (edit it) => it.change_level(-1))
  on([:char('?')], edit app, App.open_help)

  // A hint is still there after a look at the list, so this and the list's keys keep the notice.
  on([:char('l')], edit app, App.open_list, keeps_notice: true)
}

fn handle_list(edit app: App, selected: Size, page_fits: Bool) {
  if page_fits {
    on([:up, :char('k')], edit app, (edit it) => it.move_in_list(-1), keeps_notice: true)
    on([:down, :char('j')], edit app, (edit it) => it.move_in_list(1), keeps_notice: true)
    on([:home], edit app, (edit it) => it.move_in_list(-levels.size), keeps_notice: true)
    on([:end], edit app, (edit it) => it.move_in_list(levels.size), keeps_notice: true)
  }

  on([:char('l'), :escape], edit app, App.close_page, keeps_notice: true)
  if page_fits and selected != app.campaign.level_index {
    on([:enter], edit app, (edit it) => it.open_level(selected))
  } else {
    on([:enter], edit app, App.close_page, keeps_notice: true)
  }
}

fn handle_puzzle(edit app: App) {
  if app.game.is_solved() {
    on([:enter], edit app, (edit it) => it.change_level(1))
  } else {
    handle_cursor(edit app)
    if app.hand is :carrying(_) {
      on([:enter, :char('r'), :char(' ')], edit app, App.drop)
    } else {
      handle_moves(edit app)
    }
  }

  on([:escape], edit app, App.let_go)
  on([:char('u'), :backspace], edit app, App.undo)
  on([:char('h')], edit app, App.undo, mods: :ctrl)  // Some terminals send this for Backspace.
  on([:char('x')], edit app, App.restart)
  on([:char('d')], edit app, App.deal_again)
}

fn handle_cursor(edit app: App) {
  size = app.game.stack().size()
  on([:up, :char('k')], edit app, (edit it) => it.move_cursor(1))
  on([:down, :char('j')], edit app, (edit it) => it.move_cursor(-1))
  on([:home, :page_up], edit app, (edit it) => it.move_cursor(size))
  on([:end, :page_down], edit app, (edit it) => it.move_cursor(-size))
}

fn handle_moves(edit app: App) {
  on([:char(' ')], edit app, App.toggle_selection)
  on([:char('s')], edit app, App.slide)
  on([:left], edit app, (edit it) => it.slide_toward(:left))
  on([:right], edit app, (edit it) => it.slide_toward(:right))
  on([:char('f')], edit app, App.flip)
  on([:char('r')], edit app, App.lift)
  on([:char('h')], edit app, App.hint)
}

// Every key is bound by this. A hint or a notice ends at the key, unless it `keeps_notice`.
fn on(
  keys: [Key],
  edit app: App,
  action: fn(edit App),
  mods: Mods = :plain,
  keeps_notice: Bool = false,
) {
  if not keys.any(key => ui.is_pressed(key, mods)) { return }
  if keeps_notice { action(edit app) } else { app.act(action) }
}
