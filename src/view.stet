// What the screen shows.
import extra/term_ui as ui
import extra/tui { Run, Style }
import ./app { App }
import ./keys
import ./side_view

const board_columns = 80
const target_columns = 32

// The heading, the panels' two borders, the message and the keys.
const rows_around_layers = 5

pub fn show(edit app: App) {
  ui.with_size((columns, rows) => {
    layers = app.game.stack().size()
    needed_rows = layers + rows_around_layers
    if columns < board_columns or rows < needed_rows {
      return ui.text(
        "Make the window at least {board_columns} by {needed_rows}, or press q to quit."
      )
    }

    centered(() => board(app, side_view.rows_for(layers, rows - rows_around_layers)))
  })

  keys.handle(edit app)
}

fn centered(children: fn()) {
  ui.spacer()
  ui.row(height: :fit, () => {
    ui.spacer()
    ui.column(width: :fixed(board_columns), children)
    ui.spacer()
  })

  ui.spacer()
}

fn board(app: App, rows: Size) {
  heading(app)
  ui.row(height: :fixed(rows + 2), () => {
    stack_panel(app)
    target_panel(app)
  })

  message(app)
  key_summary(app)
}

fn heading(app: App) {
  ui.row(() => {
    ui.label(" Make {app.game.puzzle.target.name}", style: Style { bold: true })
    ui.spacer()
    ui.label("Moves {app.game.move_count()}   Par {app.game.puzzle.par()} ")
  })
}

fn stack_panel(app: App) {
  is_solved = app.game.is_solved()
  scene = side_view.Scene {
    stack: app.shown_stack(),
    centered_on: app.game.puzzle.start(),
    cursor: if is_solved { none } else { some(app.cursor) },
    held: if app.hand is :empty { none } else { some(app.run()) },
  }

  border = Style { color: if is_solved { :green } else { :usual } }
  ui.panel("Your stack", width: :fill, border_style: border, () => {
    ui.canvas((edit frame) => side_view.draw(edit frame, scene))
  })
}

fn target_panel(app: App) {
  target = app.game.puzzle.target
  stack = target.grow(app.game.stack().size())
  ui.panel("Target {target.letters()}", width: :fixed(target_columns), () => {
    ui.canvas((edit frame) => side_view.draw(edit frame, side_view.Scene {
      stack,
      centered_on: stack,
    }))
  })
}

fn message(app: App) {
  if not app.notice.is_empty() {
    ui.label(" {app.notice}", style: Style { color: :yellow })
  } else if app.game.is_solved() {
    moves = app.game.move_count().with_noun("move", "moves")
    ui.label(" Solved in {moves}.", style: Style { color: :green, bold: true })
  } else {
    ui.label("")
  }
}

fn key_summary(app: App) {
  var runs = List<Run>()
  for (key, action) in keys.summary(app) {
    runs.push(Run { text: " {key}", style: Style { bold: true } })
    runs.push(Run { text: " {action} ", style: Style { dim: true } })
  }

  ui.styled_text(runs, wraps: false)
}
