// Draws the screen, and passes the player's keys on to keys.stet.
import extra/term_ui as ui
import extra/tui { Run, Style }
import ./app { App }
import ./glide
import ./help
import ./keys
import ./level_list
import ./levels { levels }
import ./side_view
import ./star_text { shown_stars, shown_total }

const board_columns = 80
const target_columns = 32

// The heading, the panels' two borders, the message and the keys.
const rows_around_layers = 5

// One pass of the interface. The keys are handled here because which of them work depends on
// whether the page fits the window.
pub fn show_and_handle_keys(edit app: App, is_saved: Bool) {
  ui.with_size((columns, rows) => {
    needed_rows = rows_needed_by(app)
    page_fits = columns >= board_columns and rows >= needed_rows
    if page_fits {
      page(app, is_saved, rows)
    } else {
      ui.text("Make the window at least {board_columns} by {needed_rows}. {keys.ways_out(app)}")
    }

    keys.handle(edit app, page_fits)
  })

  if app.glide is not none and ui.every("glide", glide.frame_time) { app.advance_glide() }
}

fn rows_needed_by(app: App) -> Int {
  match app.page {
    :puzzle => app.game.stack().size() + rows_around_layers
    :help => help.rows
    :list(_) => level_list.rows
  }
}

fn page(app: App, is_saved: Bool, rows: Int) {
  layers = app.game.stack().size()
  centered(() => {
    match app.page {
      :puzzle => board(app, is_saved, side_view.rows_for(layers, rows - rows_around_layers))
      :help => help.page()
      :list(selected) => level_list.page(app.progress(), selected)
    }

    key_summary(app)
  })
}

fn centered(children: fn()) {
  ui.spacer()
  ui.row(height: :fit, () => {
    ui.spacer()
    ui.column(width: :fixed(board_columns), children)
    ui.spacer()
  })

  ui.spacer()
}

fn board(app: App, is_saved: Bool, rows: Size) {
  heading(app)
  ui.row(height: :fixed(rows + 2), () => {
    stack_panel(app, is_saved)
    target_panel(app)
  })

  message(app)
}

fn heading(app: App) {
  campaign = app.campaign
  level = campaign.level()
  deal = if campaign.current.deal_number > 1 { ", deal {campaign.current.deal_number}" } else { "" }
  is_over_par = app.game.move_count() > app.game.puzzle.par()
  ui.row(gap: 2, padding: (1, 0), () => {
    ui.label("{campaign.level_index + 1}/{levels.size}", style: Style { dim: true })
    ui.label("{level.title} ({level.target.name}){deal}", style: Style { bold: true })
    ui.label(shown_stars(campaign.stars[campaign.level_index]), style: Style { color: :yellow })
    ui.spacer()
    ui.label("Moves {app.game.move_count()}", style: Style {
      color: if is_over_par { :red } else { :usual },
    })

    ui.label("Par {app.game.puzzle.par()}")
    ui.label(shown_total(campaign.stars), style: Style { dim: true })
  })
}

fn stack_panel(app: App, is_saved: Bool) {
  is_solved = app.game.is_solved()
  scene = side_view.Scene {
    stack: app.shown_stack(),
    centered_on: app.game.puzzle.start(),
    cursor: if is_solved { none } else { some(app.cursor) },
    held: if app.hand is :empty { none } else { some(app.run()) },
    glide: app.glide,
  }

  // The warning goes on the border, since the tallest stack leaves it no row of its own.
  title = if is_saved { "Your stack" } else { "Your stack · Not saved" }
  border = Style { color: if is_solved { :green } else if is_saved { :usual } else { :red } }
  ui.panel(title, width: :fill, border_style: border, () => {
    ui.canvas((edit frame) => side_view.draw(edit frame, scene))
  })
}

fn target_panel(app: App) {
  target = app.game.puzzle.target
  stack = target.grow(app.game.stack().size())
  ui.panel("Target {target.letters()}", width: :fixed(target_columns), () => {
    ui.canvas((edit frame) => side_view.draw(edit frame, side_view.Scene {
      stack,
      centered_on: stack,
    }))
  })
}

fn message(app: App) {
  if not app.notice.is_empty() {
    ui.label(" {app.notice}", style: Style { color: :yellow })
  } else if app.game.is_solved() {
    ui.label(" {verdict(app)}", style: Style { color: :green, bold: true })
  } else {
    ui.label(" {app.campaign.level().tip}")
  }
}

fn verdict(app: App) -> Text {
  moves = app.game.move_count()
  over_par = moves - app.game.puzzle.par()
  score = match over_par.sign() {
    0 => "on par"
    1 => "{over_par} over par"
    else => "{-over_par} under par"
  }

  fewest = app.campaign.level().fewest_moves()
  comment = if app.campaign.current.is_hinted {
    "Try a new deal without hints."
  } else if moves > fewest {
    "It can be done in {fewest}."
  } else {
    "There's no shorter way!"
  }

  earned = shown_stars(app.campaign.stars_for(moves))
  "{earned} Solved in {moves.with_noun("move", "moves")}, {score}. {comment}"
}

fn key_summary(app: App) {
  var runs = List<Run>()
  for (key, action) in keys.summary(app) {
    runs.push(Run { text: " {key}", style: Style { bold: true } })
    runs.push(Run { text: " {action} ", style: Style { dim: true } })
  }

  ui.styled_text(runs, wraps: false)
}
