// The page that explains the game.
import extra/term_ui as ui
import extra/tui { Style }

// How tall the page is at 80 columns, with the line of keys below it.
pub const rows = 22

const rules = """
  Each layer of atoms sits at A, B or C, and never at the same position as a layer that it touches. So it leans left or right of the one below, and the stack makes a zigzag. A ◆ marks each layer whose two neighbors match.
  Make your stack repeat like the target. The repeat may start anywhere and the letters may be renamed, so a mirror image counts. Moving a layer carries everything above it along. Par can always be met, and sometimes beaten.
  """

const keys = [
  ("↑ ↓ or k j", "Point at a layer. Home and End go to the top and bottom."),
  ("Space", "Start selecting a run of layers. Esc lets it go."),
  ("s or ← →", "Slide the layer, or a run's lowest, to lean the other way."),
  ("f", "Flip the run upside down."),
  ("r", "Lift the run, carry it with ↑ ↓, and reinsert it with Enter."),
  ("u, x", "Undo a move or an unplayed new deal, or restart the puzzle."),
  ("h", "Get a hint. This deal can then earn only one star."),
  ("n, p, d", "Go to the next or previous puzzle, or deal this one anew."),
  ("l, q", "List the levels, or quit."),
]

pub fn page() {
  ui.panel("Stacking Faults", gap: 1, padding: (1, 0), () => {
    for paragraph in rules.lines() { ui.text(paragraph) }
    ui.column(() => {
      for (key, action) in keys {
        ui.row(() => {
          ui.label(key, style: Style { bold: true }, width: :fixed(12))
          ui.label(action)
        })
      }
    })

    ui.label("★ solved   ★★ in par   ★★★ in the fewest moves", style: Style { color: :yellow })
  })
}
