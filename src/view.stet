// What the screen shows, and what each key does.
import extra/term_ui as ui
import ./app { App }
import ./side_view

pub fn show(edit app: App) {
  ui.panel("Your stack", height: :fill, () => {
    ui.canvas((edit frame) => side_view.draw(edit frame, app.stack))
  })

  if ui.is_pressed(:char('q'), help: "quit") { ui.quit() }
  ui.key_help()
}
