// Lets tests type into the program. A Session runs the view with no terminal.
import extra/term_ui as ui
import ./app { App }
import ./keys
import ./view

pub const up = "\x1b[A"
pub const down = "\x1b[B"
pub const right = "\x1b[C"
pub const left = "\x1b[D"
pub const home = "\x1b[H"
pub const end = "\x1b[F"
pub const escape = "\x1b"

pub fn render(edit session: ui.Session, edit app: App) -> Text {
  session.render((edit provider) => with ui.View = edit provider { view.show(edit app) }).text()
}

// Returns the screen once the layers have come to rest.
pub fn type_keys(edit app: App, typed: Str, size: (Int, Int) = (80, 24)) -> Text {
  var session = ui.Session.new(size)
  session.send_keys(typed, uses_alt: keys.options.uses_alt)
  var screen = render(edit session, edit app)
  while session.next_timeout() is some(wait) {
    session.advance(wait)
    screen = render(edit session, edit app)
  }

  screen
}

// Does just what the words on the screen say.
pub fn keys_for_hint(screen: Str) -> Text {
  if screen.contains("Slide this layer") { return "s" }
  if screen.contains("Flip this run") { return "f" }
  (_, some(rest)) = screen.cut_text("carry it ") else panic("there's no hint")
  words = rest.words().list()
  layers = words[1].to_int() else panic("the hint has no distance")
  "r" + (if words[0] == "up" { up } else { down }).repeat(layers) + "\r"
}
