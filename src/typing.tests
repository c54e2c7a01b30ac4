// Lets tests type into the program. A Session runs the view with no terminal.
import extra/term_ui as ui
import ./app { App }
import ./keys
import ./screen as seen
import ./view

pub const up = "\x1b[A"
pub const down = "\x1b[B"
pub const right = "\x1b[C"
pub const left = "\x1b[D"
pub const home = "\x1b[H"
pub const end = "\x1b[F"
pub const page_up = "\x1b[5~"
pub const page_down = "\x1b[6~"
pub const escape = "\x1b"
pub const backspace = "\x7f"
pub const ctrl_h = "\x08"

// The keys that a generated game is played with.
pub table Press | typed: Str {
  up            | up
  down          | down
  top           | home
  bottom        | end
  left          | left
  right         | right
  space         | " "
  enter         | "\r"
  escape        | escape
  slide         | "s"
  flip          | "f"
  lift          | "r"
  undo          | "u"
  restart       | "x"
  hint          | "h"
  deal          | "d"
  next          | "n"
  previous      | "p"
  // The game is saved, ended and started again.
  reopen        | "q"
}

pub type Presses = List<Press> where it.size <= 16

// What the puzzle may be hidden behind.
pub table Cover      | typed: Str {
  nothing            | ""
  help               | "?"
  list               | "l"
  list_on_next_level | "lj"
}

// These reach each side of the sizes that the small levels, the help and the list need.
pub type Columns = Int where 78 <= it <= 81
pub type Rows = Int where 11 <= it <= 23

pub fn render(edit session: ui.Session, edit app: App) -> Text {
  session
    .render((edit provider) => with ui.View = edit provider {
      view.show_and_handle_keys(edit app, is_saved: true)
    })
    .text()
}

// Returns the screen once the layers have come to rest.
pub fn type_keys(edit app: App, typed: Str, size: (Int, Int) = (80, 24)) -> Text {
  var session = ui.Session.new(size)
  session.send_keys(typed, uses_alt: keys.options.uses_alt)
  var screen = render(edit session, edit app)
  while session.next_timeout() is some(wait) {
    session.advance(wait)
    screen = render(edit session, edit app)
  }

  screen
}

// The screen of a new game, after these keys.
pub fn screen_after(typed: Str) -> Text {
  var app = App.new()
  type_keys(edit app, typed)
}

pub fn stack_after(typed: Str) -> Text { seen.stack_panel(screen_after(typed)).letters }

// A game on this level, after these keys.
pub fn app_after(level: Int, presses: Presses, cover: Cover) -> App {
  var app = App.new()
  app.change_level(level)
  for press in presses { _ = type_keys(edit app, press.typed) }
  _ = type_keys(edit app, cover.typed)
  app
}

// Does just what the words on the screen say.
pub fn keys_for_hint(screen: Str) -> Text {
  if screen.contains("Slide this layer") { return "s" }
  if screen.contains("Flip this run") { return "f" }
  (_, some(rest)) = screen.cut_text("carry it ") else panic("there's no hint")
  words = rest.words().list()
  layers = words[1].to_int() else panic("the hint has no distance")
  "r" + (if words[0] == "up" { up } else { down }).repeat(layers) + "\r"
}
