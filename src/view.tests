// A Session runs the view with no terminal.
import ./helpers { letters }

const up = "\x1b[A"
const down = "\x1b[B"
const right = "\x1b[C"
const left = "\x1b[D"
const home = "\x1b[H"
const end = "\x1b[F"
const escape = "\x1b"

fn type_keys(edit app: App, typed: Str, size: (Int, Int) = (80, 24)) -> Text {
  var session = ui.Session.new(size)
  session.send_keys(typed)
  session.render((edit provider) => with ui.View = edit provider { show(edit app) }).text()
}

fn screen_after(typed: Str) -> Text {
  var app = App.new()
  type_keys(edit app, typed)
}

fn stack_after(typed: Str) -> Text {
  var app = App.new()
  _ = type_keys(edit app, typed)
  letters(app.shown_stack())
}

test "the screen shows the target, the count to beat and the keys" {
  expect screen_after("").contains(each("Target ABC", "Moves 0   Par 1", "s slide", "▶  1"))
}

test "sliding the faulty layer solves the puzzle" {
  expect screen_after(up.repeat(3) + each("s", right)).contains("Solved in 1 move.")
  expect not screen_after(up.repeat(2) + "s").contains("Solved")
}

test "a layer can't slide further the way that it leans" {
  screen = screen_after(up.repeat(3) + left)
  expect screen.contains("Layer 4 already leans left") and screen.contains("Moves 0")
  expect not screen_after(up.repeat(3) + left + up).contains("already leans")
}

test "the cursor stops above the seed and at the top" {
  expect screen_after(down).contains("▶  1")
  expect screen_after(up.repeat(20)).contains("▶  7")
}

test "Space selects a run upward or downward, and Space or Escape lets it go" {
  expect screen_after(each("k kk", "kkk jj")).lines().count(line => line.contains("●")) == 3
  expect screen_after("k kk" + each(" ", escape)) == screen_after("kkk")
}

test "a run slides from its lowest layer" {
  expect stack_after("") == "ABCACABC"
  expect stack_after("k kks") == "ABABABCA"
}

test "f flips the run" {
  expect stack_after(" kkf") == "ABACBCAB"
  expect screen_after("f").contains("two layers or more")
}

test "a carried run is shown in place, and counts as one move when it's dropped" {
  expect stack_after("kkkrkk") == "ABCABCBC" and screen_after("kkkrkk").contains("Moves 0")
  expect stack_after("kkkrkk\r") == "ABCABCBC" and screen_after("kkkrkk\r").contains("Moves 1")
  expect screen_after("kkkrkk" + escape) == screen_after("kkk")
}

test "a carried run stops at both ends, and can't be slid or flipped" {
  expect stack_after("kkk kr" + home) == "ABCABCBC"
  expect stack_after("kkk kr" + end) == "ACABCABC"
  expect screen_after("kkk krsf") == screen_after("kkk kr")
}

test "a move that changes nothing isn't counted" {
  screen = screen_after(each("r\r", "rk\r", "kk kkf"))
  expect screen.contains("isn't counted") and screen.contains("Moves 0")
}

test "undo and restart take moves off the count" {
  expect screen_after("sks").contains("Moves 2")
  expect screen_after("sksu") == screen_after("sk")
  expect screen_after("sksx") == screen_after("k")
  expect screen_after("u").contains("no move to take back")
}

test "a solved stack stays solved until a move is taken back" {
  expect screen_after("kkkss").contains("Solved in 1 move.")
  expect screen_after("kkksu") == screen_after("kkk")
}

test "a window that would hide part of the stack asks to be larger" {
  var app = App.new()
  expect type_keys(edit app, "", each((79, 24), (80, 12))).contains("at least 80 by 13")
  expect type_keys(edit app, "", (80, 13)).contains("seed")
}

test "a window of any size can be drawn" (columns: u8, rows: u8) {
  var app = App.new()
  _ = type_keys(edit app, "s", (Int(columns), Int(rows)))
}
