// What each key does to a puzzle.
import ./helpers { SmallLevel }
import ./screen as seen
import ./typing {
  Cover, Presses, Rows, app_after, backspace, ctrl_h, down, end, escape, home, left, page_down,
  page_up, right, screen_after, stack_after, type_keys, up,
}

test "the cursor stops above the seed and at the top" {
  expect screen_after(down).contains("▶  1")
  expect screen_after(up.repeat(20)).contains("▶  7")
}

test "Space selects a run upward or downward, and Space or Escape lets it go" {
  expect screen_after(each("k kk", "kkk jj")).lines().count(line => line.contains("●")) == 3
  expect screen_after("k kk" + each(" ", escape)) == screen_after("kkk")
}

test "sliding the faulty layer solves the puzzle" {
  expect screen_after(up.repeat(3) + each("s", right)).contains("Solved in 1 move, on par.")
  expect not screen_after(up.repeat(2) + "s").contains("Solved")
}

test "a layer can't slide further the way that it leans" {
  screen = screen_after(up.repeat(3) + left)
  expect screen.contains("Layer 4 already leans left") and screen.contains("Moves 0")
  expect not screen_after(up.repeat(3) + left + up).contains("already leans")
}

test "a run slides from its lowest layer" {
  expect stack_after("") == "ABCACABC"
  expect stack_after("k kks") == "ABABABCA"
}

test "f flips the run" {
  expect stack_after(" kkf") == "ABACBCAB"
  expect screen_after("f").contains("two layers or more")
}

test "a carried run is shown in place, and counts as one move when it's dropped" {
  expect stack_after("kkkrkk") == "ABCABCBC" and screen_after("kkkrkk").contains("Moves 0")
  expect stack_after("kkkrkk\r") == "ABCABCBC" and screen_after("kkkrkk\r").contains("Moves 1")
  expect screen_after("kkkrkk" + escape) == screen_after("kkk")
}

test "a carried run stops at both ends, and can't be slid or flipped" {
  expect stack_after("kkk kr" + home) == "ABCABCBC"
  expect stack_after("kkk kr" + end) == "ACABCABC"
  expect screen_after("kkk krsf") == screen_after("kkk kr")
}

test "a carried run doesn't win until it's dropped, and is left behind by a new puzzle" {
  expect not screen_after("nnnkkkkk kkrjj").contains("Solved")
  expect screen_after("nnnkkkkk kkrjj\r").contains("Solved")
  expect screen_after("nnnkkkkk kkrjjppp") == screen_after("")
}

test "a move that changes nothing isn't counted" {
  screen = screen_after(each("r\r", "rk\r", "kk kkf"))
  expect screen.contains("isn't counted") and screen.contains("Moves 0")
}

test "undo and restart take moves off the count" {
  expect screen_after("sks").contains("Moves 2")
  expect screen_after("sksu") == screen_after("sk")
  expect screen_after("sksx") == screen_after("k")
  expect screen_after("u").contains("no move to take back")
}

test "undo and restart put back a carried run, and let go of a selected one" {
  expect screen_after(each("skkk krk", "skkkk j") + each("u", "x")) == screen_after("kkk")
}

test "a solved stack stays solved until a move is taken back" {
  expect screen_after("kkkss").contains("Solved in 1 move, on par.")
  expect screen_after("kkksu").replace("★★★", "☆☆☆").replace("★ 3", "★ 0") == screen_after("kkk")
}

test "Backspace, Page Up and Page Down do the same as u, Home and End" {
  expect screen_after("s" + backspace) == screen_after("su")
  expect screen_after(page_up) == screen_after(home)
  expect screen_after("kk" + page_down) == screen_after("kk" + end)
}

test "on every screen, it makes no difference which byte the terminal sends for Backspace" (
  level: SmallLevel,
  presses: Presses,
  cover: Cover,
  rows: Rows,
  follows_escape: Bool,
) {
  set_time_limit(120s)
  var app = app_after(level, presses, cover)
  var other = copy app
  before = if follows_escape { escape } else { "" }
  expect type_keys(edit other, before + ctrl_h, (80, rows))
    == type_keys(edit app, before + backspace, (80, rows))
  expect other == app
}

test "a hint points at a move without making it, even after a wrong turn" {
  expect screen_after("h").contains(each("▶  4", "1 move to go. Slide this layer", "Moves 0"))
  expect screen_after("ksh").contains("2 moves to go.")
}

test "no key but h costs a deal its stars" {
  typed = each("x", "sx", "su", "u", "r\r", "f", "??", "np", "ndp", "kkksx", " " + escape)
  expect screen_after(typed + end + "kkks").contains("★★★ Solved in 1 move")
  expect screen_after("dnp" + home + "s").contains("★★★ Solved in 1 move")
}

test "the key that closes the help does nothing else" {
  before = each("kkkrk", "kkks")
  expect screen_after(before + "?" + each("?", "\r", escape)) == screen_after(before)
}

test "a click and the wheel change nothing" {
  (click, wheel_up, wheel_down) =
    ("\x1b[<0;20;12M\x1b[<0;20;12m", "\x1b[<64;20;12M", "\x1b[<65;20;12M")
  expect seen.stack_panel(screen_after(" k")).held == [1, 2]
  expect screen_after(" k" + each(click, wheel_up, wheel_down)) == screen_after(" k")
}
