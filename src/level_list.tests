import ./app { App }
import ./screen as seen
import ./typing {
  backspace, down, end, escape, home, left, page_down, page_up, right, screen_after, type_keys, up,
}

// Each level's row, with one space between its words.
fn level_rows(screen: Str) -> List<Text> {
  screen.lines()
    .filter(line => line.contains(" deal "))
    .map(line => line.replace("│", "").words().list().join(" "))
}

fn selected_level(screen: Str) -> Int? {
  level_rows(screen).find_where(row => row.starts_with("▶")).map(index => index + 1)
}

test "the list says where every level stands, and Enter opens one" {
  var app = App.new()
  screen = type_keys(edit app, "kkks\rsndhl")
  expect screen.contains("★ 3/36") and not screen.contains("…")
  expect level_rows(screen) == [
    "1 One fault 3C ★★★ deal 1 solved",
    "2 Zinc 2H ☆☆☆ deal 1 1 move",
    "▶ 3 Copper twin 3C ☆☆☆ deal 2 not started, hinted",
    "4 Lanthanum 4H ☆☆☆ deal 1 not started",
    "5 Any other name 4H ☆☆☆ deal 1 not started",
    "6 Moissanite 6H ☆☆☆ deal 1 not started",
    "7 Samarium 9R ☆☆☆ deal 1 not started",
    "8 Four by four 8H ☆☆☆ deal 1 not started",
    "9 Staircase 12R ☆☆☆ deal 1 not started",
    "10 Lightning 10H ☆☆☆ deal 1 not started",
    "11 Carborundum 15R ☆☆☆ deal 1 not started",
    "12 The long repeat 21R ☆☆☆ deal 1 not started",
  ]

  opened = type_keys(edit app, "sxdk\r")
  expect seen.heading(opened) == "2/12 Zinc (2H) ☆☆☆ Moves 1 Par 2 ★ 3/36"
  expect seen.stack_panel(opened) == seen.stack_panel(screen_after("ns"))
  expect seen.stack_panel(opened).letters == "ABABCACAC" and not opened.contains("to go")
}

fn first_row_after(typed: Str) -> Text { level_rows(screen_after(typed + "l"))[0] }

test first_row_after {
  "sks"     => "▶ 1 One fault 3C ☆☆☆ deal 1 2 moves"
  "hs"      => "▶ 1 One fault 3C ★☆☆ deal 1 solved, hinted"
  "kkksu"   => "▶ 1 One fault 3C ★★★ deal 1 not started"
  "hsds"    => "▶ 1 One fault 3C ★☆☆ deal 2 1 move"
  "kkk krk" => "▶ 1 One fault 3C ☆☆☆ deal 1 not started"
}

test "the pointer starts on the player's level, and stops at both ends" {
  for (typed, level) in [
    ("l", 1),
    ("lk" + up, 1),
    ("lj" + down, 3),
    ("ljjj" + up + "k", 2),
    ("l" + end + "j" + down, 12),
    ("nl" + home, 1),
    ("nljjll", 2),
  ] {
    expect selected_level(screen_after(typed)) == level
  }
}

test "Esc, l and Enter on the same level go back to the puzzle exactly as it was" {
  before = each("nnnkkk krkkk", "sk k", "h", "u", "kkks")
  expect screen_after(before + "l" + each("j" + escape, "jl", "\r", "jk\r")) == screen_after(before)
}

test "opening another level puts back a carried run" {
  expect screen_after("kkk krklj\rlk\r") == screen_after("")
}

test "other keys do nothing in the list, and l does nothing in the help" {
  others = "sfrhuxdnp? \t" + backspace + right + left + page_up + page_down
  expect screen_after("nsl" + others) == screen_after("nsl")
  expect screen_after("nsl" + others + "l") == screen_after("ns")
  expect screen_after("?l") == screen_after("?") and screen_after("?l?") == screen_after("")
}

test "the help and a solved puzzle name l" {
  expect screen_after("?").contains("l, q        List the levels")
  expect screen_after("kkks").contains("l levels")
}

test "a list that doesn't fit can only be closed" {
  var app = App.new()
  expect not type_keys(edit app, "lj", (80, rows)).contains("…")
  size = each((79, 24), (80, rows - 1))
  expect type_keys(edit app, "jnp?", size).contains("80 by 17. Or press Esc to go back, or q")
  expect selected_level(type_keys(edit app, "")) == 2
  _ = type_keys(edit app, each(escape, "l", "\r"), size)
  expect type_keys(edit app, "") == screen_after("")
}

test "the list opens from a level that doesn't fit" {
  var app = App.new()
  expect selected_level(type_keys(edit app, "pl", (80, 20))) == 12
}
