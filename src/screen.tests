// Lets tests read a screen as a player would, without asking the program what it meant to draw.

// The top line, with one space between its words.
pub fn heading(screen: Str) -> Text {
  line = screen.lines().first_where(line => not line.is_blank()) else panic("the screen is blank")
  line.words().list().join(" ")
}

// The line under the stack.
pub fn message(screen: Str) -> Text {
  lines = screen.lines()
  border = lines.find_where(line => line.contains("╰")) else panic("there's no panel")
  lines[border + 1].trim()
}

// One side view. The lists are of layers' numbers, from the seed up.
pub data Panel {
  letters: Text = "",
  marked: List<Int> = [],
  held: List<Int> = [],
  cursor: Int? = none,
}

pub fn stack_panel(screen: Str) -> Panel { read_panel(screen, 1) }

pub fn target_panel(screen: Str) -> Panel { read_panel(screen, 3) }

// The panel's rows, from the bottom up. `borders` is how many there are to its left.
fn rows_of(screen: Str, borders: Int) -> List<Text> {
  rows: List<Text> = screen.lines().filter_map(line => line.split_text("│").get(borders))
  rows.reversed()
}

fn read_panel(screen: Str, borders: Int) -> Panel {
  var panel = Panel {}
  for row in rows_of(screen, borders) {
    letter = row.char_list().first_where(is_letter) else continue
    layer = panel.letters.size
    expect row.trim_prefix("▶").words().first() == if layer == 0 { "seed" } else { "{layer}" }
    panel.letters.push_char(letter)
    if row.contains("◆") { panel.marked.push(layer) }
    if row.contains("●") { panel.held.push(layer) }
    if row.starts_with("▶") { panel.cursor = layer }
  }

  panel
}

fn is_letter(char: Char) -> Bool { char is 'A'..='C' }

// In both panels, no touching layers share a letter, a layer is marked exactly when its neighbors
// match, and the zigzag goes the way that the letters do.
pub fn expect_true_side_views(screen: Str) {
  for borders in [1, 3] {
    panel = read_panel(screen, borders)
    word = panel.letters
    rows = rows_of(screen, borders)
    columns = rows.filter_map(row => row.char_list().find_where(is_letter))
    bonds = rows.flat_map(row => row.char_list().filter(char => char is '\u{2571}' | '\u{2572}'))
    var marked = List<Int>()
    for layer in 1..word.size {
      expect word[layer] != word[layer - 1]
      leans_right = "ABCA".contains(word[layer - 1..layer + 1])
      expect columns[layer] - columns[layer - 1] == if leans_right { 2 } else { -2 }
      expect bonds[layer - 1] == if leans_right { '\u{2571}' } else { '\u{2572}' }
      if word.get(layer + 1) == word[layer - 1] { marked.push(layer) }
    }

    expect word.starts_with("A") and panel.marked == marked
  }
}
