// Draws a stack from the side. Each layer is a row of atoms, and one atom of each is lettered and
// joined to the one below, which makes the zigzag.
import extra/tui { Color, Frame, Style }
import ./stack { Lean, Position, Stack }

const columns_per_step = 2
const columns_per_atom = 3 * columns_per_step

// The layers' numbers go to the left of the atoms, and their marks to the right.
const left_margin = 6
const right_margin = 3

pub const mark = "◆"
pub const mark_style = Style { color: :yellow }

table color_of(position: Position) -> Color {
  :a => :red
  :b => :green
  :c => :cyan
}

// These are the diagonals for drawing boxes, which fill their cells as slashes don't.
table bond(lean: Lean) -> Str {
  :left  => "\u{2572}"
  :right => "\u{2571}"
}

// Draws the seed on the frame's last row. Bonds get rows of their own if there's room for that.
pub fn draw(edit frame: Frame, stack: Stack) {
  rows_per_layer = if 2 * stack.size() - 1 <= frame.rows { 2 } else { 1 }
  seed_column = (left_margin + frame.columns - right_margin) / 2
  for layer, offset in stack.offsets {
    row = frame.rows - 1 - layer * rows_per_layer
    column = seed_column + offset * columns_per_step
    draw_layer(edit frame, stack, layer, column, row)
    if layer > 0 {
      lean = stack.lean(layer)
      frame.put(column - lean.step, row + rows_per_layer - 1, bond(lean), Style {})
    }
  }
}

fn draw_layer(edit frame: Frame, stack: Stack, layer: Int, column: Int, row: Int) {
  name = if layer == 0 { "seed" } else { "{layer}" }
  frame.put(0, row, name.pad_start(4), Style { dim: true })

  position = stack.position(layer)
  color = color_of(position)
  first_atom = left_margin + (column - left_margin).floor_mod(columns_per_atom)
  for atom in first_atom..frame.columns - right_margin by columns_per_atom {
    frame.put(atom, row, "·", Style { color })
  }

  frame.put(column, row, position.letter, Style { color, bold: true })
  if stack.is_marked(layer) { frame.put(frame.columns - 2, row, mark, mark_style) }
}
