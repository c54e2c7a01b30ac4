// Draws a stack from the side. Each layer is a row of atoms, and one atom of each is lettered and
// joined to the one below, which makes the zigzag.
import extra/tui { Color, Frame, Style }
import ./glide { Glide }
import ./stack { Lean, Position, Run, Stack }

const columns_per_step = 2
const columns_per_atom = 3 * columns_per_step

// The layers' numbers go to the left of the atoms, and their marks to the right.
const left_margin = 6
const right_margin = 3

const mark = "◆"
const mark_style = Style { color: :yellow }

table color_of(position: Position) -> Color {
  :a => :red
  :b => :green
  :c => :cyan
}

// These are the diagonals for drawing boxes, which fill their cells as slashes don't.
table bond(lean: Lean) -> Str {
  :left  => "\u{2572}"
  :right => "\u{2571}"
}

pub data Scene {
  stack: Stack,
  // The view is centered on a stack that doesn't change, so that layers which stay put look still.
  centered_on: Stack,
  cursor: Size? = none,
  held: Run? = none,
  glide: Glide? = none,
}

// How many of the available rows to use. Bonds get rows of their own if there's room for that.
pub fn rows_for(layers: Size, available: Int) -> Size {
  if 2 * layers - 1 <= available { 2 * layers - 1 } else { layers }
}

// Draws the seed on the frame's last row.
pub fn draw(edit frame: Frame, scene: Scene) {
  stack = scene.stack
  rows_per_layer = if rows_for(stack.size(), frame.rows) > stack.size() { 2 } else { 1 }
  columns = scene.columns(frame.columns)
  for layer, column in columns {
    row = frame.rows - 1 - layer * rows_per_layer
    draw_number(edit frame, scene, layer, row)
    is_held = scene.held is some(run) and run.has(layer)
    draw_atoms(edit frame, stack.position(layer), is_held, column, row)
    if stack.is_marked(layer) { frame.put(frame.columns - 2, row, mark, mark_style) }
    if layer > 0 {
      // In a glide, a layer may be directly over the one below, and then it leans neither way.
      shift = column - columns[layer - 1]
      lean = if shift > 0 { Lean.right } else { Lean.left }
      if shift != 0 {
        frame.put(column - lean.step, row + rows_per_layer - 1, bond(lean), Style {})
      }
    }
  }
}

// The column of each layer's letter in this frame.
fn Scene.columns(self, width: Size) -> List<Int> {
  ends = zigzag_columns(@stack, @centered_on, width)
  glide = @glide else return ends
  starts = zigzag_columns(glide.from, @centered_on, width)
  List.filled_by(ends.size, layer => glide.column(starts[layer], ends[layer]))
}

// The columns for a stack at rest. The view pans only as far as it must to keep them all in
// sight.
fn zigzag_columns(stack: Stack, centered_on: Stack, width: Size) -> List<Int> {
  (first, last) = (left_margin, width - right_margin - 1)
  (centered_left, centered_right) = reach(centered_on)
  (left, right) = reach(stack)
  wanted = (first + last - centered_left - centered_right) / 2
  seed = max(min(wanted, last - right), first - left)
  stack.offsets.map(offset => seed + offset * columns_per_step)
}

// The zigzag's leftmost and rightmost columns, counted from the seed's.
fn reach(stack: Stack) -> (Int, Int) {
  var left = 0, right = 0
  for offset in stack.offsets { (left, right) = (min(left, offset), max(right, offset)) }
  (left * columns_per_step, right * columns_per_step)
}

fn draw_number(edit frame: Frame, scene: Scene, layer: Size, row: Int) {
  name = if layer == 0 { "seed" } else { "{layer}" }
  is_at_cursor = scene.cursor == some(layer)
  frame.put(0, row, name.pad_start(4), Style { dim: not is_at_cursor, bold: is_at_cursor })
  if is_at_cursor { frame.put(0, row, "▶", Style { bold: true }) }
}

fn draw_atoms(edit frame: Frame, position: Position, is_held: Bool, column: Int, row: Int) {
  color = color_of(position)
  first_atom = left_margin + (column - left_margin).floor_mod(columns_per_atom)
  for atom in first_atom..frame.columns - right_margin by columns_per_atom {
    frame.put(atom, row, if is_held { "●" } else { "·" }, Style { color })
  }

  frame.put(column, row, position.letter, Style { color, bold: true, reverse: is_held })
}
