// The target of a puzzle: a repeating order of positions, and what it takes to match one.
import ./stack { Lean, Position, Stack }

// The last layer of a repeat touches the first of the next, so those differ too.
pub data Crystal { name: Text, repeat: List<Position> }
  where repeat.size >= 2
    and every at in 0..repeat.size { repeat[at] != repeat[(at + 1) % repeat.size] }

pub fn Crystal.new(name: Str, letters: Str) -> Crystal {
  repeat = letters.char_list().map(letter => {
    Position.all.first_where(position => position.letter == "{letter}")
      else panic("a repeat has only the letters A, B and C")
  })

  Crystal { name, repeat }
}

pub fn Crystal.letters(self) -> Text { @repeat.map(position => position.letter).join("") }

// A stack with no fault, whose seed is layer `start` of the repeat.
pub fn Crystal.grow(self, size: Size, start: Size = 0) -> Stack {
  require size >= 1, start < @repeat.size

  claim never panics
  claim result.size() == size and @matches(result)

  stack = Stack(List.filled_by(size - 1, layer => {
    below = @repeat[(start + layer) % @repeat.size]
    above = @repeat[(start + layer + 1) % @repeat.size]
    if (below, above) is (:a, :b) | (:b, :c) | (:c, :a) { Lean.right } else { Lean.left }
  }))

  // The letters go round until the one at `start` is the seed's.
  spec names = match @repeat[start] {
    :a => Renaming { a: :a, b: :b, c: :c }
    :b => Renaming { a: :c, b: :a, c: :b }
    :c => Renaming { a: :b, b: :c, c: :a }
  }

  prove every layer in 0..size {
    stack.position(layer) == names.of(letter_at(self, start + layer))
  } by {
    follows_the_repeat(self, stack, start, names, layer)
  }

  prove spells(stack, @repeat, start, names)
  stack
}

// What A, B and C become.
data Renaming { a: Position, b: Position, c: Position } where a != b and b != c and a != c

fn Renaming.of(self, position: Position) -> Position {
  match position {
    :a => @a
    :b => @b
    :c => @c
  }
}

const renamings = [
  Renaming { a: :a, b: :b, c: :c },
  Renaming { a: :a, b: :c, c: :b },
  Renaming { a: :b, b: :a, c: :c },
  Renaming { a: :b, b: :c, c: :a },
  Renaming { a: :c, b: :a, c: :b },
  Renaming { a: :c, b: :b, c: :a },
]

spec fn spells(stack: Stack, repeat: [Position], start: Int, names: Renaming) -> Bool {
  every layer in 0..stack.size() {
    stack.position(layer) == match repeat[(start + layer) % repeat.size] {
      :a => names.a
      :b => names.b
      :c => names.c
    }
  }
}

// A stack matches even if the repeat starts elsewhere or the three letters are renamed.
pub fn Crystal.matches(self, stack: Stack) -> Bool {
  claim result == any start in 0..@repeat.size {
    any names: Renaming { spells(stack, @repeat, start, names) }
  }

  for start in 0..@repeat.size {
    if renamings.any(names => @matches_from(start, names, stack)) { return true }
  }

  false
}

fn Crystal.matches_from(self, start: Size, names: Renaming, stack: Stack) -> Bool {
  claim result == spells(stack, @repeat, start, names)

  for layer in 0..stack.size() {
    if stack.position(layer) != names.of(@repeat[(start + layer) % @repeat.size]) { return false }
  }

  true
}

spec fn letter_at(crystal: Crystal, at: Int) -> Position {
  crystal.repeat[at % crystal.repeat.size]
}

spec fn steps_right(below: Position, above: Position) -> Bool {
  (below, above) is (:a, :b) | (:b, :c) | (:c, :a)
}

// A stack that starts as the repeat does, and takes the same steps, has the repeat's letters.
proof fn follows_the_repeat(
  crystal: Crystal,
  stack: Stack,
  start: Size,
  names: Renaming,
  layer: Size,
) {
  require layer < stack.size(), steps_right(names.a, names.b)
  require names.of(letter_at(crystal, start)) is :a
  require every above in 1..stack.size() {
    (stack.lean(above) is :right)
      == steps_right(letter_at(crystal, start + above - 1), letter_at(crystal, start + above))
  }

  claim stack.position(layer) == names.of(letter_at(crystal, start + layer))

  if layer > 0 {
    follows_the_repeat(crystal, stack, start, names, layer - 1)
    neighbors_differ(crystal, start + layer - 1)
  }
}

proof fn neighbors_differ(crystal: Crystal, at: Int) {
  require at >= 0

  claim letter_at(crystal, at) != letter_at(crystal, at + 1)
}
