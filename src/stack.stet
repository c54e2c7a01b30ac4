// A stack of close-packed atomic layers, numbered up from the seed, which is layer 0.
part moves

import bytes { Bytes }

// Where a layer's atoms sit, seen from above. Going right, the positions run A, B, C, A and so on.
pub table Position | letter: Str {
  a                | "A"
  b                | "B"
  c                | "C"
}

// A layer rests in the hollows of the one below, either one step to the left or one to the right.
pub table Lean | step: Int {
  left         | -1
  right        | 1
}

// Each offset is how many steps a layer is to the right of the seed, so together they trace the
// zigzag of the side view.
pub type Stack { pub readonly offsets: List<Int> }
  claim @offsets.size > 0 and @offsets[0] == 0
  claim every layer in 1..@offsets.size { distance(@offsets[layer], @offsets[layer - 1]) == 1 }

// Reading a save checks this, and `abs` could overflow on a forged one.
spec fn distance(one: Int, other: Int) -> Int {
  if one < other { other - one } else { one - other }
}

pub Stack is Bytes

// Grows a layer on the seed for each lean.
pub fn Stack.new(leans: [Lean]) -> Stack {
  claim result.size() == leans.size + 1
  claim every below, lean in leans { result.lean(below + 1) == lean }

  var offsets: List<Int> = [0]
  for lean in leans { offsets.push(offsets[offsets.size - 1] + lean.step) }
  Stack { offsets }
}

// The number of layers, with the seed.
pub fn Stack.size(self) -> Size { @offsets.size }

pub fn Stack.position(self, layer: Int) -> Position {
  require 0 <= layer < @size()

  match @offsets[layer].floor_mod(3) {
    0 => :a
    1 => :b
    else => :c
  }
}

pub proof fn touching_layers_differ(stack: Stack, layer: Int) {
  require 1 <= layer < stack.size()

  claim stack.position(layer) != stack.position(layer - 1)
}

pub fn Stack.lean(self, layer: Int) -> Lean {
  require 1 <= layer < @size()

  claim (result is :right)
    == ((@position(layer - 1), @position(layer)) is (:a, :b) | (:b, :c) | (:c, :a))

  if @offsets[layer] > @offsets[layer - 1] { :right } else { :left }
}

// A layer is marked where the zigzag turns. Crystallographers call such a layer hexagonal.
pub fn Stack.is_marked(self, layer: Int) -> Bool {
  claim result == (0 < layer < @size() - 1 and @position(layer - 1) == @position(layer + 1))

  0 < layer < @size() - 1 and @lean(layer) != @lean(layer + 1)
}

// The stacks spell the same letters, or are mirror images, with B and C exchanged.
pub spec fn look_alike(one: Stack, other: Stack) -> Bool {
  if one.size() != other.size() { return false }
  are_same = every layer in 0..one.size() { one.position(layer) == other.position(layer) }
  are_mirrored = every layer in 0..one.size() {
    (one.position(layer), other.position(layer)) is (:a, :a) | (:b, :c) | (:c, :b)
  }

  are_same or are_mirrored
}

// The marks say where a zigzag turns, so a stack shares them only with its mirror image.
pub fn Stack.has_same_marks(self, other: Stack) -> Bool {
  claim result == look_alike(self, other)

  if @size() != other.size() { return false }
  for layer in 0..@size() {
    invariant agree_up_to(self, other, max(layer, 1))

    if @is_marked(layer) != other.is_marked(layer) { return false }
  }

  true
}

// Up to this layer, the zigzags are the same, or else mirror images.
spec fn agree_up_to(one: Stack, other: Stack, top: Int) -> Bool {
  end = min(top + 1, min(one.size(), other.size()))
  are_same = every layer in 0..end { one.offsets[layer] == other.offsets[layer] }
  are_mirrored = every layer in 0..end { one.offsets[layer] == -other.offsets[layer] }
  are_same or are_mirrored
}
