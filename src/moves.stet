// The three moves. Each carries the layers above it along, and each can be reversed.
part of stack

// The layers from `low` to `high`, with both ends. The seed is never in a run.
pub data Run { low: Size, high: Size } where 1 <= low <= high

pub fn Run.size(self) -> Size { @high - @low + 1 }

pub fn Run.has(self, layer: Int) -> Bool { @low <= layer <= @high }

pub fn Run.moved_to(self, low: Size) -> Run { Run { low, high: low + @size() - 1 } }

pub type Move =
  // Shifts this layer to the only other position that the layer below leaves free.
  | slide(layer: Size)
  // Turns the run upside down.
  | flip(Run)
  // Takes the run out, and puts it back so that its lowest layer has the number `to`.
  | reinsert(Run, to: Size)

// From the simplest to the hardest to see.
pub type MoveKind = slide | flip | reinsert

pub fn Move.kind(self) -> MoveKind {
  match self {
    :slide(_) => :slide
    :flip(_) => :flip
    :reinsert(_, _) => :reinsert
  }
}

// Whether a stack with this many layers has all those that the move needs.
pub fn Move.fits(self, size: Size) -> Bool {
  match self {
    :slide(layer) => 1 <= layer < size
    :flip(run) => run.high < size
    :reinsert(run, to) => run.high < size and 1 <= to <= size - run.size()
  }
}

pub fn Move.reversed(self) -> Move {
  match self {
    :slide(_) | :flip(_) => self
    :reinsert(run, to) => :reinsert(run.moved_to(to), run.low)
  }
}

// The lowest and highest layers that a move works on.
pub spec fn span(move: Move) -> (Int, Int) {
  match move {
    :slide(layer) => (layer, layer)
    :flip(run) => (run.low, run.high)
    :reinsert(run, to) => (min(run.low, to), max(run.high, to + run.high - run.low))
  }
}

// How a layer leans after a move. The leans decide the whole stack, since the seed is fixed.
pub spec fn lean_after(stack: Stack, move: Move, layer: Int) -> Lean {
  match move {
    :slide(slid) if layer == slid => opposite(stack.lean(layer))
    :flip(run) if run.low < layer <= run.high =>
      opposite(stack.lean(run.low + run.high + 1 - layer))
    :reinsert(run, to) => stack.lean(origin(run, to, layer))
    else => stack.lean(layer)
  }
}

spec fn opposite(lean: Lean) -> Lean {
  if lean is :left { :right } else { :left }
}

// Where a layer was before a run was reinserted. The others keep their order around the run.
spec fn origin(run: Run, to: Int, layer: Int) -> Int {
  size = run.high - run.low + 1
  if to <= layer < to + size { return run.low + (layer - to) }
  among_others = if layer < to { layer } else { layer - size }
  if among_others < run.low { among_others } else { among_others + size }
}

pub fn Stack.after(self, move: Move) -> Stack {
  require move.fits(@size())

  claim never panics
  claim result.size() == @size()
  claim every layer in 1..@size() { result.lean(layer) == lean_after(self, move, layer) }

  // Nothing below the move changes, and all that's above it is shifted as far as its top layer.
  spec low = span(move).0
  spec high = span(move).1
  claim every layer in 0..low { result.offsets[layer] == @offsets[layer] }
  claim every layer in high..@size() {
    result.offsets[layer] - @offsets[layer] == result.offsets[high] - @offsets[high]
  }

  match move {
    :slide(layer) => @slid(layer)
    :flip(run) => @flipped(run)
    :reinsert(run, to) if to < run.low => @swapped(to, run.low, run.high + 1)
    :reinsert(run, to) => @swapped(run.low, run.high + 1, to + run.size())
  }
}

pub proof fn a_slide_takes_the_free_position(stack: Stack, layer: Size) {
  require 1 <= layer < stack.size()

  spec position = stack.after(:slide(layer)).position(layer)
  claim position != stack.position(layer) and position != stack.position(layer - 1)
}

// Read downward, the run has the shape that it had when read upward.
pub proof fn a_flip_turns_its_run_over(stack: Stack, run: Run) {
  require run.high < stack.size()

  spec flipped = stack.after(:flip(run))
  claim every up in 0..run.size() {
    flipped.offsets[run.high - up] - flipped.offsets[run.high]
      == stack.offsets[run.low + up] - stack.offsets[run.low]
  }
}

pub proof fn a_reinserted_run_keeps_its_shape(stack: Stack, run: Run, to: Size) {
  require Move.reinsert(run, to).fits(stack.size())

  spec moved = stack.after(:reinsert(run, to))
  claim every up in 0..run.size() {
    moved.offsets[to + up] - moved.offsets[to]
      == stack.offsets[run.low + up] - stack.offsets[run.low]
  }

  // The top layer ends where it was, so as many layers lean left as before, as a tip says.
  claim moved.offsets[stack.size() - 1] == stack.offsets[stack.size() - 1]
}

pub proof fn every_move_can_be_reversed(stack: Stack, move: Move) {
  require move.fits(stack.size())

  claim move.reversed().fits(stack.size())
  claim stack.after(move).after(move.reversed()) == stack
}

fn Stack.slid(self, low: Size) -> Stack {
  require 1 <= low < @size()

  shift = -2 * @lean(low).step
  Stack {
    offsets: List.filled_by(
      @size(),
      layer => @offsets[layer] + if layer < low { 0 } else { shift },
    ),
  }
}

// The run's top layer lands where its lowest one was.
fn Stack.flipped(self, run: Run) -> Stack {
  require run.high < @size()

  shift = @offsets[run.low] - @offsets[run.high]
  offsets = List.filled_by(@size(), layer => {
    if layer < run.low {
      @offsets[layer]
    } else if layer <= run.high {
      @offsets[run.low + run.high - layer] + shift
    } else {
      @offsets[layer] + 2 * shift
    }
  })

  Stack { offsets }
}

// The layers in `low..middle` change places with those in `middle..end`. Each keeps its lean.
fn Stack.swapped(self, low: Size, middle: Size, end: Size) -> Stack {
  require 1 <= low <= middle <= end <= @size()

  lower_shift = @offsets[middle - 1] - @offsets[low - 1]
  upper_shift = @offsets[end - 1] - @offsets[middle - 1]
  offsets = List.filled_by(@size(), layer => {
    if layer < low or layer >= end {
      @offsets[layer]
    } else if layer < low + (end - middle) {
      @offsets[layer + (middle - low)] - lower_shift
    } else {
      @offsets[layer - (end - middle)] + upper_shift
    }
  })

  Stack { offsets }
}

// Every move that fits a stack with this many layers, apart from those that leave a run as it is.
// The simplest kinds come first.
pub fn all_moves(size: Size) -> List<Move> {
  claim never panics
  claim every move in result { move.fits(size) }

  var moves = List<Move>()
  for low in 1..size {
    moves.push(:slide(low))
    for high in low..size {
      run = Run { low, high }
      if high > low { moves.push(:flip(run)) }
      for to in 1..=size - run.size() {
        if to != low { moves.push(:reinsert(run, to)) }
      }
    }
  }

  moves.sorted_by(move => Int(move.kind()))
}
