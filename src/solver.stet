// Works out the fewest moves that solve each stack of one size, by a breadth-first search outward
// from the solved ones. Every move can be reversed, so that's also the distance back.
import ./crystal { Crystal }
import ./stack { Move, Stack }

// The table doubles with each layer. This is also as many as a terminal of 24 rows can show.
pub type StackSize = Int where 2 <= it <= 19

const unreached: u8 = 255

// `solved` holds packed stacks, and `distances` is indexed by them.
pub type Solver { pub readonly size: StackSize, solved: List<Int>, distances: List<u8> }
  claim @distances.size == 1 << (@size - 1)
  claim @solved.size > 0 and every bits in @solved { 0 <= bits < @distances.size }

pub fn Solver.new(target: Crystal, size: StackSize) -> Solver {
  var solved = List<Int>()
  for start in 0..target.repeat.size {
    bits = pack(target.grow(size, start))
    solved.extend([bits, bits ^ mask(size - 1)])  // Swapping two letters makes the mirror image.
  }

  var distances = List.filled(1 << (size - 1), unreached)
  for bits in solved { distances[bits] = 0 }

  // Carrying a run down is the same as carrying up the layers that it passes.
  moves = stack.all_moves(size).filter(move => not (move is :reinsert(run, to) and to < run.low))
  var distance: u8 = 0
  while distances.has(unreached) {
    reach_further(edit distances, moves, distance)
    distance += 1
  }

  Solver { size, solved, distances }
}

pub fn Solver.fewest_moves(self, from: Stack) -> Size {
  require from.size() == @size

  claim never panics

  @distances[pack(from)]
}

// Each slide changes one lean, so slides alone can solve any stack.
pub fn Solver.fewest_slides(self, from: Stack) -> Int {
  require from.size() == @size

  claim never panics

  bits = pack(from)
  @solved.map(goal => u32(goal ^ bits).count_ones()).min() else panic("a repeat has layers")
}

// The simplest move that begins a shortest solution, or none if the stack is solved.
pub fn Solver.best_move(self, from: Stack) -> Move? {
  fewest = @fewest_moves(from)
  stack.all_moves(@size).first_where(move => @fewest_moves(from.after(move)) < fewest)
}

// Fills in the stacks that are one move beyond those at this distance. Once the edge of the search
// is wide, it's far quicker to ask each remaining stack for a single neighbor on that edge.
fn reach_further(edit distances: [u8], moves: [Move], distance: u8) {
  is_edge_narrow = distances.count(d => d == distance) * 10 < distances.count(d => d == unreached)
  for bits in 0..distances.size {
    if is_edge_narrow and distances[bits] == distance {
      for move in moves {
        edit neighbor = distances[packed_after(bits, move)]
        if neighbor == unreached { neighbor = distance + 1 }
      }
    } else if not is_edge_narrow and distances[bits] == unreached {
      if moves.any(move => distances[packed_after(bits, move)] == distance) {
        distances[bits] = distance + 1
      }
    }
  }
}

// A bit for each layer above the seed, lowest first, which is set if the layer leans right.
fn pack(stack: Stack) -> Int {
  var bits = 0
  for layer in 1..stack.size() {
    if stack.lean(layer) is :right { bits |= 1 << (layer - 1) }
  }

  bits
}

// `Stack.after`, for a packed stack.
fn packed_after(bits: Int, move: Move) -> Int {
  match move {
    :slide(layer) => bits ^ (1 << (layer - 1))
    :flip(run) => flip_bits(bits, run.low, run.high)
    :reinsert(run, to) if to < run.low => swap_bits(bits, to - 1, run.low - 1, run.high)
    :reinsert(run, to) => swap_bits(bits, run.low - 1, run.high, to + run.size() - 1)
  }
}

// Reverses and inverts the bits in `low..end`.
fn flip_bits(bits: Int, low: Int, end: Int) -> Int {
  reversed = Int(u32(field(bits, low, end)).reverse_bits()) >> (32 - (end - low))
  with_field(bits, low, end, reversed ^ mask(end - low))
}

// Exchanges the bits in `low..middle` with those in `middle..end`.
fn swap_bits(bits: Int, low: Int, middle: Int, end: Int) -> Int {
  with_field(
    bits,
    low,
    end,
    field(bits, middle, end) | (field(bits, low, middle) << (end - middle)),
  )
}

fn field(bits: Int, low: Int, end: Int) -> Int { (bits >> low) & mask(end - low) }

fn with_field(bits: Int, low: Int, end: Int, value: Int) -> Int {
  (bits & ~(mask(end - low) << low)) | (value << low)
}

fn mask(width: Int) -> Int { (1 << width) - 1 }
