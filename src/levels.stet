// The puzzles, from a single fault to long repeats, and how each is scrambled.
import random
import ./crystal { Crystal }
import ./puzzle { Puzzle }
import ./solver { Solver, StackSize }
import ./stack { Move, MoveKind, Stack, look_alike }
import ./trail { Trail }

pub data Level {
  title: Text,
  tip: Text,
  target: Crystal,
  size: StackSize,
  // The kind of each move in the scramble, so par is the length of this list.
  scramble: List<MoveKind>,
  // How many of the last moves wander instead of leading further away, so that par can be beaten.
  spare_moves: Size = 0,
} where spare_moves <= scramble.size

pub const levels: List<Level> = [
  Level {
    title: "One fault",
    tip: "One layer leans the wrong way. Point at it with ↑ and ↓, and slide it with s.",
    target: Crystal("3C", "ABC"),
    size: 8,
    scramble: [:slide],
  },
  Level {
    title: "Zinc",
    tip: "A ◆ marks a layer whose two neighbors match. In zinc, they always do.",
    target: Crystal("2H", "AB"),
    size: 9,
    scramble: [:slide, :slide],
  },
  Level {
    title: "Copper twin",
    tip: "Select a backward stretch, from end to end, with Space and ↑↓. Flip it with f.",
    target: Crystal("3C", "ABC"),
    size: 10,
    scramble: [:flip],
  },
  Level {
    title: "Lanthanum",
    tip: "Lift a layer or a run with r, and carry it to where it fits.",
    target: Crystal("4H", "ABCB"),
    size: 10,
    scramble: [:reinsert],
  },
  Level {
    title: "Any other name",
    tip: "Go by the spacing of the ◆ marks. Letters and starting point don't matter.",
    target: Crystal("4H", "ABCB"),
    size: 13,
    scramble: [:flip, :slide],
  },
  Level {
    title: "Moissanite",
    tip: "This gem zigzags in threes. Look for the stretches that are already right.",
    target: Crystal("6H", "ABCACB"),
    size: 13,
    scramble: [:reinsert, :flip],
  },
  Level {
    title: "Samarium",
    tip: "Two steps one way, and one back. From here on, par can often be beaten.",
    target: Crystal("9R", "ABABCBCAC"),
    size: 14,
    scramble: [:flip, :reinsert, :slide],
    spare_moves: 1,
  },
  Level {
    title: "Four by four",
    tip: "Four steps each way. One flip can mend two distant faults.",
    target: Crystal("8H", "ABCABACB"),
    size: 15,
    scramble: [:slide, :flip, :reinsert],
  },
  Level {
    title: "Staircase",
    tip: "Three steps one way, and one back. The stairs may climb to either side.",
    target: Crystal("12R", "ABCACABCBCAB"),
    size: 16,
    scramble: [:flip, :slide, :reinsert, :flip],
    spare_moves: 1,
  },
  Level {
    title: "Lightning",
    tip: "Five steps each way. Reinserting never changes how many layers lean left.",
    target: Crystal("10H", "ABCABCBACB"),
    size: 17,
    scramble: [:reinsert, :flip, :slide, :reinsert],
    spare_moves: 1,
  },
  Level {
    title: "Carborundum",
    tip: "Three steps, then two. It takes fifteen layers for the letters to repeat.",
    target: Crystal("15R", "ABCACBCABACABCB"),
    size: 19,
    scramble: [:flip, :reinsert, :flip, :reinsert],
    spare_moves: 1,
  },
  Level {
    title: "The long repeat",
    tip: "Three steps, then four. This repeat is taller than your whole stack.",
    target: Crystal("21R", "ABCACBACABCBACBCABACB"),
    size: 19,
    scramble: [:flip, :slide, :reinsert, :flip, :reinsert],
    spare_moves: 1,
  },
]

pub fn Level.par(self) -> Size { @scramble.size }

// The length of the shortest solution, for any deal.
pub fn Level.fewest_moves(self) -> Size { @par() - @spare_moves }

// What can be checked of a deal without the level's solver.
pub fn Level.has_shape_of(self, puzzle: Puzzle) -> Bool {
  puzzle.target == @target and puzzle.start().size() == @size and puzzle.par() == @par()
}

pub spec fn is_deal_of(level: Level, solver: Solver, puzzle: Puzzle) -> Bool {
  puzzle.target == level.target
    and puzzle.start().size() == level.size
    and puzzle.par() == level.scramble.size
    and solver.size == level.size
    and solver.fewest_moves(puzzle.start()) == level.fewest_moves()
}

// On a level, this many deals in a row all start from different stacks.
pub const distinct_deals = 5

// On every level, about one scramble in three or more makes a good deal.
const max_tries = 200

// The same number, after the same earlier deals, always gives the same puzzle. `solver` is for this
// level's target and size.
pub fn Level.deal(
  self,
  solver: Solver,
  number: Int,
  earlier: [Puzzle] = [],
  tries: Size = max_tries,
) -> Puzzle {
  require earlier.size < distinct_deals, solver.size == @size

  claim terminates
  claim never panics except [Level.reserve]
  claim is_deal_of(self, solver, result)
  claim every other in earlier { not look_alike(result.start(), other.start()) }

  @search(solver, number, earlier, tries) else first_new(@reserve(solver), earlier)
}

fn Level.search(self, solver: Solver, number: Int, earlier: [Puzzle], tries: Size) -> Puzzle? {
  require solver.size == @size

  claim if result is some(puzzle) {
    is_deal_of(self, solver, puzzle)
      and every other in earlier { not look_alike(puzzle.start(), other.start()) }
  }

  var rng = random.stream(@size, number)
  for _ in 0..tries {
    trail = @try_scramble(solver, edit rng) else continue
    if is_repeat(trail.last(), earlier) { continue }
    if @is_hard_enough(trail.last(), solver) { return Puzzle(@target, trail) }
  }

  none
}

fn is_repeat(start: Stack, earlier: [Puzzle]) -> Bool {
  earlier.any(other => start.has_same_marks(other.start()))
}

// Different puzzles, for a deal whose own scrambles all fail. They don't depend on the deal's
// number, so one test of each level shows that no deal is ever left without a puzzle.
fn Level.reserve(self, solver: Solver) -> List<Puzzle> {
  require solver.size == @size

  claim result.size == distinct_deals and are_all_different(result)
  claim every puzzle in result { is_deal_of(self, solver, puzzle) }

  var found = List<Puzzle>()
  for _ in 0..distinct_deals {
    found.push(@search(solver, 0, found, max_tries) else panic("a level has enough stacks"))
  }

  found
}

pub spec fn are_all_different(puzzles: [Puzzle]) -> Bool {
  every later in 0..puzzles.size {
    every earlier in 0..later {
      not look_alike(puzzles[later].start(), puzzles[earlier].start())
    }
  }
}

// Each earlier puzzle rules out at most one of the reserve, so one is always left.
fn first_new(reserve: [Puzzle], earlier: [Puzzle]) -> Puzzle {
  proved require are_all_different(reserve) and earlier.size < reserve.size

  claim never panics
  claim reserve.has(result)
  claim every other in earlier { not look_alike(result.start(), other.start()) }

  for puzzle in reserve {
    if not is_repeat(puzzle.start(), earlier) { return puzzle }
  }

  proof pigeonhole_in_range(
    reserve,
    puzzle => earlier.find_where(other => look_alike(puzzle.start(), other.start())) else 0,
    0,
    earlier.size,
  )
  never
}

fn Level.is_hard_enough(self, start: Stack, solver: Solver) -> Bool {
  require solver.size == start.size()

  claim never panics

  // A one-move puzzle is there to teach its move, so a simpler one mustn't solve it.
  if @scramble is [lesson] and solver.best_move(start)?.kind() != some(lesson) { return false }

  // Once the player has other moves, sliding each faulty layer in turn mustn't be enough for par.
  if @scramble.any(kind => kind != :slide) and solver.fewest_slides(start) <= @par() {
    return false
  }

  // A scramble may reach a stack from which no move leads further away, and so fall short.
  solver.fewest_moves(start) == @fewest_moves() and not @target.matches(start)
}

// Returns none at a dead end, such as a straight stack when the next move is a reinsert.
fn Level.try_scramble(self, solver: Solver, edit rng: random.Rng) -> Trail? {
  require solver.size == @size

  claim never panics
  claim if result is some(trail) {
    @target.matches(trail.first()) and trail.last().size() == @size and trail.moves.size == @par()
  }

  var trail = Trail(@target.grow(@size, start: rng.below(@target.repeat.size)))
  for done, kind in @scramble {
    move = try rng.choice(moves_toward(min(done + 1, @fewest_moves()), kind, trail, solver))
    trail.push(move)
  }

  trail
}

// The moves of this kind that leave the stack as near as they can to this distance from its target.
// Moves picked blindly would often undo each other.
fn moves_toward(distance: Size, kind: MoveKind, trail: Trail, solver: Solver) -> List<Move> {
  require solver.size == trail.last().size()

  claim never panics
  claim every move in result { move.fits(solver.size) }

  var seen = Set.of(trail.stacks.map(visited => visited.offsets))
  var best = List<Move>(), least_miss = Int.max_value()
  for move in stack.all_moves(trail.last().size()) {
    next = trail.last().after(move)

    // Simpler moves come first, so a flip that's only a slide in disguise is never new.
    is_new = seen.add(next.offsets)
    if not is_new or move.kind() != kind { continue }

    miss = (solver.fewest_moves(next) - distance).abs()
    if miss < least_miss { (best, least_miss) = ([], miss) }
    if miss == least_miss { best.push(move) }
  }

  best
}
