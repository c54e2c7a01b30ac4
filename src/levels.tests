test "a level's deals vary, and each is as hard as it's meant to be" {
  set_time_limit(120s)
  level = levels[each(0..levels.size)]
  solver = Solver(level.target, level.size)
  var starts = Set<List<Int>>(), dealt = List<Puzzle>()
  for number in 1..=30 {
    puzzle = level.deal(solver, number, dealt.last_items(4))
    expect puzzle.start().size() == level.size and puzzle.par() == level.scramble.size
    expect solver.fewest_moves(puzzle.start()) == puzzle.par() - level.spare_moves
    expect puzzle.solution.moves.reversed().map(move => move.kind()) == level.scramble
    expect level.scramble.all(kind => kind == :slide)
      or solver.fewest_slides(puzzle.start()) > puzzle.par()
    starts.add(puzzle.start().offsets)
    dealt.push(puzzle)
  }

  expect starts.size >= 5
}

test "the puzzles that teach a move can't be solved in par by a simpler one" {
  level = levels[each(2, 3)]
  start = level.deal(Solver(level.target, level.size), each(1..=10)).start()
  first = stack.all_moves(level.size).first_where(move => level.target.matches(start.after(move)))
  expect first?.kind() == level.scramble[0]
}

// These deals first scramble the stack into a straight line, which no reinsert can change.
test "a deal is found even if its first scramble comes to a dead end" {
  level = levels[9]
  solver = Solver(level.target, level.size)
  for number in [2074, 2918] {
    puzzle = level.deal(solver, number)
    expect puzzle.par() == 4 and solver.fewest_moves(puzzle.start()) == 3
  }
}

// Dead ends are rare in the real levels, but common in stacks this short.
type ShortSize = Int where 2 <= it <= 7
type Kinds = List<MoveKind> where it.size <= 5

test "any scramble is made in full or given up" (size: ShortSize, scramble: Kinds, seed: u8) {
  level = Level { ..levels[each(0..levels.size)], size, scramble, spare_moves: 0 }
  var rng = random.new(seed)
  if level.try_scramble(Solver(level.target, size), edit rng) is some(trail) {
    expect trail.moves.map(move => move.kind()) == scramble
    expect Set.of(trail.stacks.map(visited => visited.offsets)).size == scramble.size + 1
  }
}

test "a deal's number decides its puzzle" {
  level = levels[5]
  solver = Solver(level.target, level.size)
  expect level.deal(solver, 7) == level.deal(solver, 7)
}

test "each crystal's name gives the length of its repeat" {
  target = levels[each(0..levels.size)].target
  expect target.name.trim_chars(ascii_set("CHR")) == "{target.repeat.size}"
}
