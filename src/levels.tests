import ./helpers { leans_of, letters, with_mirror_image }

fn expect_as_hard_as_meant(puzzle: Puzzle, level: Level, solver: Solver) {
  expect puzzle.start().size() == level.size and puzzle.par() == level.scramble.size
  expect solver.fewest_moves(puzzle.start()) == puzzle.par() - level.spare_moves
  expect puzzle.solution.moves.reversed().map(move => move.kind()) == level.scramble
  expect level.scramble.all(kind => kind == :slide)
    or solver.fewest_slides(puzzle.start()) > puzzle.par()
}

test "a level's deals vary, and each is as hard as it's meant to be" {
  set_time_limit(120s)
  level = levels[each(0..levels.size)]
  solver = Solver(level.target, level.size)
  var starts = Set<List<Int>>(), dealt = List<Puzzle>()
  for number in 1..=30 {
    puzzle = level.deal(solver, number, dealt.last_items(4))
    expect_as_hard_as_meant(puzzle, level, solver)
    starts.add(puzzle.start().offsets)
    dealt.push(puzzle)
  }

  expect starts.size > 5  // The reserve alone would give five.
}

// The reserve is the same for every deal of a level, so this covers all of them.
test "if all of a deal's scrambles fail, the level's reserve has a new puzzle" {
  set_time_limit(120s)
  level = levels[each(0..levels.size)]
  solver = Solver(level.target, level.size)
  var starts = List<Text>(), dealt = List<Puzzle>()
  for number in 1..=6 {
    puzzle = level.deal(solver, number, dealt.last_items(4), tries: 0)
    expect_as_hard_as_meant(puzzle, level, solver)
    expect not starts.last_items(4)
      .flat_map(word => with_mirror_image(word))
      .has(letters(puzzle.start()))
    starts.push(letters(puzzle.start()))
    dealt.push(puzzle)
  }
}

test "the puzzles that teach a move can't be solved in par by a simpler one" {
  level = levels[each(2, 3)]
  start = level.deal(Solver(level.target, level.size), each(1..=10)).start()
  first = stack.all_moves(level.size).first_where(move => level.target.matches(start.after(move)))
  expect first?.kind() == level.scramble[0]
}

// These deals first scramble the stack into a straight line, which no reinsert can change.
test "a deal is found even if its first scramble comes to a dead end" {
  level = levels[9]
  solver = Solver(level.target, level.size)
  for number in [2074, 2918] {
    puzzle = level.deal(solver, number)
    expect puzzle.par() == 4 and solver.fewest_moves(puzzle.start()) == 3
  }
}

// Dead ends are rare in the real levels, but common in stacks this short.
type ShortSize = Int where 2 <= it <= 7
type Kinds = List<MoveKind> where it.size <= 5

test "any scramble is made in full or given up" (size: ShortSize, scramble: Kinds, seed: u8) {
  level = Level { ..levels[each(0..levels.size)], size, scramble, spare_moves: 0 }
  var rng = random.new(seed)
  if level.try_scramble(Solver(level.target, size), edit rng) is some(trail) {
    expect trail.moves.map(move => move.kind()) == scramble
    expect Set.of(trail.stacks.map(visited => visited.offsets)).size == scramble.size + 1
  }
}

test "each crystal's name gives the length of its repeat" {
  target = levels[each(0..levels.size)].target
  expect target.name.trim_chars(ascii_set("CHR")) == "{target.repeat.size}"
}

// How many steps the zigzag takes between turns, once round the repeat, starting from a turn to the
// right. It's empty if it never turns.
fn stretches(target: Crystal) -> List<Int> {
  word = target.letters()
  leans = leans_of(word + word[..1])
  last_left = leans.find_last_where(lean => lean is :left) else return []
  var sizes = List<Int>()
  for stretch in (leans[last_left + 1..] + leans[..last_left + 1]).chunks_by(lean => lean) {
    sizes.push(stretch.size)
  }

  sizes
}

// The stretches that crystallographers list for each name, which they call its Zhdanov symbol.
table known_stretches(name: Str) -> (Int, Int)? {
  "3C"  => none
  "2H"  => (1, 1)
  "4H"  => (2, 2)
  "6H"  => (3, 3)
  "8H"  => (4, 4)
  "10H" => (5, 5)
  "9R"  => (2, 1)
  "12R" => (3, 1)
  "15R" => (3, 2)
  "21R" => (3, 4)
  else  => panic("look up the Zhdanov symbol of {name}")
}

test "each repeat is the crystal that its name stands for" {
  target = levels[each(0..levels.size)].target
  expected: List<Int> = match known_stretches(target.name) {
    none => []
    // An R crystal's zigzag repeats three times before its letters do.
    some((out, back)) if target.name.ends_with("R") => [out, back, out, back, out, back]
    some((out, back)) => [out, back]
  }

  expect stretches(target) == expected
}

const number_words = ["no", "one", "two", "three", "four", "five"]

test "a tip that counts steps counts those of its own target" {
  counting = levels.filter(level => level.tip.contains("steps") or level.tip.contains("zigzags"))
  expect counting.size == 7
  for level in counting {
    steps = stretches(level.target)
    (out, back) = (number_words[steps[0]], number_words[steps[1]])
    phrases: List<Text> = if out == back {
      ["{out} steps each way.", "zigzags in {out}s."]
    } else {
      ["{out} steps one way, and {back} back.", "{out} steps, then {back}."]
    }

    expect phrases.any(phrase => level.tip.lower_ascii().contains(phrase))
  }
}

fn level_with_tip(words: Str) -> Level {
  levels.first_where(level => level.tip.contains(words)) else panic("no tip says {words}")
}

test "what the other tips say of their levels is true" {
  expect stretches(level_with_tip("In zinc, they always do").target) == [1, 1]
  expect level_with_tip("fifteen layers for the letters to repeat").target.repeat.size == 15
  tallest = level_with_tip("This repeat is taller than your whole stack")
  expect tallest.target.repeat.size > tallest.size
  expect levels.first_where(level => level.spare_moves > 0)
    == level_with_tip("From here on, par can often be beaten")
}
