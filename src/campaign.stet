// Which puzzle the player is on, where they left the other levels, and how well they've done.
import ./attempt { Attempt }
import ./levels { Level, are_all_different, distinct_deals, is_deal_of, levels }
import ./progress { Progress, Stars }
import ./puzzle { Puzzle }
import ./solver { Solver }
import ./stack { Move }

pub type Campaign {
  pub readonly level_index: Size,
  pub readonly solver: Solver,
  // This level's attempt, without its moves. The Game has those while the level is open.
  pub readonly current: Attempt,
  // The best for each level, from any of its deals.
  pub readonly stars: List<Stars>,
  // Each level as the player left it. There's none for this level, or one that's never been opened.
  pub readonly left: List<Attempt?>,
}
  claim @level_index < levels.size and @solver == solver_for(levels[@level_index])
  claim @current.moves.is_empty()
  claim every puzzle in @current.recent_deals { levels[@level_index].has_shape_of(puzzle) }
  claim if @current.dropped is some(dropped) {
    dropped.fits(levels[@level_index])
      and dropped.deal_number < @current.deal_number
      and not @current.is_hinted
  }
  claim every method except [deal_again, take_back_deal] {
    @current.recent_deals == old @current.recent_deals
  }
  claim every method {
    if (old self).is_as_dealt() { @is_as_dealt() }
  }
  // Nothing that's done on one level reaches another.
  claim @left.size == levels.size and @left[@level_index] is none
  claim every index, slot in @left {
    if slot is some(attempt) { attempt.fits(levels[index]) }
  }
  claim every method { @left == old @left and @level_index == old @level_index }
  // No star is ever taken away, and no hint is forgotten while its deal lasts.
  claim @stars.size == levels.size
  claim every method except [record_solution] { @stars == old @stars }
  claim every method except [deal_again, take_back_deal, record_hint] {
    @current.is_hinted == old @current.is_hinted
  }
  // No going back and dealing again can lead to a hinted deal without its hint.
  claim @is_spent(@current.deal_number) == @current.is_hinted
  claim every method { keeps_hints(old self, self) }

// A deal is spent if it's hinted, or if it's earlier than any that the player can return to.
pub spec fn Campaign.is_spent(self, number: Int) -> Bool {
  (earliest, is_hinted) = match @current.dropped {
    some(dropped) => (dropped.deal_number, dropped.is_hinted)
    none => (@current.deal_number, @current.is_hinted)
  }

  number < earliest or (number == earliest and is_hinted)
}

pub spec fn keeps_hints(before: Campaign, after: Campaign) -> Bool {
  every number: Int {
    if before.is_spent(number) { after.is_spent(number) }
  }
}

// Checking this would take every deal from the first, so a campaign that's resumed doesn't. It
// holds of a new game and after each change to one, and so of any progress that this program made.
pub spec fn Campaign.is_as_dealt(self) -> Bool {
  was_as_dealt(levels[@level_index], @current) and all_as_dealt(@left)
}

pub spec fn all_as_dealt(attempts: [Attempt?]) -> Bool {
  every index in 0..min(attempts.size, levels.size) {
    if attempts[index] is some(attempt) { was_as_dealt(levels[index], attempt) }
  }
}

spec fn was_as_dealt(level: Level, attempt: Attempt) -> Bool {
  if not are_as_dealt(level, attempt.deal_number, attempt.recent_deals) { return false }
  dropped = attempt.dropped else return true
  are_as_dealt(level, dropped.deal_number, dropped.recent_deals)
}

// The level and the deal's number decide the puzzle, whatever the player did before, and any five
// deals in a row start from five different stacks.
spec fn are_as_dealt(level: Level, number: Int, deals: [Puzzle]) -> Bool {
  deals == deals_up_to(level, number)
    and are_all_different(deals)
    and every puzzle in deals { is_deal_of(level, solver_for(level), puzzle) }
}

// The latest deals for a player who does nothing but deal this level again.
spec fn deals_up_to(level: Level, number: Int) -> [Puzzle] {
  if number <= 0 { return [] }

  // The rule's "four before it" isn't read from `distinct_deals`, so a slip there fails the proof.
  earlier = deals_up_to(level, number - 1).last_items(4)
  puzzle = fresh_deal(level, number, earlier) else return []
  earlier + [puzzle]
}

fn fresh_deal(level: Level, number: Int, earlier: [Puzzle]) -> Puzzle? {
  level.deal(solver_for(level), number, earlier)
}

// Opens the level that the player is on, and deals its first puzzle if it has had none.
pub fn Campaign.new(progress: Progress) -> Campaign {
  require progress.is_playable()

  claim result.level_index == progress.level_index and result.stars == progress.stars
  claim result.left == progress.attempts.with_item_at(progress.level_index, none)
  claim match progress.attempts[progress.level_index] {
    some(attempt) => result.attempt(attempt.moves) == attempt
    none => result.current.deal_number == 1
      and not result.current.is_hinted
      and result.current.dropped is none
  }

  claim if all_as_dealt(progress.attempts) { result.is_as_dealt() }

  level = levels[progress.level_index]
  solver = solver_for(level)
  var left = copy progress.attempts
  attempt = left[progress.level_index].take() else Attempt {
    deal_number: 1,
    recent_deals: [level.deal(solver, 1)],
    moves: [],
    is_hinted: false,
  }

  Campaign {
    level_index: progress.level_index,
    solver,
    current: Attempt { ..attempt, moves: [] },
    stars: progress.stars,
    left,
  }
}

fn solver_for(level: Level) -> Solver { Solver(level.target, level.size) }

pub fn Campaign.level(self) -> read Level { levels[@level_index] }

// `moves` are those that have been made in this deal, here and below.
pub fn Campaign.attempt(self, moves: [Move]) -> Attempt { Attempt { ..@current, moves } }

pub fn Campaign.progress(self, moves: [Move]) -> Progress {
  var attempts = copy @left
  attempts[@level_index] = @attempt(moves)
  Progress { level_index: @level_index, attempts, stars: copy @stars }
}

// Returns the number of the deal to go back to.
// allow(slow-guard): The `require` is one pass over the moves, which are then copied anyway.
pub fn Campaign.deal_again(edit self, moves: [Move]) -> Int {
  require every move in moves { move.fits(@level().size) }

  claim @current.deal_number == old @current.deal_number + 1 and not @current.is_hinted
  claim @current.recent_deals
    == (old @current.recent_deals).last_items(distinct_deals - 1) + [@current.puzzle()]
  claim @current.dropped == ((old @current.dropped) else (old self).attempt(moves).as_dropped())
  claim @current.dropped?.deal_number == result

  dropped = @current.dropped.take() else @attempt(moves).as_dropped()
  way_back = dropped.deal_number
  deal_number = @current.deal_number + 1
  earlier = @current.recent_deals.last_items(distinct_deals - 1)
  recent_deals = earlier + [@level().deal(@solver, deal_number, earlier)]
  @current = Attempt { deal_number, recent_deals, moves: [], is_hinted: false, dropped }
  way_back
}

// Returns the moves of the attempt that it goes back to, or none if there's no deal to take back.
pub fn Campaign.take_back_deal(edit self) -> List<Move>? {
  claim never panics
  claim @current.dropped is none
  claim match result {
    some(moves) => old @current.dropped == @attempt(moves).as_dropped()
    none => self == old self
  }

  dropped = try @current.dropped.take()
  @current = dropped.restored()
  replace(edit @current.moves, [])
}

pub fn Campaign.record_move(edit self) { @current.dropped = none }

pub fn Campaign.record_hint(edit self) { (@current.is_hinted, @current.dropped) = (true, none) }

// One star is for solving a puzzle, two are for meeting par and three are for a shortest solution.
pub fn Campaign.stars_for(self, moves: Size) -> Stars {
  spec is_unaided = not @current.is_hinted
  claim result >= 1
  claim (result >= 2) == (moves <= @current.puzzle().par() and is_unaided)
  claim if @is_as_dealt() {
    (result == 3) == (moves <= @solver.fewest_moves(@current.puzzle().start()) and is_unaided)
  }

  if @current.is_hinted { return 1 }
  if moves <= @level().fewest_moves() { 3 } else if moves <= @level().par() { 2 } else { 1 }
}

pub fn Campaign.record_solution(edit self, moves: Size) {
  claim every index, count in @stars {
    count
      == if index == @level_index {
        max((old @stars)[index], @stars_for(moves))
      } else {
        (old @stars)[index]
      }
  }

  @stars[@level_index] = max(@stars[@level_index], @stars_for(moves))
}
