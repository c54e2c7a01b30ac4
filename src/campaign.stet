// Which puzzle the player is on, and how well they've done on each level since the program started.
import ./levels { Level, are_all_different, is_deal_of, levels }
import ./puzzle { Puzzle }
import ./solver { Solver }

pub const max_stars = 3

pub type Stars = Int where 0 <= it <= max_stars

pub type Campaign {
  pub readonly level_index: Size,
  pub readonly deal_number: Int = 1,
  pub readonly solver: Solver,
  // This level's latest deals, ending with the one that's being played.
  recent_deals: List<Puzzle>,
  // The best for each level, from any of its deals.
  pub readonly stars: List<Stars>,
  // Each level's index and deal number for which the player has asked for a hint.
  pub readonly hinted: Set<(Int, Int)> = Set(),
}
  claim @level_index < levels.size and @solver == solver_for(levels[@level_index])
  // Any five deals in a row start from five different stacks.
  claim @deal_number >= 1 and @recent_deals.size == min(@deal_number, 5)
  claim are_all_different(@recent_deals)
  claim every method except [change_level, deal_again] { @recent_deals == old @recent_deals }
  claim every puzzle in @recent_deals { is_deal_of(levels[@level_index], @solver, puzzle) }
  // So the level and the deal's number decide the puzzle, whatever the player did before.
  claim @recent_deals == deals_up_to(levels[@level_index], @deal_number)
  // No star is ever taken away, and no hint is forgotten.
  claim @stars.size == levels.size
  claim every method except [record_solution] { @stars == old @stars }
  claim every method { @hinted.has_all(old @hinted) }

// The latest deals for a player who does nothing but deal this level again.
spec fn deals_up_to(level: Level, number: Int) -> [Puzzle] {
  if number <= 0 { return [] }
  earlier = deals_up_to(level, number - 1).last_items(4)
  puzzle = fresh_deal(level, number, earlier) else return []
  earlier + [puzzle]
}

fn fresh_deal(level: Level, number: Int, earlier: [Puzzle]) -> Puzzle? {
  level.deal(solver_for(level), number, earlier)
}

pub fn Campaign.new() -> Campaign {
  solver = solver_for(levels[0])
  first = levels[0].deal(solver, 1)
  Campaign { level_index: 0, solver, recent_deals: [first], stars: List.filled(levels.size, 0) }
}

fn solver_for(level: Level) -> Solver { Solver(level.target, level.size) }

pub fn Campaign.level(self) -> read Level { levels[@level_index] }

pub fn Campaign.puzzle(self) -> read Puzzle { @recent_deals[@recent_deals.size - 1] }

// The first level comes after the last.
pub fn Campaign.change_level(edit self, by: Int) {
  claim @level_index == (old @level_index + by).floor_mod(levels.size) and @deal_number == 1

  @level_index = (@level_index + by).floor_mod(levels.size)
  level = levels[@level_index]
  @solver = solver_for(level)
  @recent_deals = [level.deal(@solver, 1)]
  @deal_number = 1
}

pub fn Campaign.deal_again(edit self) {
  claim @level_index == old @level_index and @deal_number == old @deal_number + 1
  claim @recent_deals == (old @recent_deals).last_items(4) + [@puzzle()]

  earlier = @recent_deals.last_items(4)
  @recent_deals = earlier + [@level().deal(@solver, @deal_number + 1, earlier)]
  @deal_number += 1
}

pub fn Campaign.record_hint(edit self) {
  claim adds_only_this_hint(old self, self)

  @hinted.add((@level_index, @deal_number))
}

// The deal that was being played is now hinted, and every other deal is as it was.
pub spec fn adds_only_this_hint(before: Campaign, after: Campaign) -> Bool {
  every deal: (Int, Int) {
    after.hinted.has(deal)
      == (before.hinted.has(deal) or deal == (before.level_index, before.deal_number))
  }
}

pub fn Campaign.was_hinted(self) -> Bool { @hinted.has((@level_index, @deal_number)) }

// One star is for solving a puzzle, two are for meeting par and three are for a shortest solution.
pub fn Campaign.stars_for(self, moves: Size) -> Stars {
  spec is_unaided = not @hinted.has((@level_index, @deal_number))
  claim result >= 1
  claim (result >= 2) == (moves <= @puzzle().par() and is_unaided)
  claim (result == 3) == (moves <= @solver.fewest_moves(@puzzle().start()) and is_unaided)

  if @was_hinted() { return 1 }
  if moves <= @level().fewest_moves() { 3 } else if moves <= @level().par() { 2 } else { 1 }
}

pub fn Campaign.record_solution(edit self, moves: Size) {
  claim every index, count in @stars {
    count
      == if index == @level_index {
        max((old @stars)[index], @stars_for(moves))
      } else {
        (old @stars)[index]
      }
  }

  @stars[@level_index] = max(@stars[@level_index], @stars_for(moves))
}
