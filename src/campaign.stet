// Which puzzle the player is on, and how well they've done on each level since the program started.
import ./levels { Level, levels }
import ./puzzle { Puzzle }
import ./solver { Solver }

pub const max_stars = 3

pub type Stars = Int where 0 <= it <= max_stars

pub type Campaign {
  pub readonly level_index: Size,
  pub readonly deal_number: Int = 1,
  pub readonly solver: Solver,
  // The best for each level, from any of its deals.
  pub readonly stars: List<Stars>,
  // Each level's index and deal number for which the player has asked for a hint.
  hinted: Set<(Int, Int)> = Set(),
}

pub fn Campaign.new() -> Campaign {
  Campaign { level_index: 0, solver: solver_for(levels[0]), stars: List.filled(levels.size, 0) }
}

fn solver_for(level: Level) -> Solver { Solver(level.target, level.size) }

pub fn Campaign.level(self) -> read Level { levels[@level_index] }

pub fn Campaign.puzzle(self) -> Puzzle { @level().deal(@solver, @deal_number) }

// The first level comes after the last.
pub fn Campaign.change_level(edit self, by: Int) {
  @level_index = (@level_index + by).floor_mod(levels.size)
  @deal_number = 1
  @solver = solver_for(@level())
}

pub fn Campaign.deal_again(edit self) { @deal_number += 1 }

pub fn Campaign.record_hint(edit self) { @hinted.add((@level_index, @deal_number)) }

pub fn Campaign.was_hinted(self) -> Bool { @hinted.has((@level_index, @deal_number)) }

// One star is for solving a puzzle, two are for meeting par and three are for a shortest solution.
pub fn Campaign.stars_for(self, moves: Size) -> Stars {
  if @was_hinted() { return 1 }
  if moves <= @level().fewest_moves() { 3 } else if moves <= @level().par() { 2 } else { 1 }
}

pub fn Campaign.record_solution(edit self, moves: Size) {
  @stars[@level_index] = max(@stars[@level_index], @stars_for(moves))
}
