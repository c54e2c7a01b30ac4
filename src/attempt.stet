// All that a level remembers while the player is somewhere else.
import ./game { Game }
import ./levels { Level }
import ./puzzle { Puzzle }
import ./stack { Move }

pub data Attempt {
  deal_number: Int,
  // The latest deals, ending with the one that's being played. Each depends on the four before it,
  // so without these a level would have to deal them all again from the first.
  recent_deals: List<Puzzle>,
  moves: List<Move>,
  is_hinted: Bool,
} where deal_number >= 1 and recent_deals.size == min(deal_number, 5)

pub fn Attempt.puzzle(self) -> read Puzzle { @recent_deals[@recent_deals.size - 1] }

pub fn Attempt.game(self) -> Game { Game.replayed(@puzzle(), @moves) }

pub fn Attempt.fits(self, level: Level) -> Bool {
  @recent_deals.all(puzzle => level.has_shape_of(puzzle))
    and @moves.all(move => move.fits(level.size))
}
