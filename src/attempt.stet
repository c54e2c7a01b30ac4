// The player's attempt at a deal, which is all that a level remembers.
import ./game { Game }
import ./levels { Level, distinct_deals }
import ./puzzle { Puzzle }
import ./stack { Move }

// A save has these fields side by side, by name, so regrouping or renaming them changes its bytes.
pub data Attempt {
  deal_number: Int,
  // The latest deals, ending with the one that's being played. Each depends on those before it,
  // so without these a level would have to deal them all again from the first.
  recent_deals: List<Puzzle>,
  moves: List<Move>,
  is_hinted: Bool,
  // What `u` goes back to, until a move is counted or a hint is taken in this deal.
  dropped: Dropped? = none,
} where has_recent_deals(deal_number, recent_deals.size)

// An attempt that a new deal dropped. Several deals in a row count as one, so it holds no other.
//
// It's a type of its own because a save has just these four fields for it, where an Attempt would
// be written with five. `as_dropped` and `restored` are the only code that converts between them.
pub data Dropped {
  deal_number: Int,
  recent_deals: List<Puzzle>,
  moves: List<Move>,
  is_hinted: Bool,
} where has_recent_deals(deal_number, recent_deals.size)

fn has_recent_deals(deal_number: Int, count: Size) -> Bool {
  deal_number >= 1 and count == min(deal_number, distinct_deals)
}

pub fn Attempt.as_dropped(take self) -> Dropped {
  Attempt { deal_number, recent_deals, moves, is_hinted, .. } = take self
  Dropped { deal_number, recent_deals, moves, is_hinted }
}

pub fn Dropped.restored(take self) -> Attempt {
  Dropped { deal_number, recent_deals, moves, is_hinted } = take self
  Attempt { deal_number, recent_deals, moves, is_hinted }
}

pub fn Attempt.puzzle(self) -> read Puzzle { @recent_deals[@recent_deals.size - 1] }

pub fn Attempt.game(self) -> Game { Game.replayed(@puzzle(), @moves) }

pub fn Attempt.fits(self, level: Level) -> Bool {
  if not all_fit(@recent_deals, @moves, level) { return false }
  dropped = @dropped else return true
  dropped.fits(level)
    and dropped.deal_number < @deal_number
    and @moves.is_empty()
    and not @is_hinted
}

pub fn Dropped.fits(self, level: Level) -> Bool { all_fit(@recent_deals, @moves, level) }

fn all_fit(deals: [Puzzle], moves: [Move], level: Level) -> Bool {
  deals.all(puzzle => level.has_shape_of(puzzle)) and moves.all(move => move.fits(level.size))
}
