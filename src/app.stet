// The state of the interface, and what the player can do to it.
import ./crystal { Crystal }
import ./game { Game }
import ./puzzle { Puzzle }
import ./stack { Lean, Move }
import ./trail { Trail }

pub type App {
  pub readonly game: Game,
  // The layer that the player is pointing at.
  pub readonly cursor: Size = 1,
  // Says why the last key did nothing.
  pub readonly notice: Text = "",
}

pub fn App.new() -> App {
  target = Crystal("3C", "ABC")
  var scramble = Trail(target.grow(8))
  scramble.push(:slide(4))
  App { game: Game(Puzzle(target, scramble)) }
}

pub fn App.clear_notice(edit self) { @notice.clear() }

// The cursor stops at the top, and above the seed.
pub fn App.move_cursor(edit self, layers: Int) {
  @cursor = (@cursor + layers).clamp(1, @game.stack().size() - 1)
}

pub fn App.slide(edit self) { @play(:slide(@cursor)) }

pub fn App.slide_toward(edit self, lean: Lean) {
  if @game.stack().lean(@cursor) == lean {
    @notice = "Layer {@cursor} already leans {lean.name}. It can only slide the other way."
  } else {
    @slide()
  }
}

fn App.play(edit self, move: Move) {
  if not @game.play(move) { @notice = "That changes nothing, so it isn't counted." }
}

pub fn App.undo(edit self) {
  if not @game.undo() { @notice = "There's no move to take back." }
}

pub fn App.restart(edit self) { @game = Game(@game.puzzle) }
