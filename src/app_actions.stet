// What the player can do to a puzzle: point, select, move, take a hint, undo and deal again.
part of app

// The cursor stops above the seed, and where it or the run that it carries reaches the top.
pub fn App.move_cursor(edit self, layers: Int) {
  height = if @hand is :carrying(run) { run.size() } else { 1 }
  @cursor = (@cursor + layers).clamp(1, @game.stack().size() - height)
}

pub fn App.toggle_selection(edit self) {
  @hand = if @hand is :empty { :selecting(@cursor) } else { :empty }
}

pub fn App.let_go(edit self) {
  if @hand is :carrying(run) { @cursor = run.low }
  @hand = :empty
}

pub fn App.slide(edit self) {
  claim never panics
  claim made(:slide((old self).run().low), old self, self)

  @play(:slide(@run().low))
}

pub fn App.slide_toward(edit self, lean: Lean) {
  spec low = (old self).run().low
  claim never panics
  claim @game.stack().lean(low) == lean
  claim @game == old @game or made(:slide(low), old self, self)

  layer = @run().low
  if @game.stack().lean(layer) == lean {
    @notice = "Layer {layer} already leans {lean.name}. It can only slide the other way."
  } else {
    @slide()
  }
}

pub fn App.flip(edit self) {
  claim never panics
  claim made(:flip((old self).run()), old self, self)

  if @run().size() == 1 {
    @notice = "A flip takes two layers or more. Select them with Space and the arrows."
  } else {
    @play(:flip(@run()))
  }
}

pub fn App.lift(edit self) {
  run = @run()
  (@hand, @cursor) = (:carrying(run), run.low)
}

pub fn App.drop(edit self) {
  claim never panics
  claim @game.stack() == (old self).shown_stack()
  claim if old @hand is :carrying(run) { made(:reinsert(run, old @cursor), old self, self) }

  if @hand is :carrying(run) { @play(:reinsert(run, @cursor)) }
}

fn App.play(edit self, move: Move) {
  claim made(move, old self, self)

  @hand = :empty
  if @game.play(move) {
    @campaign.record_move()
  } else {
    @notice = "That changes nothing, so it isn't counted."
  }

  if @game.is_solved() { @campaign.record_solution(@game.move_count()) }
}

// Points at the next move of a shortest solution from here, and leaves it for the player to make.
pub fn App.hint(edit self) {
  claim @campaign.current.is_hinted and @campaign.current.dropped is none

  stack = @game.stack()
  move = @campaign.solver.best_move(stack) else panic("hints are only for unsolved stacks")
  @campaign.record_hint()
  (@hand, @cursor) = match move {
    :slide(layer) => (Hand.empty, layer)
    :flip(run) | :reinsert(run, _) => (Hand.selecting(run.high), run.low)
  }

  @notice = hint_text(move, @campaign.solver.fewest_moves(stack))
}

// Takes back a new deal if that can still be done, and otherwise the last move.
pub fn App.undo(edit self) {
  claim never panics
  claim @hand is :empty
    and @campaign.current.dropped is none
    and @campaign.stars == old @campaign.stars
  claim if old @campaign.current.dropped is some(dropped) {
    @as_dropped() == dropped and @cursor == 1
  }

  claim if old @campaign.current.dropped is none {
    @campaign == old @campaign
      and @game.played.stacks == (old @game.played.stacks)[..max((old @game).move_count(), 1)]
  }

  @let_go()
  if @campaign.take_back_deal() is some(moves) {
    (@game, @cursor) = (Game.replayed(@campaign.current.puzzle(), moves), 1)
  } else if not @game.undo() {
    @notice = "There's no move to take back."
  }
}

pub fn App.restart(edit self) {
  claim is_at_start(self) and @game.puzzle == old @game.puzzle

  @let_go()
  @game = Game(@game.puzzle)
}

pub fn App.deal_again(edit self) {
  claim is_at_start(self) and not @campaign.current.is_hinted
  claim @campaign.current.deal_number == old @campaign.current.deal_number + 1
  claim @campaign.stars == old @campaign.stars
  claim @campaign.current.dropped == ((old @campaign.current.dropped) else (old self).as_dropped())

  way_back = @campaign.deal_again(@game.played.moves)
  (@game, @cursor, @hand) = (Game(@campaign.current.puzzle()), 1, :empty)
  @notice = "Press u to go back to deal {way_back}."
}
