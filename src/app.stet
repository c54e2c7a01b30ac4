// The state of the interface, and what the player can do to it.
import ./attempt { Dropped }
import ./campaign { Campaign, all_as_dealt, keeps_hints }
import ./game { Game }
import ./glide { Glide }
import ./levels { levels }
import ./progress { Progress }
import ./stack { Lean, Move, Run, Stack }
import ./trail

pub type Hand =
  | empty
  // The run reaches from `anchor` to the cursor.
  | selecting(anchor: Size)
  // The run has been lifted out. The cursor is where its lowest layer would land.
  | carrying(Run)

pub type Page =
  | puzzle
  | help
  // `selected` is the index of the level that the player is pointing at.
  | list(selected: Size)

pub type App {
  pub readonly campaign: Campaign,
  pub readonly game: Game,
  // The layer that the player is pointing at.
  pub readonly cursor: Size = 1,
  pub readonly hand: Hand = :empty,
  // A hint, or why the last key did nothing.
  pub readonly notice: Text = "",
  pub readonly page: Page = :puzzle,
  pub readonly glide: Glide? = none,
}
  // The puzzle that's played is the one that the stars and the hints are for.
  claim @game.puzzle == @campaign.current.puzzle()
  // A new deal can only be taken back before its first move, so going back never loses one.
  claim if @campaign.current.dropped is not none { @game.move_count() == 0 }
  // The cursor and the hand stay on the stack's layers, and off the seed.
  claim 1 <= @cursor < @game.stack().size()
  claim if @hand is :selecting(anchor) { 1 <= anchor < @game.stack().size() }
  claim if @hand is :carrying(run) { Move.reinsert(run, @cursor).fits(@game.stack().size()) }
  claim if @page is :list(selected) { selected < levels.size }
  // Pointing, selecting, carrying and asking for a hint never move a layer or change the count.
  claim every method except [
    act,
    change_level,
    open_level,
    deal_again,
    slide,
    slide_toward,
    flip,
    drop,
    play,
    undo,
    restart,
  ] { @game == old @game }
  // Stars are only given for a stack that's solved, and for the count that solved it. They're
  // never taken away.
  claim every method {
    @campaign.stars == old @campaign.stars
      or (@game.is_solved()
        and @campaign.stars[@campaign.level_index] == @campaign.stars_for(@game.move_count()))
  }
  claim every method {
    every level, count in @campaign.stars { count >= (old @campaign.stars)[level] }
  }
  // A player who never asks for a hint is never held to one star for it.
  claim every method except [act, change_level, open_level, deal_again, undo, hint] {
    @campaign.current.is_hinted == old @campaign.current.is_hinted
  }
  // A hinted deal never comes back without its hint.
  claim every method except [act, change_level, open_level] {
    keeps_hints(old @campaign, @campaign)
  }
  // Only a counted move or a hint ends the chance to take back a deal.
  claim every method except [act, change_level, open_level, deal_again, undo, hint] {
    @campaign.current.dropped
      == if @game.move_count() == 0 { old @campaign.current.dropped } else { none }
  }
  // Nothing that's done on one level reaches another.
  claim every method except [act, change_level, open_level] {
    @campaign.left == old @campaign.left and @campaign.level_index == old @campaign.level_index
  }
  claim every method {
    if (old @campaign).is_as_dealt() { @campaign.is_as_dealt() }
  }

pub fn App.new() -> App {
  claim result.campaign.is_as_dealt()

  App.resume(Progress())
}

pub fn App.resume(progress: Progress) -> App {
  require progress.is_playable()

  claim has_resumed(progress, result)
  claim if all_as_dealt(progress.attempts) { result.campaign.is_as_dealt() }

  campaign = Campaign(progress)
  game = match progress.attempts[progress.level_index] {
    some(attempt) => attempt.game()
    none => Game(campaign.current.puzzle())
  }

  App { campaign, game }
}

// Every level is as it was left, except that one which is opened for the first time has its first
// deal. The cursor is on layer 1, with nothing in hand.
spec fn has_resumed(progress: Progress, app: App) -> Bool {
  (index, campaign) = (progress.level_index, app.campaign)
  if campaign.level_index != index or index >= progress.attempts.size { return false }
  is_as_left = match progress.attempts[index] {
    some(attempt) => campaign.attempt(app.game.played.moves) == attempt
    none => campaign.current.deal_number == 1
      and not campaign.current.is_hinted
      and campaign.current.dropped is none
      and is_at_start(app)
  }

  is_as_left
    and campaign.left == progress.attempts.with_item_at(index, none)
    and campaign.stars == progress.stars
    and app.cursor == 1
    and app.hand is :empty
}

// A run that's being carried is only a preview, so it's no part of this.
pub fn App.progress(self) -> Progress {
  claim never panics
  claim result.is_playable()
  claim result.level_index == @campaign.level_index and result.stars == @campaign.stars
  claim result.attempts.with_item_at(result.level_index, none) == @campaign.left
  claim if @campaign.is_as_dealt() { all_as_dealt(result.attempts) }

  @campaign.progress(@game.played.moves)
}

// Whatever the player did in between, a level that's as they left it has the same puzzle, the same
// stacks to undo through, and the same stars for any count.
pub proof fn coming_back_changes_nothing(before: App, later: Progress, after: App, count: Size) {
  require later.is_playable() and later.level_index == before.campaign.level_index
  require later.attempts[later.level_index] == before.progress().attempts[later.level_index]
  require has_resumed(later, after)

  claim after.game == before.game
    and after.campaign.current.dropped == before.campaign.current.dropped
  claim every number: Int {
    after.campaign.is_spent(number) == before.campaign.is_spent(number)
  }

  claim after.campaign.stars_for(count) == before.campaign.stars_for(count)

  trail.moves_decide_the_stacks(after.game.played, before.game.played)
}

// The first level comes after the last.
pub fn App.change_level(edit self, by: Int) {
  spec level_index = (old @campaign.level_index + by).floor_mod(levels.size)
  claim has_resumed(Progress { ..(old self).progress(), level_index }, self)

  @open_level((@campaign.level_index + by).floor_mod(levels.size))
}

pub fn App.open_level(edit self, level_index: Size) {
  require level_index < levels.size

  claim has_resumed(Progress { ..(old self).progress(), level_index }, self)

  self = App.resume(Progress { ..@progress(), level_index })
}

pub fn App.deal_again(edit self) {
  claim is_at_start(self) and not @campaign.current.is_hinted
  claim @campaign.current.deal_number == old @campaign.current.deal_number + 1
  claim @campaign.stars == old @campaign.stars
  claim @campaign.current.dropped == ((old @campaign.current.dropped) else (old self).as_dropped())

  way_back = @campaign.deal_again(@game.played.moves)
  (@game, @cursor, @hand) = (Game(@campaign.current.puzzle()), 1, :empty)
  @notice = "Press u to go back to deal {way_back}."
}

spec fn App.as_dropped(self) -> Dropped { @campaign.attempt(@game.played.moves).as_dropped() }

// Whatever the player did in between, an attempt that's returned to is the one that was dropped. It
// has the same puzzle, stacks to undo through and stars for any count, and the same deals follow
// it.
pub proof fn going_back_changes_nothing(before: App, after: App, count: Size) {
  require after.campaign.level_index == before.campaign.level_index
  require after.as_dropped() == before.as_dropped()

  claim after.game == before.game
  claim after.campaign.current.deal_number == before.campaign.current.deal_number
  claim after.campaign.current.recent_deals == before.campaign.current.recent_deals
  claim after.campaign.current.is_hinted == before.campaign.current.is_hinted
  claim after.campaign.stars_for(count) == before.campaign.stars_for(count)

  trail.moves_decide_the_stacks(after.game.played, before.game.played)
}

spec fn is_at_start(app: App) -> Bool {
  app.hand is :empty and app.game.played.stacks == [app.game.puzzle.start()]
}

pub fn App.open_help(edit self) { @page = :help }

pub fn App.open_list(edit self) {
  claim self == App { ..old self, page: :list(@campaign.level_index) }

  @page = :list(@campaign.level_index)
}

// The pointer stops at the first level and at the last.
pub fn App.move_in_list(edit self, rows: Int) {
  claim self == App { ..old self, page: @page }

  if @page is :list(selected) { @page = :list((selected + rows).clamp(0, levels.size - 1)) }
}

pub fn App.close_page(edit self) {
  claim self == App { ..old self, page: :puzzle }

  @page = :puzzle
}

// Does what a key asks. A notice lasts until then.
pub fn App.act(edit self, action: fn(edit App)) {
  (from, puzzle) = (@shown_stack(), copy @game.puzzle)
  @notice.clear()
  action(edit self)
  if @game.puzzle != puzzle {
    @glide = none
  } else if @shown_stack() != from {
    @glide = Glide(from)
  }
}

pub fn App.advance_glide(edit self) { @glide = @glide?.next() }

// The layers that a move would work on.
pub fn App.run(self) -> Run {
  match @hand {
    :empty => Run { low: @cursor, high: @cursor }
    :selecting(anchor) => Run { low: min(anchor, @cursor), high: max(anchor, @cursor) }
    :carrying(run) => run.moved_to(@cursor)
  }
}

// While a run is carried, the player sees what dropping it would make.
pub fn App.shown_stack(self) -> Stack {
  if @hand is :carrying(run) { @game.stack().after(:reinsert(run, @cursor)) } else { @game.stack() }
}

// The cursor stops above the seed, and where it or the run that it carries reaches the top.
pub fn App.move_cursor(edit self, layers: Int) {
  height = if @hand is :carrying(run) { run.size() } else { 1 }
  @cursor = (@cursor + layers).clamp(1, @game.stack().size() - height)
}

pub fn App.toggle_selection(edit self) {
  @hand = if @hand is :empty { :selecting(@cursor) } else { :empty }
}

pub fn App.let_go(edit self) {
  if @hand is :carrying(run) { @cursor = run.low }
  @hand = :empty
}

pub fn App.slide(edit self) {
  claim never panics
  claim made(:slide((old self).run().low), old self, self)

  @play(:slide(@run().low))
}

pub fn App.slide_toward(edit self, lean: Lean) {
  spec low = (old self).run().low
  claim never panics
  claim @game.stack().lean(low) == lean
  claim @game == old @game or made(:slide(low), old self, self)

  layer = @run().low
  if @game.stack().lean(layer) == lean {
    @notice = "Layer {layer} already leans {lean.name}. It can only slide the other way."
  } else {
    @slide()
  }
}

pub fn App.flip(edit self) {
  claim never panics
  claim made(:flip((old self).run()), old self, self)

  if @run().size() == 1 {
    @notice = "A flip takes two layers or more. Select them with Space and the arrows."
  } else {
    @play(:flip(@run()))
  }
}

pub fn App.lift(edit self) {
  run = @run()
  (@hand, @cursor) = (:carrying(run), run.low)
}

pub fn App.drop(edit self) {
  claim never panics
  claim @game.stack() == (old self).shown_stack()
  claim if old @hand is :carrying(run) { made(:reinsert(run, old @cursor), old self, self) }

  if @hand is :carrying(run) { @play(:reinsert(run, @cursor)) }
}

// The move was made, and no other. If it changed the stack, it was counted once, and if it solved
// the puzzle, the player has the stars for that.
spec fn made(move: Move, before: App, after: App) -> Bool {
  (game, campaign) = (after.game, after.campaign)
  next = before.game.stack().after(move)
  if game.puzzle != before.game.puzzle or game.stack() != next { return false }
  if next == before.game.stack() { return game.played.stacks == before.game.played.stacks }
  has_stars = campaign.stars[campaign.level_index] >= campaign.stars_for(game.move_count())
  game.played.stacks == before.game.played.stacks + [next] and (has_stars or not game.is_solved())
}

fn App.play(edit self, move: Move) {
  claim made(move, old self, self)

  @hand = :empty
  if @game.play(move) {
    @campaign.record_move()
  } else {
    @notice = "That changes nothing, so it isn't counted."
  }

  if @game.is_solved() { @campaign.record_solution(@game.move_count()) }
}

// Points at the next move of a shortest solution from here, and leaves it for the player to make.
pub fn App.hint(edit self) {
  claim @campaign.current.is_hinted and @campaign.current.dropped is none

  stack = @game.stack()
  move = @campaign.solver.best_move(stack) else panic("hints are only for unsolved stacks")
  @campaign.record_hint()
  (@hand, @cursor) = match move {
    :slide(layer) => (Hand.empty, layer)
    :flip(run) | :reinsert(run, _) => (Hand.selecting(run.high), run.low)
  }

  remaining = @campaign.solver.fewest_moves(stack).with_noun("move", "moves")
  @notice = "{remaining} to go. {advice(move)}"
}

fn advice(move: Move) -> Text {
  match move {
    :slide(_) => "Slide this layer with s."
    :flip(_) => "Flip this run with f."
    :reinsert(run, to) => {
      direction = if to > run.low { "up" } else { "down" }
      "Lift this run with r, carry it {direction} {(to - run.low).abs()} and drop it."
    }
  }
}

// Takes back a new deal if that can still be done, and otherwise the last move.
pub fn App.undo(edit self) {
  claim never panics
  claim @hand is :empty
    and @campaign.current.dropped is none
    and @campaign.stars == old @campaign.stars
  claim if old @campaign.current.dropped is some(dropped) {
    @as_dropped() == dropped and @cursor == 1
  }

  claim if old @campaign.current.dropped is none {
    @campaign == old @campaign
      and @game.played.stacks == (old @game.played.stacks)[..max((old @game).move_count(), 1)]
  }

  @let_go()
  if @campaign.take_back_deal() is some(moves) {
    (@game, @cursor) = (Game.replayed(@campaign.current.puzzle(), moves), 1)
  } else if not @game.undo() {
    @notice = "There's no move to take back."
  }
}

pub fn App.restart(edit self) {
  claim is_at_start(self) and @game.puzzle == old @game.puzzle

  @let_go()
  @game = Game(@game.puzzle)
}
