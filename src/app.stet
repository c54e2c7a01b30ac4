// The state of the interface, the rules that it keeps, and going between levels and pages.
part app_actions, app_proofs

import ./attempt { Dropped }
import ./campaign { Campaign, all_as_dealt, keeps_hints }
import ./game { Game }
import ./glide { Glide }
import ./hint_text { hint_text }
import ./levels { levels }
import ./progress { Progress }
import ./stack { Lean, Move, Run, Stack }
import ./trail

pub type Hand =
  | empty
  // The run reaches from `anchor` to the cursor.
  | selecting(anchor: Size)
  // The run has been lifted out. The cursor is where its lowest layer would land.
  | carrying(Run)

pub type Page =
  | puzzle
  | help
  // `selected` is the index of the level that the player is pointing at.
  | list(selected: Size)

pub type App {
  pub readonly campaign: Campaign,
  pub readonly game: Game,
  // The layer that the player is pointing at.
  pub readonly cursor: Size = 1,
  pub readonly hand: Hand = :empty,
  // A hint, or why the last key did nothing.
  pub readonly notice: Text = "",
  pub readonly page: Page = :puzzle,
  pub readonly glide: Glide? = none,
}
  // The puzzle that's played is the one that the stars and the hints are for.
  claim @game.puzzle == @campaign.current.puzzle()
  // A new deal can only be taken back before its first move, so going back never loses one.
  claim if @campaign.current.dropped is not none { @game.move_count() == 0 }
  // The cursor and the hand stay on the stack's layers, and off the seed.
  claim 1 <= @cursor < @game.stack().size()
  claim if @hand is :selecting(anchor) { 1 <= anchor < @game.stack().size() }
  claim if @hand is :carrying(run) { Move.reinsert(run, @cursor).fits(@game.stack().size()) }
  claim if @page is :list(selected) { selected < levels.size }
  // Stars are only given for a stack that's solved, and for the count that solved it. They're
  // never taken away.
  claim every method {
    @campaign.stars == old @campaign.stars
      or (@game.is_solved()
        and @campaign.stars[@campaign.level_index] == @campaign.stars_for(@game.move_count()))
  }
  claim every method {
    every level, count in @campaign.stars { count >= (old @campaign.stars)[level] }
  }
  // The rules on dealing go on holding, from `App.new`.
  claim every method {
    if (old @campaign).is_as_dealt() { @campaign.is_as_dealt() }
  }
  // The last three claims say what stays as it was: the other levels, the deal and the stack. Each
  // leaves out the methods that are meant to change that, and `act`, which runs any of them.
  //
  // Nothing that's done on one level reaches another, and a hinted deal never comes back without
  // its hint.
  claim every method except [act, change_level, open_level] {
    @campaign.left == old @campaign.left
      and @campaign.level_index == old @campaign.level_index
      and keeps_hints(old @campaign, @campaign)
  }
  // A player who never asks for a hint is never held to one star for it, and only a counted move or
  // a hint ends the chance to take back a deal.
  claim every method except [act, change_level, open_level, deal_again, undo, hint] {
    @campaign.current.is_hinted == old @campaign.current.is_hinted
      and @campaign.current.dropped
        == if @game.move_count() == 0 { old @campaign.current.dropped } else { none }
  }
  // Pointing, selecting, carrying and asking for a hint never move a layer or change the count.
  claim every method except [
    act,
    change_level,
    open_level,
    deal_again,
    slide,
    slide_toward,
    flip,
    drop,
    play,
    undo,
    restart,
  ] { @game == old @game }

// A new game, as a missing or empty save opens. The proofs on dealing start here: this claim is
// their first step, and every method, saving and resuming each keep it true.
pub fn App.new() -> App {
  claim result.campaign.is_as_dealt()

  App.resume(Progress())
}

pub fn App.resume(progress: Progress) -> App {
  require progress.is_playable()

  claim has_resumed(progress, result)
  claim if all_as_dealt(progress.attempts) { result.campaign.is_as_dealt() }

  campaign = Campaign(progress)
  game = match progress.attempts[progress.level_index] {
    some(attempt) => attempt.game()
    none => Game(campaign.current.puzzle())
  }

  App { campaign, game }
}

// A run that's being carried is only a preview, so it's no part of this.
pub fn App.progress(self) -> Progress {
  claim never panics
  claim result.is_playable()
  claim result.level_index == @campaign.level_index and result.stars == @campaign.stars
  claim result.attempts.with_item_at(result.level_index, none) == @campaign.left
  claim if @campaign.is_as_dealt() { all_as_dealt(result.attempts) }

  @campaign.progress(@game.played.moves)
}

// The layers that a move would work on.
pub fn App.run(self) -> Run {
  match @hand {
    :empty => Run { low: @cursor, high: @cursor }
    :selecting(anchor) => Run { low: min(anchor, @cursor), high: max(anchor, @cursor) }
    :carrying(run) => run.moved_to(@cursor)
  }
}

// While a run is carried, the player sees what dropping it would make.
pub fn App.shown_stack(self) -> Stack {
  if @hand is :carrying(run) { @game.stack().after(:reinsert(run, @cursor)) } else { @game.stack() }
}

// Does what a key asks, which ends any notice, and starts a glide if the layers have moved.
pub fn App.act(edit self, action: fn(edit App)) {
  (from, puzzle) = (@shown_stack(), copy @game.puzzle)
  @notice.clear()
  action(edit self)
  if @game.puzzle != puzzle {
    @glide = none
  } else if @shown_stack() != from {
    @glide = Glide(from)
  }
}

pub fn App.advance_glide(edit self) { @glide = @glide?.next() }

// The first level comes after the last.
pub fn App.change_level(edit self, by: Int) {
  spec level_index = (old @campaign.level_index + by).floor_mod(levels.size)
  claim has_resumed(Progress { ..(old self).progress(), level_index }, self)

  @open_level((@campaign.level_index + by).floor_mod(levels.size))
}

pub fn App.open_level(edit self, level_index: Size) {
  require level_index < levels.size

  claim has_resumed(Progress { ..(old self).progress(), level_index }, self)

  self = App.resume(Progress { ..@progress(), level_index })
}

pub fn App.open_help(edit self) { @page = :help }

pub fn App.open_list(edit self) {
  claim self == App { ..old self, page: :list(@campaign.level_index) }

  @page = :list(@campaign.level_index)
}

// The pointer stops at the first level and at the last.
pub fn App.move_in_list(edit self, rows: Int) {
  claim self == App { ..old self, page: @page }

  if @page is :list(selected) { @page = :list((selected + rows).clamp(0, levels.size - 1)) }
}

pub fn App.close_page(edit self) {
  claim self == App { ..old self, page: :puzzle }

  @page = :puzzle
}
