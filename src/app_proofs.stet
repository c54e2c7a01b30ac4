// The terms that App's claims use, and the proofs that span several actions. None of this runs.
part of app

// Nothing is in hand, and no move is counted.
spec fn is_at_start(app: App) -> Bool {
  app.hand is :empty and app.game.played.stacks == [app.game.puzzle.start()]
}

// The move was made, and no other. If it changed the stack, it was counted once, and if it solved
// the puzzle, the player has the stars for that.
spec fn made(move: Move, before: App, after: App) -> Bool {
  (game, campaign) = (after.game, after.campaign)
  next = before.game.stack().after(move)
  if game.puzzle != before.game.puzzle or game.stack() != next { return false }
  if next == before.game.stack() { return game.played.stacks == before.game.played.stacks }
  has_stars = campaign.stars[campaign.level_index] >= campaign.stars_for(game.move_count())
  game.played.stacks == before.game.played.stacks + [next] and (has_stars or not game.is_solved())
}

// Every level is as it was left, except that one which is opened for the first time has its first
// deal. The cursor is on layer 1, with nothing in hand.
spec fn has_resumed(progress: Progress, app: App) -> Bool {
  (index, campaign) = (progress.level_index, app.campaign)
  if campaign.level_index != index or index >= progress.attempts.size { return false }
  is_as_left = match progress.attempts[index] {
    some(attempt) => campaign.attempt(app.game.played.moves) == attempt
    none => campaign.current.deal_number == 1
      and not campaign.current.is_hinted
      and campaign.current.dropped is none
      and is_at_start(app)
  }

  is_as_left
    and campaign.left == progress.attempts.with_item_at(index, none)
    and campaign.stars == progress.stars
    and app.cursor == 1
    and app.hand is :empty
}

// Whatever the player did in between, a level that's as they left it has the same puzzle, the same
// stacks to undo through, and the same stars for any count.
pub proof fn coming_back_changes_nothing(before: App, later: Progress, after: App, count: Size) {
  require later.is_playable() and later.level_index == before.campaign.level_index
  require later.attempts[later.level_index] == before.progress().attempts[later.level_index]
  require has_resumed(later, after)

  claim after.game == before.game
    and after.campaign.current.dropped == before.campaign.current.dropped
  claim every number: Int {
    after.campaign.is_spent(number) == before.campaign.is_spent(number)
  }

  claim after.campaign.stars_for(count) == before.campaign.stars_for(count)

  trail.moves_decide_the_stacks(after.game.played, before.game.played)
}

spec fn App.as_dropped(self) -> Dropped { @campaign.attempt(@game.played.moves).as_dropped() }

// Whatever the player did in between, an attempt that's returned to is the one that was dropped. It
// has the same puzzle, stacks to undo through and stars for any count, and the same deals follow
// it.
pub proof fn going_back_changes_nothing(before: App, after: App, count: Size) {
  require after.campaign.level_index == before.campaign.level_index
  require after.as_dropped() == before.as_dropped()

  claim after.game == before.game
  claim after.campaign.current.deal_number == before.campaign.current.deal_number
  claim after.campaign.current.recent_deals == before.campaign.current.recent_deals
  claim after.campaign.current.is_hinted == before.campaign.current.is_hinted
  claim after.campaign.stars_for(count) == before.campaign.stars_for(count)

  trail.moves_decide_the_stacks(after.game.played, before.game.played)
}
