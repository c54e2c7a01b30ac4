// All that the player has done, and the level that they're on.
import bytes { Bytes }
import ./attempt { Attempt }
import ./levels { levels }

pub const max_stars = 3

pub type Stars = Int where 0 <= it <= max_stars

pub data Progress {
  level_index: Size,
  // A level has none until it's first opened.
  attempts: List<Attempt?>,
  stars: List<Stars>,
}

pub Progress is Bytes { is_saved = true }

pub fn Progress.new() -> Progress {
  Progress {
    level_index: 0,
    attempts: List.filled(levels.size, none),
    stars: List.filled(levels.size, 0),
  }
}

pub fn Progress.is_playable(self) -> Bool {
  if @attempts.size != levels.size or @stars.size != levels.size { return false }
  for index, level in levels {
    if @attempts[index] is some(attempt) and not attempt.fits(level) { return false }
  }

  @level_index < levels.size
}
