// Which file the game saves in.
import settings

// `chosen` is the file that `--save` names. Returns none if the player has no home folder.
pub fn find(take chosen: Path?) -> Path? {
  chosen else in_xdg_folder() else settings.path("HOME/.local/state/stacking-faults/progress")
}

// The XDG standard says that a relative folder counts as unset.
fn in_xdg_folder() -> Path? {
  folder = try settings.text("XDG_STATE_HOME")
  if folder.starts_with("/") {
    settings.path("XDG_STATE_HOME/stacking-faults/progress")
  } else {
    none
  }
}
