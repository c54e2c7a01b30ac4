// Loads the save, and keeps it up to date as the game is played.
import io
import ./app { App }
import ./progress { Progress }
import ./save_file { SaveFile }
import ./save_format

pub type Saver {
  // There's none if the player has no home folder.
  file: SaveFile?,
  // This only decides when to try again. Whether the file may be replaced is up to the SaveFile.
  last_tried: Progress? = none,
  // Why the latest try failed.
  pub readonly failure: io.Error? = none,
}

// What a game first writes to an empty save.
const new_game = save_format.encode(App.new().progress())

// Why the game won't start on a file.
pub data Refusal { line: LogLine }

// Returns the progress to start from. With no path, the game is played without saving.
pub fn Saver.open(path: Path?) -> (Saver, Progress) fails Refusal {
  named = path else return (Saver { file: none }, Progress())
  (file, contents) = SaveFile.open(named, new_game) catch e {
    if e.reason is :busy { fail Refusal { line: "{named} is in use by another game" } }
    fail Refusal { line: "can't read the save: {e}" }
  }

  progress = save_format.decode(contents)
    else fail Refusal { line: "{named} is damaged, or isn't a save" }
  (Saver { file }, progress)
}

// Tries once for each change. The first call always writes, to find out whether saving works.
pub fn Saver.keep(edit self, progress: Progress) {
  if @last_tried != progress { @save(progress) }
}

// Afterward the file holds `progress`, or `failure` says why it doesn't.
pub fn Saver.finish(edit self, progress: Progress) {
  if @last_tried == progress and @is_still_saved() { return }
  @save(progress)

  // The file may have been changed while that save waited for its last sync.
  if @failure is none and not @is_still_saved() { @save(progress) }
}

fn Saver.is_still_saved(self) -> Bool {
  @failure is none and @file is some(file) and file.is_intact()
}

fn Saver.save(edit self, progress: Progress) {
  @last_tried = progress
  {
    edit file = @file else fail io.Error { path: "$HOME", reason: :missing }
    file.write(save_format.encode(progress))
    @failure = none
  } catch e {
    @failure = e
  }
}
