// Keeps the save up to date as the game is played.
import io
import ./progress { Progress }
import ./save_file { SaveFile }
import ./save_format

pub type Saver {
  // There's none if the player has no home folder.
  file: SaveFile?,
  last_tried: Progress? = none,
  // Why the latest try failed.
  pub readonly failure: io.Error? = none,
}

pub fn Saver.new(take file: SaveFile?, start: Progress) -> Saver {
  var saver = Saver { file }
  if edit saver.file is some(opened) { opened.assume_if_empty(save_format.encode(start)) }
  saver
}

// Tries once for each change. The first call always writes, to find out whether saving works.
pub fn Saver.keep(edit self, progress: Progress) {
  if @last_tried != progress { @save(progress) }
}

// Afterward the file holds `progress`, or `failure` says why it doesn't.
pub fn Saver.finish(edit self, progress: Progress) {
  if @last_tried == progress and @is_still_saved() { return }
  @save(progress)

  // The file may have been changed while that save waited for its last sync.
  if @failure is none and not @is_still_saved() { @save(progress) }
}

fn Saver.is_still_saved(self) -> Bool {
  @failure is none and @file is some(file) and file.is_intact()
}

fn Saver.save(edit self, progress: Progress) {
  @last_tried = progress
  {
    edit file = @file else fail io.Error { path: "$HOME", reason: :missing }
    file.write(save_format.encode(progress))
    @failure = none
  } catch e {
    @failure = e
  }
}
