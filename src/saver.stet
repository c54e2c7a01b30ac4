// Keeps the save up to date as the game is played.
import io
import ./progress { Progress }
import ./save_file { SaveFile }
import ./save_format

pub type Saver {
  // There's none if the player has no home folder.
  file: SaveFile?,
  // What the game started from, until a save works.
  last_saved: List<u8>,
  last_tried: Progress? = none,
  // Why the latest try failed.
  pub readonly failure: io.Error? = none,
}

// `contents` is what the file held. An earlier version wrote the same progress as other bytes.
pub fn Saver.new(take file: SaveFile?, take contents: List<u8>, start: Progress) -> Saver {
  Saver { file, last_saved: if contents.is_empty() { save_format.encode(start) } else { contents } }
}

// Tries once for each change. The first call always writes, to find out whether saving works.
pub fn Saver.keep(edit self, progress: Progress) {
  if @last_tried != progress { @save(progress) }
}

pub fn Saver.finish(edit self, progress: Progress) {
  if @last_tried != progress or @failure is not none { @save(progress) }
}

fn Saver.save(edit self, progress: Progress) {
  @last_tried = progress
  contents = save_format.encode(progress)
  {
    edit file = @file else fail io.Error { path: "$HOME", reason: :missing }
    file.write(contents, @last_saved)
    (@last_saved, @failure) = (contents, none)
  } catch e {
    @failure = e
  }
}
