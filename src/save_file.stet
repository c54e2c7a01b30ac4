// The file that holds a save, which only one game may have at a time.
//
// The lock is on the file itself. So it holds however the file is named, even in a folder that
// can't be written, and nothing has to be made beside it.
import file_details
import io
import system { Disk }

// This is about a million slides, which take nearly a gigabyte to play from.
const max_bytes = 4 << 20

pub type SaveFile {
  path: Path,
  // It's locked. There's none until the file can be created.
  held: io.File?,
  // What this game last saved, or until then what it started from.
  last: List<u8>,
}

// Returns what the file holds. Fails with :busy if another game has it.
pub fn SaveFile.open(path: Path) -> (SaveFile, List<u8>) fails io.Error {
  create_if_missing(path) catch _ {}  // Each write tries again, and reports why it can't.
  if io.stat(path) is none { return (SaveFile { path, held: none, last: [] }, []) }
  file = open_locked(path)
  contents = file.read_all(max_bytes)
  (SaveFile { path, held: file, last: contents }, contents)
}

// Another game that starts on an empty save fills it with `new_game`, which is nobody's progress.
pub fn SaveFile.assume_if_empty(edit self, take new_game: List<u8>) {
  if @last.is_empty() { @last = new_game }
}

// Whether the file can be seen to hold what this game last saved.
pub fn SaveFile.is_intact(self) -> Bool {
  // The size comes first, since reading a pipe that was put there would wait forever.
  (io.stat(@path)?.size == @last.size and io.read(@path, max_bytes) == @last) catch _ { false }
}

// After a crash, the file has all of `contents`, or is as it was. Fails with :changed if something
// else has been put in it.
pub fn SaveFile.write(edit self, contents: [u8]) fails io.Error {
  if contents.size > max_bytes { fail io.error(@path, :too_large) }
  @reclaim()
  @replace(contents)
}

// Holds the file that has the save's name now, if nothing would be lost by replacing it.
fn SaveFile.reclaim(edit self) {
  // A lock doesn't keep other programs out, so even the file that's held may have changed.
  if @held is some(file) and is_at(file, @path) { return @fail_if_changed(file) }
  create_if_missing(@path)
  file = open_locked(@path)
  @fail_if_changed(file)
  @held = file
}

fn SaveFile.fail_if_changed(self, file: io.File) {
  contents = file.read_all(max_bytes)
  if not contents.is_empty() and contents != @last { fail file.error(:changed) }
}

// This is `io.save`, except that the new file is locked before it takes the name. Otherwise a
// second game could get in after each save.
fn SaveFile.replace(edit self, contents: [u8]) {
  target = file_details.resolve_link(@path)
  name = target.name() else fail io.error(@path, :invalid)
  folder = match take Disk.open_to_change(:path(target)) {
    :ok(handle) => handle
    :failed(reason) => fail io.error(@path, reason)
  }

  draft = match take Disk.draft(folder, name.bytes, :writable, none) {
    :ok(handle) => io.File.of(handle, @path.display())
    :failed(reason) => fail io.error(@path, reason)
  }

  {
    lock(draft)
    draft.write_at(0, contents)
    draft.sync()

    // A sync can take seconds, so look again. Nothing may wait between this and the rename.
    @reclaim()
    publish(draft)
  } catch e {
    // A rename that reports a failure may still have happened.
    if is_at(draft, @path) {
      (@held, @last) = (draft, contents)
    } else {
      _ = Disk.unlink(draft.handle)
    }

    fail e
  }

  (@held, @last) = (draft, contents)
  io.sync_parent(target)
}

fn publish(draft: io.File) {
  match Disk.publish(draft.handle, even_if_canceled: true, stays_open: true) {
    :done => {}
    :failed(reason) => fail draft.error(reason)
    else => fail draft.error(:other)
  }
}

fn create_if_missing(path: Path) {
  if io.stat(path) is not none { return }
  _ = io.open_to_write(path) catch io.Error { reason: :missing, .. } {
    // Check can't trace this and warns, but the limits do let it make the folders above the save.
    if path.parent() is some(folder) { io.make_folders(folder) }
    io.open_to_write(path)
  }
}

fn open_locked(path: Path) -> io.File {
  // A file that can only be read can still be played from.
  file = io.open_to_write(path, create: false) catch _ {
    match take Disk.open(:path(path), :manage, :default) {
      :ok(handle) => io.File.of(handle, path.display())
      :failed(reason) => fail io.error(path, reason)
    }
  }

  kind = file.stat().kind
  if kind is not :file {
    fail file.error(if kind is :folder { :is_folder } else { :not_file })
  }

  lock(file)

  // If it has lost its name already, the game that was holding it has just saved.
  if not is_at(file, path) { fail file.error(:busy) }
  file
}

// On a disk with no locks, a second game isn't refused, but `reclaim` stops whichever saves later.
fn lock(file: io.File) {
  file.lock(0s) catch io.Error { reason: :unsupported, .. } {}
}

fn is_at(file: io.File, path: Path) -> Bool {
  io.stat(path) is some(named) and named.is_same_file(file.stat())
}
