// The file that holds a save, which only one game may have at a time.
//
// A game may replace the file only if it's missing, empty or just as that game last saved it.
// Anything else, such as a backup that's been restored or another game's progress, is left alone.
//
// The lock is on the file itself. So it holds however the file is named, even in a folder that
// can't be written, and nothing has to be made beside it.
import file_details
import io
import system { Disk, OpenFile }

// This is about a million slides, which take nearly a gigabyte to play from.
const max_bytes = 4 << 20

pub type SaveFile {
  path: Path,
  // It's locked. There's none until the file can be created.
  held: io.File?,
  // What this game last saved, or until then what it started from.
  own_contents: List<u8>,
}

// Returns what the file holds. Fails with :busy if another game has it.
//
// A game that finds the file empty starts from `new_game`. So if another game fills it with that,
// which is nobody's progress, this one may still replace it.
pub fn SaveFile.open(path: Path, new_game: [u8]) -> (SaveFile, List<u8>) fails io.Error {
  create_if_missing(path) catch _ {}  // Each write tries again, and reports why it can't.
  if io.stat(path) is none {
    return (SaveFile { path, held: none, own_contents: new_game }, [])
  }

  file = open_locked(path)
  contents = file.read_all(max_bytes)
  own_contents = if contents.is_empty() { new_game } else { contents[..] }
  (SaveFile { path, held: file, own_contents }, contents)
}

// Whose progress is in the file.
type Owner = nobody | this_game | someone_else

fn SaveFile.owner_of(self, contents: [u8]) -> Owner {
  if contents.is_empty() { return :nobody }
  if contents == @own_contents { :this_game } else { :someone_else }
}

// Whether the file can be seen to hold what this game last saved.
pub fn SaveFile.is_intact(self) -> Bool {
  {
    // Reading a pipe that was put there would wait forever.
    io.stat(@path)?.kind == :file and @owner_of(io.read(@path, max_bytes)) is :this_game
  } catch _ {
    false
  }
}

// After a crash, the file has all of `contents`, or is as it was. Fails with :changed if something
// else has been put in it.
pub fn SaveFile.write(edit self, contents: [u8]) fails io.Error {
  if contents.size > max_bytes { fail io.error(@path, :too_large) }
  @hold_if_replaceable()
  target = file_details.resolve_link(@path)
  draft = Draft(target, @path)
  {
    draft.fill(contents)

    // A sync can take seconds, so look again. Nothing may wait between this and the rename.
    @hold_if_replaceable()
    draft.publish()
  } catch e {
    @keep_or_discard(draft, contents)
    fail e
  }

  (@held, @own_contents) = (take draft.file, contents)
  io.sync_parent(target)
}

// Holds the file that has the save's name now, and fails unless this game may replace it.
fn SaveFile.hold_if_replaceable(edit self) {
  // A lock doesn't keep other programs out, so even the file that's held may have changed.
  if @held is some(file) and is_at(file, @path) { return @check_replaceable(file) }
  create_if_missing(@path)
  file = open_locked(@path)
  @check_replaceable(file)
  @held = file
}

fn SaveFile.check_replaceable(self, file: io.File) {
  if @owner_of(file.read_all(max_bytes)) is :someone_else { fail file.error(:changed) }
}

// This is for the draft of a write that failed. Its rename may have happened even so.
fn SaveFile.keep_or_discard(edit self, take draft: Draft, contents: [u8]) {
  if is_at(draft.file, @path) {
    (@held, @own_contents) = (take draft.file, contents)
  } else {
    _ = Disk.unlink(draft.file.handle)
  }
}

// A new file that takes the save's name when it's published. Its folder has to stay open until
// then.
type Draft { file: io.File, folder: OpenFile }

// `target` is where `path` leads, if that's a link. Failures name `path`, as the player knows it.
fn Draft.new(target: Path, path: Path) -> Draft {
  name = target.name() else fail io.error(path, :invalid)
  folder = match take Disk.open_to_change(:path(target)) {
    :ok(handle) => handle
    :failed(reason) => fail io.error(path, reason)
  }

  match take Disk.draft(folder, name.bytes, :writable, none) {
    :ok(handle) => Draft { file: io.File.of(handle, path.display()), folder }
    :failed(reason) => fail io.error(path, reason)
  }
}

// The draft is locked before it takes the save's name, or a second game could get in after each
// save.
fn Draft.fill(self, contents: [u8]) {
  lock(@file)
  @file.write_at(0, contents)
  @file.sync()
}

fn Draft.publish(self) {
  match Disk.publish(@file.handle, even_if_canceled: true, stays_open: true) {
    :done => {}
    :failed(reason) => fail @file.error(reason)
    else => fail @file.error(:other)
  }
}

fn create_if_missing(path: Path) {
  if io.stat(path) is not none { return }
  _ = io.open_to_write(path) catch io.Error { reason: :missing, .. } {
    // Check can't trace this and warns, but the limits do let it make the folders above the save.
    if path.parent() is some(folder) { io.make_folders(folder) }
    io.open_to_write(path)
  }
}

fn open_locked(path: Path) -> io.File {
  // A file that can only be read can still be played from.
  file = io.open_to_write(path, create: false) catch _ {
    match take Disk.open(:path(path), :manage, :default) {
      :ok(handle) => io.File.of(handle, path.display())
      :failed(reason) => fail io.error(path, reason)
    }
  }

  kind = file.stat().kind
  if kind is not :file {
    fail file.error(if kind is :folder { :is_folder } else { :not_file })
  }

  lock(file)

  // If it has lost its name already, the game that was holding it has just saved.
  if not is_at(file, path) { fail file.error(:busy) }
  file
}

// On a disk with no locks, a second game isn't refused, but `check_replaceable` stops whichever
// saves later.
fn lock(file: io.File) {
  file.lock(0s) catch io.Error { reason: :unsupported, .. } {}
}

fn is_at(file: io.File, path: Path) -> Bool {
  io.stat(path) is some(named) and named.is_same_file(file.stat())
}
