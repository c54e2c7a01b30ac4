import system { FakeDisk }
import unix { FileControl, FileInfo }

with Fs, Disk, FileInfo, FileControl = FakeDisk.new()

const new_game = "start"

fn open(path: Path) -> (SaveFile, List<u8>) { SaveFile.open(path, new_game) }

test "a missing file is empty, and its folders are made" {
  {
    var (file, contents) = open("a/b/save")
    expect contents.is_empty()
    file.write("one")
    file.write("two")
  }

  expect open("a/b/save").1 == "two".bytes and io.list_names("a/b") == ["save"]
}

test "a file is in use under any name, before and after a write, and its neighbor isn't" {
  io.make_folders("other")
  file_details.make_symlink("../save", "other/link")
  var (file, _) = open(each("save", "other/link"))
  for contents in ["one", "two"] {
    expect open("save") fails io.Error { reason: :busy, .. }
    expect open("other/link") fails io.Error { reason: :busy, .. }
    expect open("neighbor").1.is_empty()
    file.write(contents)
    expect io.read("save") == contents.bytes and io.read("other/link") == contents.bytes
  }
}

test "a save that can only be read is opened and locked, and is written once that's allowed" {
  io.make_folders("a")
  io.save("a/save", "one")
  file_details.chmod("a/save", 0o444)
  file_details.chmod("a", 0o555)
  var (file, contents) = open("a/save")
  expect contents == "one".bytes
  expect open("a/save") fails io.Error { reason: :busy, .. }
  expect file.write("two") fails io.Error { reason: :denied, .. }

  file_details.chmod("a", 0o755)
  file_details.chmod("a/save", 0o644)
  file.write("two")
  expect io.read("a/save") == "two".bytes
}

test "a file that can't be read isn't taken for a missing one" {
  io.make_folders("a")
  io.save("a/save", "one")
  expect open("a") fails io.Error { reason: :is_folder, .. }
  file_details.chmod(each("a", "a/save"), 0o200)
  expect open("a/save") fails io.Error { reason: :denied, .. }
}

test "a game that couldn't create the file never overwrites another's save" {
  io.save("a", "This is in the folder's way.")
  var (late, _) = open("a/save")
  expect late.write("late") fails io.Error { .. }
  io.remove("a")
  {
    var (other, _) = open("a/save")
    expect late.write("late") fails io.Error { reason: :busy, .. }
    other.write("other")
  }

  expect late.write("late") fails io.Error { reason: :changed, .. }
  expect open("a/save").1 == "other".bytes
}

test "a new game that another has put in an empty save can be saved over" {
  io.save("a", "This is in the folder's way.")
  var (late, _) = open("a/save")
  io.remove("a")
  {
    var (other, _) = open("a/save")
    other.write(new_game)
  }

  late.write("late")
  expect io.read("a/save") == "late".bytes
}

test "a disk with no locks is saved to, by only one of two games" {
  Fs.has_flock = false
  var (first, _) = open("save")
  var (second, _) = open("save")
  first.write("first")
  expect second.write("second") fails io.Error { reason: :changed, .. }
  expect io.read("save") == "first".bytes
}

test "a save that's removed, or replaced by a copy, is written and locked again" {
  var (file, _) = open("a/save")
  file.write("one")
  if each(true, false) { io.remove_tree("a") } else { io.save("a/save", "one") }
  file.write("two")
  expect io.read("a/save") == "two".bytes
  expect open("a/save") fails io.Error { reason: :busy, .. }
}

test "a write that fails at any step leaves a whole save and its lock, and the next one works" {
  var (file, _) = open("a/save")
  file.write("one")
  Fs.failing_changes = [Fs.changes_tried + each(0..8)]
  file.write("two") catch _ {}
  Fs.failing_changes = []
  expect ["one", "two"].has(io.read_text("a/save")) and io.list_names("a") == ["save"]
  expect open("a/save") fails io.Error { reason: :busy, .. }
  file.write("three")
  expect io.read("a/save") == "three".bytes
}

test "a power cut leaves the old save or the new, and the new if the write had worked" {
  var is_written = true
  {
    var (file, _) = open("a/save")
    file.write("one")
    Disk.power_loss_after = each(0..10)
    file.write("two") catch _ { is_written = false }
  }

  Disk.restart(each(0..10))
  (_, contents) = open("a/save")
  expect contents == "two".bytes or (contents == "one".bytes and not is_written)
}

test "the largest save that's written can be read, and a larger one is neither" {
  largest = List.filled(max_bytes, u8(1))
  {
    var (file, _) = open("save")
    file.write(largest)
    expect file.write(largest + [1]) fails io.Error { reason: :too_large, .. }
  }

  expect open("save").1.size == max_bytes
  io.save("save", largest + [1])
  expect open("save") fails io.Error { reason: :too_large, .. }
}
