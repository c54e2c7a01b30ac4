// What the game does when another program changes its save.
import io
import server/scenarios { main_host, read_file_bytes, remove_file, write_file }
import ./helpers { first_version_save }
import ./machine {
  expect_not_saved, expect_shown, expect_solved, has_warned, level_1, level_2, on_machine, press,
  quit, save_opens_as, saved, screen_of, set_locks, set_mode, start, usual_folder, usual_save,
}

with scenarios

// As `cp` does, this changes the file that's there.
fn overwrite_save(contents: [u8]) {
  main_host().run_function(() => {
    io.make_folders(usual_folder)
    file = io.open_to_write(usual_save)
    file.resize(0)
    file.write_at(0, contents)
  })
}

// As `mv` does, this puts another file in its place.
fn rename_over_save(contents: [u8]) {
  main_host().run_function(() => {
    io.make_folders(usual_folder)
    io.save("/home/ann/copy", contents)
    io.rename("/home/ann/copy", usual_save)
  })
}

// Earns three stars, and moves that save away.
fn make_backup() -> List<u8> {
  quit(start(), "kkks")
  backup = saved()
  remove_file(usual_save)
  backup
}

// What another program may do to the save.
type Meddling = overwrite(Contents) | rename_over(Contents) | remove | remove_folder
type Contents = backup | text | damaged | cut_short | extended | empty | unchanged

fn meddlings() -> List<Meddling> {
  var all: List<Meddling> = [:remove, :remove_folder]
  for contents in Contents.all { all.append([:overwrite(contents), :rename_over(contents)]) }
  all
}

// `last` is what the game last saved.
fn Contents.bytes(self, last: [u8]) -> List<u8> {
  match self {
    :backup => first_version_save()
    :text => copy "hello".bytes
    :damaged => concat([last[..last.size - 1], [last[last.size - 1] ^ 1]])
    :cut_short => copy last[..last.size - 1]
    :extended => concat([last, "\n"])
    :empty => []
    :unchanged => copy last
  }
}

fn Meddling.apply(self, last: [u8]) {
  match self {
    :overwrite(contents) => overwrite_save(contents.bytes(last))
    :rename_over(contents) => rename_over_save(contents.bytes(last))
    :remove => remove_file(usual_save)
    :remove_folder => main_host().run_function(() => io.remove_tree(usual_folder))
  }
}

// What the save holds, unless it's missing, empty or as the game last saved it.
fn foreign_contents(last: [u8]) -> List<u8>? {
  contents = try read_file_bytes(usual_save)
  if contents.is_empty() or contents == last { none } else { contents }
}

test "a backup that's copied over the save is left alone" {
  on_machine(() => {
    backup = make_backup()
    game = start()
    _ = press(game, "s")
    overwrite_save(backup)
    expect_not_saved(press(game, "ks"), "ACBCBCAB", 2)
    quit(game)
    expect has_warned(game) and saved() == backup
    expect_solved(screen_of(start()))
  })
}

test "text that's copied over the save is left alone, and saving works again once it's deleted" {
  on_machine(() => {
    game = start()
    _ = press(game, "s")
    overwrite_save("hello")
    expect_not_saved(press(game, "ks"), "ACBCBCAB", 2)
    expect saved() == "hello".bytes
    remove_file(usual_save)
    heading = level_1(moves: 1)
    expect_shown(press(game, "u"), "ACABABCA", heading)
    quit(game)
    expect not has_warned(game)
    expect_shown(screen_of(start()), "ACABABCA", heading)
  })
}

test "a save from the first version isn't taken for another game's when it's replaced by a copy" {
  on_machine(() => {
    set_mode("locked", 0o755)
    write_file("locked/save", first_version_save())
    set_mode("locked", 0o555)
    game = start("--save locked/save")
    expect screen_of(game).contains("Not saved")
    set_mode("locked", 0o755)
    main_host().run_function(() => io.save("locked/save", first_version_save()))
    expect_shown(press(game, "u"), "ACBCABABA", level_2(moves: 0, total: 1))
  })
}

test "whatever is done to the save, a change is saved unless that would overwrite something else" {
  set_time_limit(120s)
  on_machine(() => {
    set_locks(each(true, false))
    first = each(meddlings())
    game = start()
    var last = saved()

    // Each kind follows each other, with a change after both. A deal is quicker to draw than a
    // move.
    for meddling in meddlings().flat_map(second => [first, second]) {
      meddling.apply(last)
      foreign = foreign_contents(last)
      screen = press(game, "d")
      expect screen.contains("Not saved") == (foreign is not none)
      if foreign is some(contents) {
        expect saved() == contents
      } else {
        expect save_opens_as(screen)
        last = saved()
      }
    }
  })
}

test "quitting writes a missing or emptied save again" {
  on_machine(() => {
    game = start()
    _ = press(game, "kkks")
    each(Meddling.remove, :overwrite(:empty), :remove_folder).apply(saved())
    (key, exit_code) = each(("q", 0), ("\x03", 130))
    game.type_text(key)
    expect game.wait_for_exit(5s) == exit_code and not has_warned(game)
    expect_solved(screen_of(start()))
  })
}

test "quitting straight after a backup is restored gives the warning" {
  on_machine(() => {
    backup = make_backup()
    game = start()
    _ = press(game, "s")
    if each(true, false) { overwrite_save(backup) } else { rename_over_save(backup) }
    quit(game)
    expect has_warned(game) and saved() == backup
    expect_solved(screen_of(start()))
  })
}

test "whatever is done to the save, quitting leaves the progress in it or gives the warning" {
  set_time_limit(120s)
  on_machine(() => {
    set_locks(each(true, false))
    game = start()
    screen = press(game, "d")
    last = saved()
    each(meddlings()).apply(last)
    foreign = foreign_contents(last)
    is_intact = read_file_bytes(usual_save) == last
    can_write = each(true, false)
    if not can_write { set_mode(usual_folder, 0o555) }
    quit(game)
    expect save_opens_as(screen) == (is_intact or (foreign is none and can_write))
    expect has_warned(game) == not save_opens_as(screen)
    if foreign is some(contents) { expect saved() == contents }
  })
}

test "whatever is done to the save while the disk is slow, the game neither overwrites it nor misses it" {
  set_time_limit(120s)
  on_machine(() => {
    set_locks(each(true, false))
    game = start()
    screen = press(game, "d")
    last = saved()

    // Quitting now takes three syncs: of the missing file's name, the new file, and its name.
    remove_file(usual_save)
    scenarios.set_disk_fault(:slow(500ms))
    game.type_text("q")
    scenarios.wait(each(250ms, 750ms, 1250ms))
    expect game.exit_code() is none
    scenarios.set_disk_fault(:ok)
    each(meddlings()).apply(last)
    foreign = foreign_contents(last)
    expect game.wait_for_exit(5s) == 0
    expect has_warned(game) == not save_opens_as(screen)
    if foreign is some(contents) { expect saved() == contents }
  })
}
